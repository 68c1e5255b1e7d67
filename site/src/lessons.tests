import ./assembly { Assembly, Measure }
import ./card { Card }
import ./samples { hot_water_pipe, oil_line, printed, silicone_tube }

test "the advice on pipes gives a tube's layers, an oil line's inside and a hot pipe's outside" {
  pipes = [silicone_tube(1.2, 2000.0, 3.0, 50.0), oil_line(), hot_water_pipe()]
  expect pipes.filter_map(pipe => printed(pipe).pile_by_advice(advice(:flat_pipe))) == [1, 0, 2]
}

test "the advice on pipes gives the right pile for any pipe" (wall: Assembly, bore_mm: Measure) {
  pipe = Assembly { ..wall, shape: :pipe(bore_mm) }
  card = Card.of("Pipe", :pipe, pipe) else return
  expect printed(pipe).pile_by_advice(advice(:flat_pipe)) == Int(card.answer())
}
