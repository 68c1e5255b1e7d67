import ./assembly { Assembly, Measure }
import ./card { Card }
import ./samples { printed }

test "the advice on pipes gives the right pile for any pipe" (wall: Assembly, bore_mm: Measure) {
  pipe = Assembly { ..wall, shape: :pipe(bore_mm) }
  card = Card.of("Pipe", :pipe, pipe) else return
  expect printed(pipe).pile_by_advice(advice(:flat_pipe)) == Int(card.answer())
}
