import ./assembly { Assembly, Measure, Part }
import ./card { Card }
import ./catalog { every_card }
import ./samples { hot_water_pipe, oil_line, printed, silicone_tube }

test "the advice on pipes gives a tube's layers, an oil line's inside and a hot pipe's outside" {
  pipes = [silicone_tube(1.2, 2000.0, 3.0, 50.0), oil_line(), hot_water_pipe()]
  expect pipes.filter_map(pipe => printed(pipe).pile_by_advice(advice(:flat_pipe))) == [1, 0, 2]
}

test "the advice on pipes gives the right pile for any pipe" (wall: Assembly, bore_mm: Measure) {
  pipe = Assembly { ..wall, shape: :pipe(bore_mm) }
  card = Card.of("Pipe", :pipe, pipe) else return
  expect printed(pipe).pile_by_advice(advice(:flat_pipe)) == Int(card.answer())
}

test "on every card that a mistake gets wrong, its advice leads to the right pile" {
  set_time_limit(2m)
  var followed = Set<Mistake>()
  for card in every_card() {
    for mistake in Mistake.all.filter(it => it.is_tested_by(card)) {
      pile = printed(card.assembly).pile_by_advice(advice(mistake)) else continue
      expect Part.all[pile] == card.answer()
      followed.add(mistake)
    }
  }

  expect Mistake.all.filter(it => not followed.has(it)) == [:hot_side]
}

// Comparing h or L/k without the areas is itself one of the mistakes.
test "advice to use h or k says which shape it's for" {
  words = advice(Mistake.all[each(0..Mistake.all.size)])
  if [" h ", " k.", "1/h", "L/k", "hπd"].any(symbol => words.contains(symbol)) {
    expect words.starts_with("For a flat wall,") or words.starts_with("For a pipe,")
  }
}
