import ./assembly { Assembly, Layer }
import ./lessons
import ./samples { capillary, card_for, fluid, house_wall, pane, tent, vault_door }

fn piles_by(choose: fn(Card) -> Part) -> Text {
  sight_glass = pane(3000.0, 10.0, 2000.0)
  assemblies = [house_wall(), vault_door(), tent(), capillary(), sight_glass]
  assemblies.map(assembly => "{choose(card_for(assembly)).name}").join(" ")
}

fn picks(mistake: Mistake) -> Text { piles_by(card => mistake.pick(card)) }

expect piles_by(card => card.answer()) == "layers outer inner inner layers"
expect picks(:thickest) == "layers layers inner inner outer"
expect picks(:insulator) == "layers outer layers inner outer"
expect picks(:only_solids) == "layers layers layers layers layers"
expect picks(:lowest_h) == "inner outer inner outer outer"
expect picks(:highest_h) == "layers inner outer inner layers"
expect picks(:hot_side) == "layers inner inner inner layers"
expect picks(:flat_pipe) == "layers outer inner outer layers"

test "the hot side can be the outside" {
  expect Mistake.hot_side.pick(card_for(Assembly { ..tent(), outer: fluid(40, 50.0) })) == :outer
}

test "equal coefficients give a rule about h nothing to get wrong" {
  card = card_for(Assembly { ..capillary(), outer: fluid(0, 80.0) })
  expect each(Mistake.lowest_h, Mistake.highest_h).pick(card) == :inner
}

// The inner surface is the right answer for all the layers that are tried here.
fn pick_for(mistake: Mistake, layers: List<Layer>) -> Part {
  mistake.pick(card_for(Assembly { ..tent(), layers }))
}

test "a layer is thick from 20 mm, as the lesson says, and two thin ones don't add up" {
  (thick, thin) = (Layer(:steel, 20.0), Layer(:steel, 19.9))
  expect lessons.flaw(:thickest).contains("a layer of 20 mm or more")
  expect pick_for(:thickest, [thin, thick]) == :layers
  expect pick_for(:thickest, [thin, thin]) == :inner
}

test "paint's k of 0.3 makes it a poor conductor, as the lesson says, and plaster's 0.5 doesn't" {
  (paint, plaster) = (Layer(:paint, 1.0), Layer(:plaster, 1.0))
  expect lessons.flaw(:insulator).contains("any layer with a k of 0.3 or less")
  expect pick_for(:insulator, [plaster, paint]) == :layers
  expect pick_for(:insulator, [plaster]) == :inner
}
