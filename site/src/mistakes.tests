import ./samples { capillary, card_for, fluid, house_wall, pane, tent, vault_door }

fn picks(mistake: Mistake) -> Text {
  sight_glass = pane(3000.0, 10.0, 2000.0)
  assemblies = [house_wall(), vault_door(), tent(), capillary(), sight_glass]
  assemblies.map(assembly => "{mistake.pick(card_for(assembly)).name}").join(" ")
}

// The right answers are "layers outer inner inner layers".
expect picks(:thickest) == "layers layers inner inner outer"
expect picks(:insulator) == "layers outer layers inner outer"
expect picks(:only_solids) == "layers layers layers layers layers"
expect picks(:lowest_h) == "inner outer inner outer outer"
expect picks(:highest_h) == "layers inner outer inner layers"
expect picks(:hot_side) == "layers inner inner inner layers"
expect picks(:flat_pipe) == "layers outer inner outer layers"

test "the hot side can be the outside" {
  expect Mistake.hot_side.pick(card_for(Assembly { ..tent(), outer: fluid(40, 50.0) })) == :outer
}

test "equal coefficients give a rule about h nothing to get wrong" {
  card = card_for(Assembly { ..capillary(), outer: fluid(0, 80.0) })
  expect each(Mistake.lowest_h, Mistake.highest_h).pick(card) == :inner
}
