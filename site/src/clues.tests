import ./assembly { Layer }
import ./catalog { every_card }
import ./samples {
  capillary, card_for, door, fluid, furnace_door, granite_wall, oil_line, pane, printed, tent,
  vault_door,
}

fn said(mistake: Mistake, assembly: Assembly) -> Text {
  words = clue(mistake, card_for(assembly))
  "{words.opening}{words.quote}{words.ending}"
}

// Both of its films resist by 0.0005, so any layers that are tried in it are the answer.
fn in_water(layers: List<Layer>) -> Assembly { Assembly { ..pane(2000.0, 1.0, 2000.0), layers } }

test "the thickest layer looks thick enough, or too thin" {
  expect said(:thickest, door(:steel)) == "Its 40 mm of steel looked thick enough to resist most."
  expect said(:thickest, in_water([Layer(:ptfe, 2.5)]))
    == "Its 2.5 mm of PTFE looked too thin to matter."
  expect said(:thickest, in_water([Layer(:limescale, 3.0), Layer(:steel, 8.0)]))
    == "Its thickest layer, 8 mm of steel, looked too thin to matter."
}

test "the poorest conductor looks poor enough, or too good" {
  expect said(:insulator, tent())
    == "Its nylon, with k = 0.25, looked a poor enough conductor to resist most."
  expect said(:insulator, in_water([Layer(:steel, 8.0), Layer(:limescale, 3.0)]))
    == "Its limescale, with k = 1.2, looked too good a conductor to matter."
}

test "the film that was overlooked is the answer's, even where the other h is lower" {
  expect said(:only_solids, vault_door())
    == "The film with h = 8 outside isn't a solid, so it didn't seem to count."
  expect said(:only_solids, capillary())
    == "The film with h = 80 inside isn't a solid, so it didn't seem to count."
}

test "the two values of h point to the surface that the rule picks" {
  expect said(:lowest_h, granite_wall(600.0))
    == "With h = 8 inside and 50 outside, the lower h pointed to the inner surface."
  expect said(:lowest_h, capillary())
    == "With h = 80 inside and 40 outside, the lower h pointed to the outer surface."
  expect said(:highest_h, vault_door())
    == "With h = 40 inside and 8 outside, the bigger h pointed to the inner surface."
  expect said(:highest_h, tent())
    == "With h = 8 inside and 50 outside, the bigger h pointed to the outer surface."
}

test "neither of two equal values of h is called the lower" {
  expect said(:lowest_h, in_water([Layer(:glass, 10.0)]))
    == "With h = 2000 inside and 2000 outside, neither is lower, but the rule still picks a surface over the layers."
}

test "the hot side can be either, and a temperature can be below zero" {
  expect said(:hot_side, furnace_door())
    == "With 500 °C inside and 25 °C outside, the heat meets the inner surface first."
  expect said(:hot_side, Assembly { ..tent(), inner: fluid(-20, 8.0) })
    == "With −20 °C inside and 0 °C outside, the heat meets the outer surface first."
}

test "taking a pipe as flat can favor its outer surface, or its layers" {
  expect said(:flat_pipe, oil_line())
    == "If it were flat, the outer surface would resist most. But the outer surface has 7.0 times the area of the inner."
  expect said(:flat_pipe, Assembly { ..pane(200.0, 6.0, 500.0), shape: :pipe(1.0) })
    == "If it were flat, the solid layers would resist most. But the outer surface has 13.0 times the area of the inner."
}

// The numbers that a wrong card's line should have in it. The ratio of the areas is rounded to
// tenths, and a half goes up.
fn numbers_to_quote(mistake: Mistake, assembly: Assembly) -> List<F64> {
  card = printed(assembly)
  (mms, ks) = (card.layers.map(it => it.0).sorted(), card.layers.map(it => it.1).sorted())
  match mistake {
    :thickest => [mms[mms.size - 1]]
    :insulator => [ks[0]]
    :only_solids => [if card.right_pile() == 0 { card.inner_h } else { card.outer_h }]
    :lowest_h | :highest_h => [card.inner_h, card.outer_h]
    :hot_side => [F64(assembly.inner.celsius), F64(assembly.outer.celsius)]
    :flat_pipe => {
      bore = card.bore else panic("it's a pipe")
      [(10.500001 + 20.0 * mms.sum() / bore).floor() / 10.0]
    }
  }
}

test "on every card that could be dealt, each mistake's line has just the numbers that it should" {
  set_time_limit(2m)
  for card in every_card() {
    for mistake in Mistake.all.filter(it => it.is_tested_by(card)) {
      words = said(mistake, card.assembly).replace("−", "-").replace(",", "")
      expect words.words().list().filter_map(word => word.to_float())
        == numbers_to_quote(mistake, card.assembly)
    }
  }
}

test "on every pipe that could be drawn, the line says just what would resist most if it were flat" {
  for card in every_card().filter(it => Mistake.flat_pipe.is_tested_by(it)) {
    parts = printed(card.assembly).piles_if_flat().map(pile => Part.all[pile].phrase)
    outcome = if parts.size == 1 { "resist most" } else { "tie" }
    expect clue(:flat_pipe, card).opening.cut('.').0
      == "If it were flat, {parts.join(" and ")} would {outcome}"
  }
}
