import ./heat
import ./mistakes { Mistake }
import ./numbers
import ./samples { card_for, cooled_furnace_door, door, furnace_door, granite_wall, pane, tent }

fn between(one: Assembly, other: Assembly) -> Difference? {
  difference(card_for(one), card_for(other))
}

fn share(card: Card) -> Text {
  numbers.percent(heat.resistances(card.assembly).share(card.answer()))
}

test "a steel door and a pine one can be twins, and just the steel tests going by thickness" {
  (steel, pine) = (card_for(door(:steel)), card_for(door(:pine)))
  expect steel.answer() == :inner and share(steel) == "75%"
  expect pine.answer() == :layers and share(pine) == "67%"
  expect difference(steel, pine) == :material(0) and difference(pine, steel) == :material(0)
  expect Mistake.thickest.is_tested_by(steel) and not Mistake.thickest.is_tested_by(pine)
}

test "100 mm of granite can be the twin of 600 mm, but 400 mm is a near tie" {
  expect card_for(granite_wall(100.0)).answer() == :inner
  expect between(granite_wall(100.0), granite_wall(600.0)) == :thickness(0)
  parts = heat.resistances(granite_wall(400.0))
  expect (parts.layers / parts.inner).to_fixed(2) == "1.14"
  expect Card.of("Sample", :wall, granite_wall(400.0)) is none
}

test "twins can differ in the fluid on either side, or in a layer that isn't the first" {
  expect between(furnace_door(), cooled_furnace_door()) == :fluid(:outer)
  expect between(pane(8.0, 4.0, 25.0), pane(500.0, 4.0, 25.0)) == :fluid(:inner)
  thin = Assembly { ..tent(), layers: [Layer(:steel, 1.0), Layer(:foam, 1.0)] }
  thick = Assembly { ..tent(), layers: [Layer(:steel, 1.0), Layer(:foam, 50.0)] }
  expect between(thin, thick) == :thickness(1)
}

test "cards with one answer, or two titles, aren't twins" {
  expect between(granite_wall(100.0), granite_wall(200.0)) is none
  expect between(door(:steel), door(:steel)) is none
  expect difference(card_for(door(:steel)), card_for(door(:pine), title: "Another")) is none
}

test "cards that differ in anything more aren't twins" {
  pine = door(:pine)
  for other in [
    Assembly { ..pine, layers: [Layer(:pine, 50.0)] },
    Assembly { ..pine, layers: [Layer(:pine, 40.0), Layer(:paint, 0.2)] },
    Assembly { ..pine, layers: [Layer { material: :steel, mm: 40.0, k: 0.12 }] },
    Assembly { ..pine, inner: Fluid { ..pine.inner, h: 10.0 } },
    Assembly { ..pine, outer: Fluid { ..pine.outer, celsius: 0 } },
    Assembly { ..pine, shape: :pipe(2000.0) },
  ] {
    expect card_for(other).answer() == :layers and between(door(:steel), other) is none
  }

  cooled = cooled_furnace_door()
  for other in [
    Assembly { ..cooled, outer: Fluid { ..cooled.outer, celsius: 30 } },
    Assembly { ..cooled, outer: Fluid { ..cooled.outer, medium: :still_air } },
    Assembly { ..cooled, inner: Fluid { ..cooled.inner, medium: :wind, h: 60.0 } },
  ] {
    expect card_for(other).answer() == :inner and between(furnace_door(), other) is none
  }

  thin = Assembly { ..tent(), layers: [Layer(:steel, 1.0), Layer(:foam, 1.0)] }
  thick = Assembly { ..tent(), layers: [Layer(:steel, 2.0), Layer(:foam, 50.0)] }
  expect between(thin, thick) is none
}

test "pairs are found wherever they lie, and no card is in two" {
  (steel, pine) = (card_for(door(:steel), title: "Door"), card_for(door(:pine), title: "Door"))
  (thin, thick) = (card_for(granite_wall(100.0)), card_for(granite_wall(600.0)))
  expect pairs_in([thick, steel, card_for(tent(), title: "Tent"), pine, thin]) == [
    Pair { one: 0, other: 4, difference: :thickness(0) },
    Pair { one: 1, other: 3, difference: :material(0) },
  ]
  expect pairs_in([steel, steel, pine]) == [] and pairs_in([]) == []
}
