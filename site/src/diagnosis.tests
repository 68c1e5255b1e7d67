import ./assembly { Part }
import ./samples { capillary, card_for, house_wall, pane, tent, vault_door }
import ./sorts { filed, placed }

// The right piles are layers, outer, inner, inner and layers. mistakes.tests has each rule's.
fn sort_of(piles: [Part]) -> List<Placement> {
  assemblies = [house_wall(), vault_door(), tent(), capillary(), pane(3000.0, 10.0, 2000.0)]
  List.filled_by(piles.size, at => placed(card_for(assemblies[at]), piles[at]))
}

test "nothing is named for a perfect sort, or an empty one" {
  expect diagnose(sort_of([:layers, :outer, :inner, :inner, :layers])).is_empty()
  expect diagnose([]).is_empty()
}

test "a rule is named if it explains more, even with a slip" {
  expect diagnose(sort_of([:layers, :layers, :inner, :inner, :outer])) == [:thickest]
  expect diagnose(sort_of([:outer, :layers, :inner, :inner, :outer])) == [:thickest]
}

test "a rule that only ties with the correct one isn't named" {
  sort = sort_of([:layers, :outer, :inner, :layers])
  expect count_explained(:flat_pipe, sort) == 3 and count_right(sort) == 3
  expect diagnose(sort).is_empty()
}

test "a rule that wins but explains little isn't named" {
  sort = sort_of([:outer, :layers, :outer, :inner, :outer])
  expect count_explained(:thickest, sort) == 3 and count_right(sort) == 1
  expect diagnose(sort).is_empty()
}

// The outer surface is right for a vault door, and only :thickest and :only_solids blame its
// layers. No rule blames a house wall's outer surface.
test "a rule is named on seven cards of nine, and not on six" {
  (doors, is_enough) = each((6, false), (7, true))
  sort = filed(doors, vault_door(), :layers) + filed(9 - doors, house_wall(), :outer)
  expect count_explained(:thickest, sort) == doors and count_right(sort) == 0
  named: List<Mistake> = if is_enough { [:thickest, :only_solids] } else { [] }
  expect diagnose(sort) == named
}

test "only the best fit is named, unless two fit equally" {
  expect diagnose(sort_of([:layers, :inner, :outer, :inner, :layers])) == [:highest_h]
  expect diagnose(sort_of([:layers, :layers, :layers, :inner, :outer])) == [:thickest, :insulator]
}

test "the latest sort ranks the mistakes, and the earlier ranking breaks ties" {
  sort = sort_of([:layers, :layers, :layers, :inner, :outer])
  expect rank(sort, Mistake.all)[..3] == [:thickest, :insulator, :only_solids]
  expect rank(sort, Mistake.all.reversed())[..3] == [:insulator, :thickest, :only_solids]
}
