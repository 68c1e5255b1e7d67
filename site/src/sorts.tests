// Sorts of nine cards that are made to order, for the tests of overcoming and finishing.
import ./assembly { Assembly, Part }
import ./hand { Placement }
import ./samples { capillary, card_for, house_wall, pane, tent, vault_door }

pub fn filed(count: Int, assembly: Assembly, pile: Part) -> List<Placement> {
  List.filled(count, Placement { card: card_for(assembly), pile })
}

// The rest are filed right. They don't test going by thickness or the mistake about pipes, and they
// tell those two from every other mistake.
pub fn padded(placements: [Placement]) -> List<Placement> {
  var all = List<Placement>()
  all.extend(placements)
  while all.size < 9 {
    all.extend(
      if all.size % 2 == 0 { filed(1, tent(), :inner) } else { filed(1, house_wall(), :layers) }
    )
  }

  all
}

// Each vault door tests going by thickness, which files it under :layers. Its answer is :outer.
pub fn doors_in(piles: [Part]) -> List<Placement> {
  padded(piles.flat_map(pile => filed(1, vault_door(), pile)))
}

// Each capillary tests the mistake about pipes, which files it under :outer. Its answer is :inner.
pub fn capillaries_in(piles: [Part]) -> List<Placement> {
  padded(piles.flat_map(pile => filed(1, capillary(), pile)))
}

// No mistake files a house wall under its outer surface, so these slips name nothing.
pub fn scoring(right: Int) -> List<Placement> { padded(filed(9 - right, house_wall(), :outer)) }

pub fn all_under_layers() -> List<Placement> {
  filed(3, house_wall(), :layers) + filed(6, pane(8.0, 4.0, 25.0), :layers)
}
