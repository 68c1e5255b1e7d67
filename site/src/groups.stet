// The order in which a marked hand is shown.
import ./hand { Placement }
import ./twins { Difference }

// A card by itself, or a pair of twins and the difference between them.
pub data Group { placements: List<Placement>, difference: Difference? = none }

// Whatever has a wrong card in it comes first. Twins take a whole row, so they go at the two ends,
// where they leave no gaps among the other cards.
table place(is_right: Bool, is_pair: Bool) -> Int {
  false | true  => 0
  false | false => 1
  true  | false => 2
  true  | true  => 3
}

pub fn wrong_first(placements: [Placement]) -> List<Group> {
  pairs = twins.pairs_in(placements.map(placement => placement.card))
  var groups = List<Group>()
  for at, placement in placements {
    if pairs.first_where(it => it.one == at) is some(pair) {
      both = [placement, placements[pair.other]].sorted_by(it => it.is_right())
      groups.push(Group { placements: both, difference: pair.difference })
    } else if not pairs.any(it => it.other == at) {
      groups.push(Group { placements: [placement] })
    }
  }

  groups.sorted_by(group => {
    place(group.placements.all(it => it.is_right()), group.difference is not none)
  })
}
