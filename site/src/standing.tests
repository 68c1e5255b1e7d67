import ./samples
import ./sorts { all_under_layers, capillaries_in, doors_in, scoring }

// The standing after each of these sorts in turn.
fn standings(sorts: [List<Placement>]) -> List<Standing> {
  var found = List<Standing>(), standing = Standing(), right = 0
  for at, placements in sorts {
    right += diagnosis.count_right(placements)
    standing = standing.after(placements, at + 1, right)
    found.push(standing)
  }

  found
}

test "a count grows, falls back on one card filed the mistake's way, and ends in overcoming" {
  sorts = [
    doors_in([:layers, :layers]),
    doors_in([:outer, :outer, :inner]),
    doors_in([:outer, :outer, :layers]),
    doors_in([:outer, :outer]),
    doors_in([:outer, :outer, :outer]),
    doors_in([:layers, :outer]),
    doors_in([:layers, :layers]),
  ]
  expect sorts[1..6].all(sort => diagnosis.diagnose(sort).is_empty())
  statuses: List<Status?> = [
    :open(0), :open(2), :open(0), :open(2), :overcome(5), :overcome(5), :open(0),
  ]
  expect standings(sorts).map(it => it.status(:thickest)) == statuses
  expect standings(sorts).all(it => it.ever_named() == [:thickest])
}

test "three cards aren't enough to overcome a mistake, and four are, even in one hand" {
  named = doors_in([:layers, :layers])
  expect standings([named, doors_in([:outer, :outer, :outer])])[1].status(:thickest) == :open(3)
  expect standings([named, doors_in([:outer; 4])])[1].status(:thickest) == :overcome(2)
}

test "every mistake in a tie opens" {
  tie = sorts.filed(2, samples.vault_door(), :layers)
    + sorts.filed(7, samples.house_wall(), :layers)
  expect standings([tie])[0].open_mistakes() == [:thickest, :only_solids]
}

test "scores of 9, 7, 8 and 8 finish at the fourth hand, and a later mistake doesn't undo that" {
  found = standings([
    scoring(9), scoring(7), scoring(8), scoring(8), all_under_layers(), scoring(9), scoring(9),
  ])
  expect found[..3].all(it => it.finish is none) and found[3].ever_named() == []
  expect found[4].open_mistakes() == [:only_solids] and found[6].open_mistakes() == []
  expect found[3..].all(it => it.finish == Finish { hands: 4, right: 32, overcome: [] })
}

test "a hint holds up the finish until it's overcome" {
  twice_right = capillaries_in([:inner, :inner])
  found = standings([scoring(9), capillaries_in([:outer]), twice_right, twice_right])
  expect diagnosis.is_hint(capillaries_in([:outer])) and found[1].open_mistakes() == [:flat_pipe]
  expect found[2].status(:flat_pipe) == :open(2) and found[..3].all(it => it.finish is none)
  expect found[3].finish == Finish { hands: 4, right: 35, overcome: [:flat_pipe] }
}

// The hand before has to reach the pass mark, but needn't leave every mistake overcome.
test "the hand that names a mistake can be the first of the two that finish" {
  found = standings([capillaries_in([:outer]), capillaries_in([:inner; 4])])
  expect found[1].finish == Finish { hands: 2, right: 17, overcome: [:flat_pipe] }
}
