import ./samples { capillary, door, house_wall, pane, tent, vault_door }
import ./sorts { doors_in, filed, padded }

// The culprits of each card in turn.
fn culprits_in(sort: [Placement]) -> List<List<Mistake>> { sort.map(it => culprits(it, sort)) }

fn has_no_culprits(sort: [Placement]) -> Bool { culprits_in(sort).all(it => it.is_empty()) }

test "a wrong card is down to the named mistake only if that would file it in the same pile" {
  sort = doors_in([:layers, :layers, :layers, :inner, :outer])
  expect diagnosis.diagnose(sort) == [:thickest]
  expect culprits_in(sort) == [[:thickest], [:thickest], [:thickest], [], [], [], [], [], []]
}

test "of mistakes that tie, a card is down to each that would file it there" {
  sort = filed(1, door(:steel), :layers)
    + filed(1, pane(8.0, 5.0, 30.0), :layers)
    + filed(1, tent(), :inner)
    + filed(6, house_wall(), :layers)
  expect culprits_in(sort)[..3] == [[:thickest, :only_solids], [:only_solids], []]
}

test "a slip isn't put down to a rule that explains no more than the correct one" {
  sort = doors_in([:layers, :outer])
  expect diagnosis.explains(:thickest, sort[0]) and has_no_culprits(sort)
}

test "a card isn't put down to a runner-up, even one that beats the correct rule" {
  sort = filed(3, vault_door(), :layers)
    + filed(1, tent(), :layers)
    + filed(2, tent(), :inner)
    + filed(3, house_wall(), :layers)
  expect diagnosis.count_explained(:only_solids, sort) == 7 and diagnosis.count_right(sort) == 5
  expect culprits_in(sort)[2..4] == [[:thickest], []]
}

test "a card isn't put down to a best fit that explains too little to be named" {
  sort = filed(6, vault_door(), :layers) + filed(3, house_wall(), :outer)
  expect has_no_culprits(sort)
}

test "a perfect sort has no culprits" {
  expect has_no_culprits(padded(filed(1, capillary(), :inner)))
}

test "of layers that tie, the innermost is taken" {
  layers: List<Layer> = [
    Layer(:steel, 1.0), Layer(:glass, 6.0), Layer(:vinyl, 6.0), Layer(:silicone, 2.0),
  ]
  assembly = Assembly { ..tent(), layers }
  expect thickest_layer(assembly).material == :glass
  expect poorest_conductor(assembly).material == :vinyl
}
