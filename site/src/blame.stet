// Which misconceptions a wrong card is down to, and which of its layers they go by.
import ./assembly { Assembly, Layer }
import ./diagnosis
import ./hand { Placement }
import ./mistakes { Mistake }

// Most wrong piles match one of seven rules by chance, so a card is only put down to a mistake that
// the whole sort is diagnosed with. Those explain most of the sort, and tie if there are several.
pub fn culprits(placement: Placement, sort: [Placement]) -> List<Mistake> {
  if placement.is_right() { return [] }
  diagnosis.diagnose(sort).filter(mistake => diagnosis.explains(mistake, placement))
}

// Of layers that tie, it's the innermost.
pub fn thickest_layer(assembly: Assembly) -> Layer {
  assembly.layers.max_by(layer => layer.mm) else panic("an assembly has a layer")
}

// Of layers that tie, it's the innermost.
pub fn poorest_conductor(assembly: Assembly) -> Layer {
  assembly.layers.min_by(layer => layer.k) else panic("an assembly has a layer")
}
