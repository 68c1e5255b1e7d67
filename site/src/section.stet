// The cross-section on the face of a card. It shows what's thick and what's thin, and gives no hint
// of what resists.
import ./assembly { Assembly }
import ./heat
import ./numbers
import ./textures { FluidFill, SolidFill, band, disc }

const width = 280.0
const height = 92.0
const pipe_radius = 41.0
const thinnest_ring = 3.0
const least_bore_radius = 3.0

pub view Section(assembly: Assembly) {
  is_hot_inside = assembly.is_hot_inside()

  <div class="section">
    <svg viewBox="0 0 {width} {height}" aria-hidden="true">
      <FluidFill
        phase={assembly.outer.medium.phase}
        is_hot={not is_hot_inside}
        outline={band(0.0, width, height)}
      />
      match assembly.shape {
        :flat => <Slabs assembly={assembly}/>
        :pipe(bore_mm) => {
          (x, y) = (width / 2.0, height / 2.0)
          <Rings assembly={assembly} bore_mm={bore_mm} x={x} y={y}/>
          <path class="leader" d="M74 {y}H{x}{disc(x, y, 1.2)}"/>
        }
      }
    </svg>
    <Reading side="Inside" celsius={assembly.inner.celsius} is_hot={is_hot_inside}/>
    <Reading side="Outside" celsius={assembly.outer.celsius} is_hot={not is_hot_inside}/>
  </div>
}

view Reading(side: Str, celsius: Int, is_hot: Bool) {
  <p class="reading" class.hot={is_hot} class.cold={not is_hot}>
    <span>"{side} "</span><b>{numbers.celsius(celsius)}</b>
  </p>
}

view Slabs(assembly: Assembly) {
  edges = slab_edges(assembly)

  <FluidFill
    phase={assembly.inner.medium.phase}
    is_hot={assembly.is_hot_inside()}
    outline={band(0.0, edges[0], height)}
  />
  for at, layer in assembly.layers key at {
    <SolidFill texture={layer.material.texture} outline={band(edges[at], edges[at + 1], height)}/>
  }
}

// A pipe seen end on, around the point (x, y).
pub view Rings(assembly: Assembly, bore_mm: F64, x: F64, y: F64) {
  radii = ring_radii(assembly, bore_mm)

  for at in reverse 0..assembly.layers.size {
    <SolidFill texture={assembly.layers[at].material.texture} outline={disc(x, y, radii[at + 1])}/>
  }
  <FluidFill
    phase={assembly.inner.medium.phase}
    is_hot={assembly.is_hot_inside()}
    outline={disc(x, y, radii[0])}
  />
}

// Widths go by the square root, so that both a coat of paint and a castle wall fit.
fn slab_edges(assembly: Assembly) -> List<F64> {
  widths = assembly.layers.map(layer => 2.0 + 4.0 * layer.mm.sqrt())
  left = (width - widths.sum()) / 2.0
  List.filled_by(widths.size + 1, at => left + widths[..at].sum())
}

// Rings are to scale, except that the thinnest are widened until they can be seen. The working's
// sliders can make a bore too narrow to see as well, and then the rings make room for it.
pub fn ring_radii(assembly: Assembly, bore_mm: F64) -> List<F64> {
  scale = 2.0 * pipe_radius / heat.diameter_mm(bore_mm, assembly.layers)
  widths = assembly.layers.map(layer => max(layer.mm * scale, thinnest_ring))
  squeeze = min(1.0, (pipe_radius - least_bore_radius) / widths.sum())
  List.filled_by(widths.size + 1, at => pipe_radius - widths[at..].sum() * squeeze)
}
