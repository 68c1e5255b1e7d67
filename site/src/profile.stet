// Lays out the picture of temperature against position. Heights are to scale, and widths aren't.
import ./assembly { Assembly }
import ./heat

pub const width = 280.0
pub const height = 150.0
pub const film_width = 36.0
const hottest_y = 25.0
const coldest_y = 125.0
const widest_solid = 110.0
const points_per_layer = 8

pub data Point { x: F64, y: F64 }

pub data Profile {
  // The line leaves the inner fluid at `start`, crosses each face, and joins the outer at `end`.
  start: Point,
  faces: List<Point>,
  end: Point,
  through_layers: List<Point>,
}

pub fn Profile.new(assembly: Assembly) -> Profile {
  heights = heat.temperatures(assembly).map(celsius => height_of(assembly, celsius))
  edges = layer_edges(assembly)
  faces = List.filled_by(edges.size, at => Point { x: edges[at], y: heights[at + 1] })
  Profile {
    start: Point { x: edges[0] - film_width, y: heights[0] },
    end: Point { x: edges[edges.size - 1] + film_width, y: heights[heights.size - 1] },
    through_layers: trace_layers(assembly, faces),
    faces,
  }
}

pub fn Profile.inner_face(self) -> Point { @faces[0] }
pub fn Profile.outer_face(self) -> Point { @faces[@faces.size - 1] }

fn height_of(assembly: Assembly, celsius: F64) -> F64 {
  hottest = F64(max(assembly.inner.celsius, assembly.outer.celsius))
  between(hottest_y, coldest_y, (hottest - celsius) / assembly.difference())
}

fn layer_edges(assembly: Assembly) -> List<F64> {
  widths = assembly.layers.map(layer => 10.0 + 3.5 * layer.mm.sqrt())
  scale = min(1.0, widest_solid / widths.sum())
  left = (width - widths.sum() * scale) / 2.0
  List.filled_by(widths.size + 1, at => left + widths[..at].sum() * scale)
}

fn trace_layers(assembly: Assembly, faces: [Point]) -> List<Point> {
  var points: List<Point> = [faces[0]]
  for at in 0..assembly.layers.size {
    for step in 1..=points_per_layer {
      depth = F64(step) / F64(points_per_layer)
      x = between(faces[at].x, faces[at + 1].x, depth)
      y = between(faces[at].y, faces[at + 1].y, share_of_drop(assembly, at, depth))
      points.push(Point { x, y })
    }
  }

  points
}

// How much of a layer's drop has happened at this fraction of the way through it. In a pipe that
// goes by the logarithm of the diameter.
fn share_of_drop(assembly: Assembly, layer: Int, depth: F64) -> F64 {
  :pipe(bore_mm) = assembly.shape else return depth
  growth = 2.0 * assembly.layers[layer].mm / heat.diameter_mm(bore_mm, assembly.layers[..layer])
  (growth * depth).log1p() / growth.log1p()
}

fn between(from: F64, to: F64, fraction: F64) -> F64 { from + (to - from) * fraction }
