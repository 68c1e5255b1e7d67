// Steady heat flow through resistances in series. A flat assembly is worked out for one square
// meter, and a pipe for one meter of its length.
import math { tau }
import ./assembly { Assembly, Layer, Part, Shape }

pub data Resistances { inner: F64, layers: F64, outer: F64 }

pub fn Resistances.at(self, part: Part) -> F64 {
  match part {
    :inner => @inner
    :layers => @layers
    :outer => @outer
  }
}

pub fn Resistances.total(self) -> F64 { @inner + @layers + @outer }

pub fn Resistances.share(self, part: Part) -> F64 { @at(part) / @total() }

pub fn Resistances.larger_surface(self) -> Part {
  if @inner >= @outer { :inner } else { :outer }
}

pub fn Resistances.largest(self) -> Part {
  surface = @larger_surface()
  if @layers >= @at(surface) { :layers } else { surface }
}

// The largest, and any part that ties with it. Two resistances that are equal by hand can be parted
// by rounding here, as 0.005 / 0.2 and 1 / 40 are.
pub fn Resistances.leaders(self) -> List<Part> {
  largest = @largest()
  Part.all.filter(part => part == largest or not (@at(largest) > 1.000000001 * @at(part)))
}

pub fn resistances(assembly: Assembly) -> Resistances {
  Resistances {
    inner: surface_resistance(assembly.shape, assembly.inner.h, 0.0),
    layers: layer_resistances(assembly).sum(),
    outer: surface_resistance(assembly.shape, assembly.outer.h, thickness_mm(assembly.layers)),
  }
}

// What they'd be in a wall with the same layers and fluids.
pub fn resistances_if_flat(assembly: Assembly) -> Resistances {
  resistances(Assembly { ..assembly, shape: :flat })
}

// Every resistance in turn: the inner surface, each layer, and the outer surface.
pub fn series(assembly: Assembly) -> List<F64> {
  parts = resistances(assembly)
  var steps = layer_resistances(assembly)
  steps.insert(0, parts.inner)
  steps.push(parts.outer)
  steps
}

// The watts that flow outward, which are negative if the outside is the hotter.
pub fn flow(assembly: Assembly) -> F64 {
  F64(assembly.inner.celsius - assembly.outer.celsius) / resistances(assembly).total()
}

// The temperatures of the inner fluid, each face of the layers, and the outer fluid.
pub fn temperatures(assembly: Assembly) -> List<F64> {
  watts = flow(assembly)
  var celsius = F64(assembly.inner.celsius)
  var found: List<F64> = [celsius]
  for resistance in series(assembly) {
    celsius -= watts * resistance
    found.push(celsius)
  }

  found
}

pub fn thickness_mm(layers: [Layer]) -> F64 { layers.sum(layer => layer.mm) }

// A pipe's diameter just outside the layers `within`. If there are none, that's its bore.
pub fn diameter_mm(bore_mm: F64, within: [Layer]) -> F64 { bore_mm + 2.0 * thickness_mm(within) }

// How many times a pipe's inner surface its outer surface is.
pub fn area_ratio(bore_mm: F64, layers: [Layer]) -> F64 { diameter_mm(bore_mm, layers) / bore_mm }

fn layer_resistances(assembly: Assembly) -> List<F64> {
  List.filled_by(assembly.layers.size, at => {
    layer_resistance(assembly.shape, assembly.layers[at], thickness_mm(assembly.layers[..at]))
  })
}

// A depth is measured outward from the inner face.
fn surface_resistance(shape: Shape, h: F64, depth_mm: F64) -> F64 {
  match shape {
    :flat => 1.0 / h
    :pipe(bore_mm) => 1.0 / (h * tau * (bore_mm / 2.0 + depth_mm) / 1000.0)
  }
}

fn layer_resistance(shape: Shape, layer: Layer, depth_mm: F64) -> F64 {
  match shape {
    :flat => layer.mm / 1000.0 / layer.k
    :pipe(bore_mm) => {
      radius_mm = bore_mm / 2.0 + depth_mm
      ((radius_mm + layer.mm) / radius_mm).ln() / (tau * layer.k)
    }
  }
}

// Only the numbers on a card count. Nothing is looked up by a name, which is why correcting a k in
// materials.stet can't change the answer to a card that has been dealt.
pub proof fn only_numbers_count(one: Assembly, other: Assembly) {
  require identical(one.shape, other.shape) and one.layers.size == other.layers.size
  require identical(one.inner.h, other.inner.h) and identical(one.outer.h, other.outer.h)
  require every at in 0..one.layers.size {
    identical(one.layers[at].mm, other.layers[at].mm)
      and identical(one.layers[at].k, other.layers[at].k)
  }

  claim identical(resistances(one), resistances(other))

  prove every at in 0..=one.layers.size {
    identical(thickness_mm(one.layers[..at]), thickness_mm(other.layers[..at]))
  }

  same_thickness(one.layers, other.layers)
}

proof fn same_thickness(one: [Layer], other: [Layer]) {
  require one.size == other.size and every at in 0..one.size { identical(one[at].mm, other[at].mm) }
  claim identical(thickness_mm(one), thickness_mm(other))

  if one.size > 0 { same_thickness(one[..one.size - 1], other[..other.size - 1]) }
}
