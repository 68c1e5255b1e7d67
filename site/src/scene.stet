// A scene is a real object whose numbers can vary. It has no answer of its own, and many scenes
// come out differently from one draw to the next.
import random { Rng }
import ./assembly { Assembly, Celsius, Fluid, Layer, Measure, Shape }
import ./card { Card, Kind }
import ./materials { Material, Medium }
import ./round_numbers
import ./twins

// The one thing in which a scene's twins differ. The object has to fit its title either way.
pub type Twist =
  | thickness(layer: Int)
  | material(layer: Int, other: Material)
  | inner_fluid(Medium)
  | outer_fluid(Medium)

pub table Twist.way(self) -> twins.Way {
  :thickness(_)                      => :thickness
  :material(_, _)                    => :material
  :inner_fluid(_) or :outer_fluid(_) => :fluid
}

// Each layer has its least and its greatest thickness in millimeters, and so does a pipe's bore.
pub data Scene {
  title: Text,
  kind: Kind,
  bore: (F64, F64)? = none,
  inner: (Medium, Celsius),
  layers: List<(Material, F64, F64)>,
  outer: (Medium, Celsius),
  twist: Twist? = none,
}

// Returns none if the numbers that were drawn make a near tie.
pub fn Scene.draw(self, edit rng: Rng) -> Card? {
  var assembly = @draw_assembly(edit rng)

  // A card that's alone can take either form, so that neither is a sign that it has a twin.
  if @twist is some(twist) and rng.chance(0.5) { assembly = @twisted(assembly, twist, edit rng) }
  Card.of(@title, @kind, assembly)
}

// Returns none if the scene has no twist, or if these numbers don't make two different, clear
// answers.
pub fn Scene.draw_twins(self, edit rng: Rng) -> (Card, Card)? {
  twist = try @twist
  assembly = @draw_assembly(edit rng)
  one = try Card.of(@title, @kind, assembly)
  other = try Card.of(@title, @kind, @twisted(assembly, twist, edit rng))
  if twins.difference(one, other) is none { return none }
  (one, other)
}

fn Scene.draw_assembly(self, edit rng: Rng) -> Assembly {
  shape: Shape = if @bore is some((least, most)) {
    :pipe(draw_number(edit rng, least, most))
  } else {
    :flat
  }

  inner = draw_fluid(edit rng, @inner.0, @inner.1)
  outer = draw_fluid(edit rng, @outer.0, @outer.1)
  var layers = List<Layer>()
  for (material, least, most) in @layers {
    layers.push(Layer(material, draw_number(edit rng, least, most)))
  }

  Assembly { shape, inner, layers, outer }
}

fn Scene.twisted(self, take assembly: Assembly, twist: Twist, edit rng: Rng) -> Assembly {
  var inner = assembly.inner, layers = assembly.layers, outer = assembly.outer
  match twist {
    :thickness(at) => layers[at].mm = draw_number(edit rng, @layers[at].1, @layers[at].2)
    :material(at, other) => layers[at] = Layer(other, layers[at].mm)
    :inner_fluid(medium) => inner = draw_fluid(edit rng, medium, inner.celsius)
    :outer_fluid(medium) => outer = draw_fluid(edit rng, medium, outer.celsius)
  }

  Assembly { ..assembly, inner, layers, outer }
}

fn draw_fluid(edit rng: Rng, medium: Medium, celsius: Celsius) -> Fluid {
  Fluid { medium, celsius, h: draw_number(edit rng, medium.least_h, medium.most_h) }
}

fn draw_number(edit rng: Rng, least: F64, most: F64) -> Measure {
  rng.choice(round_numbers.between(least, most)) else panic("a range has no round number in it")
}
