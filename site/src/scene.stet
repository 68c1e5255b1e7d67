// A scene is a real object whose numbers can vary. It has no answer of its own, and many scenes
// come out differently from one draw to the next.
import random { Rng }
import ./assembly { Assembly, Celsius, Fluid, Layer, Measure, Shape }
import ./card { Card, Kind }
import ./materials { Material, Medium }
import ./round_numbers

// Each layer has its least and its greatest thickness in millimeters, and so does a pipe's bore.
pub data Scene {
  title: Text,
  kind: Kind,
  bore: (F64, F64)? = none,
  inner: (Medium, Celsius),
  layers: List<(Material, F64, F64)>,
  outer: (Medium, Celsius),
}

// Returns none if the numbers that were drawn make a near tie.
pub fn Scene.draw(self, edit rng: Rng) -> Card? {
  shape: Shape = if @bore is some((least, most)) {
    :pipe(draw_number(edit rng, least, most))
  } else {
    :flat
  }

  inner = draw_fluid(edit rng, @inner.0, @inner.1)
  outer = draw_fluid(edit rng, @outer.0, @outer.1)
  var layers = List<Layer>()
  for (material, least, most) in @layers {
    layers.push(Layer(material, draw_number(edit rng, least, most)))
  }

  Card.of(@title, @kind, Assembly { shape, inner, layers, outer })
}

fn draw_fluid(edit rng: Rng, medium: Medium, celsius: Celsius) -> Fluid {
  Fluid { medium, celsius, h: draw_number(edit rng, medium.least_h, medium.most_h) }
}

fn draw_number(edit rng: Rng, least: F64, most: F64) -> Measure {
  rng.choice(round_numbers.between(least, most)) else panic("a range has no round number in it")
}
