// The working behind a card's answer, written as a student would write it.
import fields
import ./assembly { Assembly, Layer, Part, Shape }
import ./heat
import ./numbers { tidy }

pub data Step { id: Text, part: Part, name: Text, sum: Text, resistance: Text, drop: Text }
pub Step is fields.Fields

pub fn steps(assembly: Assembly) -> List<Step> {
  shape = assembly.shape
  var steps = List<Step>()
  steps.push(step(assembly, 0, :inner, Part.inner.title, surface_sum(shape, assembly.inner.h, [])))
  for at, layer in assembly.layers {
    steps.push(step(assembly, at + 1, :layers, layer.material.label, layer_sum(assembly, at)))
  }

  outer_sum = surface_sum(shape, assembly.outer.h, assembly.layers)
  steps.push(step(assembly, steps.size, :outer, Part.outer.title, outer_sum))
  steps
}

pub fn unit(shape: Shape) -> Str {
  if shape is :flat { "m²·K/W" } else { "m·K/W" }
}

pub fn describe_flow(assembly: Assembly) -> Text {
  total = numbers.significant(heat.resistances(assembly).total(), 3)
  watts = numbers.significant(heat.flow(assembly).abs(), 3)
  way = if assembly.is_hot_inside() { "out" } else { "in" }
  basis = if assembly.shape is :flat { "square meter" } else { "meter of pipe" }
  "{assembly.difference()}° across a total of {total} {unit(assembly.shape)} drives {watts} W {way} through each {basis}."
}

fn step(assembly: Assembly, position: Int, part: Part, name: Str, sum: Str) -> Step {
  resistance = heat.series(assembly)[position]
  drop = numbers.degrees(heat.flow(assembly).abs() * resistance)
  Step { id: "{position}", part, name, sum, resistance: numbers.significant(resistance, 3), drop }
}

fn surface_sum(shape: Shape, h: F64, within: [Layer]) -> Text {
  :pipe(bore_mm) = shape else return "1 / {h}"
  "1 / ({h} × π × {tidy(heat.diameter_mm(bore_mm, within) / 1000.0)})"
}

fn layer_sum(assembly: Assembly, at: Int) -> Text {
  layer = assembly.layers[at]
  :pipe(bore_mm) = assembly.shape else return "{tidy(layer.mm / 1000.0)} / {layer.k}"
  inner_mm = heat.diameter_mm(bore_mm, assembly.layers[..at])
  outer_mm = heat.diameter_mm(bore_mm, assembly.layers[..at + 1])
  "ln({tidy(outer_mm)} / {tidy(inner_mm)}) / (2π × {layer.k})"
}
