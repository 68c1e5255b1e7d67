// The working behind a card's answer, written as a student would write it.
import fields
import ./assembly { Assembly, Part, Shape }
import ./heat
import ./numbers { tidy }

pub data Step { id: Text, part: Part, name: Text, sum: Text, resistance: Text, drop: Text }
pub Step is fields.Fields

pub fn steps(assembly: Assembly) -> List<Step> {
  (shape, depth_mm) = (assembly.shape, heat.thickness_mm(assembly.layers))
  var steps = List<Step>()
  steps.push(step(assembly, 0, :inner, Part.inner.title, surface_sum(shape, assembly.inner.h, 0.0)))
  for at, layer in assembly.layers {
    steps.push(step(assembly, at + 1, :layers, layer.material.label, layer_sum(assembly, at)))
  }

  outer_sum = surface_sum(shape, assembly.outer.h, depth_mm)
  steps.push(step(assembly, steps.size, :outer, Part.outer.title, outer_sum))
  steps
}

pub fn unit(shape: Shape) -> Str {
  if shape is :flat { "m²·K/W" } else { "m·K/W" }
}

pub fn describe_flow(assembly: Assembly) -> Text {
  total = numbers.significant(heat.resistances(assembly).total(), 3)
  watts = numbers.significant(heat.flow(assembly).abs(), 3)
  way = if assembly.is_hot_inside() { "out" } else { "in" }
  basis = if assembly.shape is :flat { "square meter" } else { "meter of pipe" }
  "{assembly.difference()}° across a total of {total} {unit(assembly.shape)} drives {watts} W {way} through each {basis}."
}

fn step(assembly: Assembly, position: Int, part: Part, name: Str, sum: Str) -> Step {
  resistance = heat.series(assembly)[position]
  drop = numbers.degrees(heat.flow(assembly).abs() * resistance)
  Step { id: "{position}", part, name, sum, resistance: numbers.significant(resistance, 3), drop }
}

fn surface_sum(shape: Shape, h: F64, depth_mm: F64) -> Text {
  :pipe(bore_mm) = shape else return "1 / {h}"
  "1 / ({h} × π × {tidy((bore_mm + 2.0 * depth_mm) / 1000.0)})"
}

fn layer_sum(assembly: Assembly, at: Int) -> Text {
  layer = assembly.layers[at]
  :pipe(bore_mm) = assembly.shape else return "{tidy(layer.mm / 1000.0)} / {layer.k}"
  diameter = bore_mm + 2.0 * heat.thickness_mm(assembly.layers[..at])
  "ln({tidy(diameter + 2.0 * layer.mm)} / {tidy(diameter)}) / (2π × {layer.k})"
}
