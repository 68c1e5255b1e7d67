// A wall, a pipe or a window, with a fluid on each side. These are all the numbers on a card.
import json { Json }
import ./materials { Material, Medium }
import ./old_saves { LayerV1 }

// The three things that heat has to cross, which are also the three piles.
pub table Part | title: Str      | phrase: Str         | resists: Str {
  inner        | "Inner surface" | "the inner surface" | "the inner surface resists"
  layers       | "Solid layers"  | "the solid layers"  | "the solid layers resist"
  outer        | "Outer surface" | "the outer surface" | "the outer surface resists"
}

// A length or a coefficient. The bounds keep every resistance finite and above zero.
pub type Measure = F64 where 0.01 <= it <= 100000.0
pub type Celsius = Int where -273 <= it <= 3000

pub type Shape = flat | pipe(bore_mm: Measure)

// h is the surface coefficient in W/m²·K.
pub data Fluid { medium: Medium, celsius: Celsius, h: Measure }

// k is the thermal conductivity in W/m·K.
pub data Layer { material: Material, mm: Measure, k: Measure }

pub Layer is Json {
  version = 2
  fn upgrade(take old: LayerV1) -> Layer {
    Layer { material: old.material, mm: old.mm, k: old_saves.k_of(old.material) }
  }
}

pub fn Layer.new(material: Material, mm: Measure) -> Layer {
  Layer { material, mm, k: materials.typical_k(material) }
}

// The layers run from the inside to the outside.
pub data Assembly { shape: Shape, inner: Fluid, layers: List<Layer>, outer: Fluid }
  where layers.size > 0 and inner.celsius != outer.celsius

pub fn Assembly.is_hot_inside(self) -> Bool { @inner.celsius > @outer.celsius }

// The degrees between the two fluids.
pub fn Assembly.difference(self) -> F64 { F64((@inner.celsius - @outer.celsius).abs()) }
