// Assemblies that several test files share, small enough to work out by hand.
import ./assembly { Assembly, Celsius, Fluid, Layer, Measure }

pub fn fluid(celsius: Celsius, h: Measure) -> Fluid {
  Fluid { medium: if h < 200.0 { :moving_air } else { :flowing_water }, celsius, h }
}

// Its resistances are 0.1, 2.5 + 0.25 and 0.05.
pub fn house_wall() -> Assembly {
  Assembly {
    shape: :flat,
    inner: fluid(20, 10.0),
    layers: [Layer { material: :mineral_wool, mm: 100.0 }, Layer { material: :brick, mm: 180.0 }],
    outer: fluid(-9, 20.0),
  }
}

// Its radii are 25, 27.5 and 57.5 mm, and its resistances 0.1061, 0.0003 + 2.9348 and 0.1384.
pub fn lagged_pipe() -> Assembly {
  Assembly {
    shape: :pipe(50.0),
    inner: fluid(320, 60.0),
    layers: [Layer { material: :steel, mm: 2.5 }, Layer { material: :mineral_wool, mm: 30.0 }],
    outer: fluid(5, 20.0),
  }
}

// Glass has k = 1, so its resistances are 1 / inner_h, mm / 1000 and 1 / outer_h.
pub fn pane(inner_h: Measure, mm: Measure, outer_h: Measure) -> Assembly {
  Assembly {
    shape: :flat,
    inner: fluid(20, inner_h),
    layers: [Layer { material: :glass, mm }],
    outer: fluid(0, outer_h),
  }
}
