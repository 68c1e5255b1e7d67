// Assemblies and cards that several test files share, small enough to work out by hand.
import ./assembly { Assembly, Celsius, Fluid, Layer, Measure }
import ./card { Card }
import ./materials { Material }
import ./pupil { Printed }

pub fn fluid(celsius: Celsius, h: Measure) -> Fluid {
  Fluid { medium: if h < 200.0 { :moving_air } else { :flowing_water }, celsius, h }
}

// Its resistances are 0.1, 2.5 + 0.25 and 0.05.
pub fn house_wall() -> Assembly {
  Assembly {
    shape: :flat,
    inner: fluid(20, 10.0),
    layers: [Layer(:mineral_wool, 100.0), Layer(:brick, 180.0)],
    outer: fluid(-9, 20.0),
  }
}

// Its radii are 25, 27.5 and 57.5 mm, and its resistances 0.1061, 0.0003 + 2.9348 and 0.1384.
pub fn lagged_pipe() -> Assembly {
  Assembly {
    shape: :pipe(50.0),
    inner: fluid(320, 60.0),
    layers: [Layer(:steel, 2.5), Layer(:mineral_wool, 30.0)],
    outer: fluid(5, 20.0),
  }
}

// Glass has k = 1, so its resistances are 1 / inner_h, mm / 1000 and 1 / outer_h.
pub fn pane(inner_h: Measure, mm: Measure, outer_h: Measure) -> Assembly {
  Assembly {
    shape: :flat,
    inner: fluid(20, inner_h),
    layers: [Layer(:glass, mm)],
    outer: fluid(0, outer_h),
  }
}

pub fn card_for(assembly: Assembly, title: Str = "Sample") -> Card {
  kind: card.Kind = if assembly.shape is :flat { :wall } else { :pipe }
  Card.of(title, kind, assembly) else panic("the sample is a near tie")
}

// The numbers that the pupil would read off its card.
pub fn printed(assembly: Assembly) -> Printed {
  Printed {
    title: "",
    bore: if assembly.shape is :pipe(bore) { bore } else { none },
    inner_h: assembly.inner.h,
    layers: assembly.layers.map(layer => (F64(layer.mm), F64(layer.k))),
    outer_h: assembly.outer.h,
    temperatures: [F64(assembly.inner.celsius), F64(assembly.outer.celsius)],
    lines: [],
  }
}

// It's thick, but its resistances are 0.025, 0.004 and 0.125.
pub fn vault_door() -> Assembly {
  Assembly { ..pane(40.0, 1.0, 8.0), layers: [Layer(:steel, 180.0)] }
}

// It's a poor conductor, but its resistances are 0.125, 0.002 and 0.02.
pub fn tent() -> Assembly {
  Assembly { ..pane(8.0, 1.0, 50.0), layers: [Layer(:nylon, 0.5)] }
}

// Its outer h is the lower, but its resistances are 3.98, 0.02 and 1.14.
pub fn capillary() -> Assembly {
  layers: List<Layer> = [Layer(:stainless, 3.0)]
  Assembly { ..pane(80.0, 1.0, 40.0), shape: :pipe(1.0), layers }
}

// Its resistances are 0.02, 0.0008 and 0.2.
pub fn furnace_door() -> Assembly {
  Assembly {
    shape: :flat,
    inner: Fluid { medium: :flue_gas, celsius: 500, h: 50.0 },
    layers: [Layer(:cast_iron, 40.0)],
    outer: Fluid { medium: :still_air, celsius: 25, h: 5.0 },
  }
}

// Its outer h is the lower, but its resistances are 1.99, 0.34 and 0.78.
pub fn glass_capillary() -> Assembly { Assembly { ..pane(200.0, 3.0, 60.0), shape: :pipe(0.8) } }

// Its resistances are 0.00531, 0.0000379 and 2.89.
pub fn hot_water_pipe() -> Assembly {
  Assembly { ..pane(3000.0, 1.0, 5.0), shape: :pipe(20.0), layers: [Layer(:copper, 1.0)] }
}

// Its resistances are 0.125, then 0.00089 in steel or 0.333 in pine, and 0.04.
pub fn door(material: Material) -> Assembly {
  Assembly {
    shape: :flat,
    inner: Fluid { medium: :still_air, celsius: 18, h: 8.0 },
    layers: [Layer(material, 40.0)],
    outer: Fluid { medium: :moving_air, celsius: -2, h: 25.0 },
  }
}

// Its resistances are 0.125, 0.0357 for each 100 mm, and 0.02.
pub fn granite_wall(mm: Measure) -> Assembly {
  Assembly {
    shape: :flat,
    inner: Fluid { medium: :still_air, celsius: 12, h: 8.0 },
    layers: [Layer(:granite, mm)],
    outer: Fluid { medium: :wind, celsius: -8, h: 50.0 },
  }
}

// Its resistances are 0.02, 0.0008 and 0.0005.
pub fn cooled_furnace_door() -> Assembly {
  Assembly { ..furnace_door(), outer: Fluid { medium: :flowing_water, celsius: 25, h: 2000.0 } }
}

// Its resistances are 1.33, 0.007 and 0.57.
pub fn oil_line() -> Assembly {
  Assembly { ..pane(120.0, 1.0, 40.0), shape: :pipe(2.0), layers: [Layer(:steel, 6.0)] }
}

// Its resistances are 0.00796, 0.00392 + 0.0000438 and 0.00231.
pub fn condenser_tube() -> Assembly {
  Assembly {
    shape: :pipe(20.0),
    inner: Fluid { medium: :flowing_water, celsius: 20, h: 2000.0 },
    layers: [Layer(:limescale, 0.3), Layer(:copper, 1.2)],
    outer: Fluid { medium: :steam, celsius: 45, h: 6000.0 },
  }
}

pub fn silicone_tube(
  bore_mm: Measure,
  inner_h: Measure,
  mm: Measure,
  outer_h: Measure,
) -> Assembly {
  Assembly { ..pane(inner_h, 1.0, outer_h), shape: :pipe(bore_mm), layers: [Layer(:silicone, mm)] }
}

// Its resistances are 0.0424, 1.17 and 0.612. If it were flat, the last two would both be 0.025.
pub fn tied_tube() -> Assembly { silicone_tube(3.0, 2500.0, 5.0, 40.0) }

// Its outer face is at 127.3 °C, in still water.
pub fn boiling_coil() -> Assembly {
  Assembly {
    shape: :pipe(20.0),
    inner: Fluid { medium: :steam, celsius: 130, h: 12000.0 },
    layers: [Layer(:stainless, 1.0)],
    outer: Fluid { medium: :still_water, celsius: 60, h: 250.0 },
  }
}
