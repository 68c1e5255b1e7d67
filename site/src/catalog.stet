// Every object that a card can describe.
import ./scene { Scene }

pub const scenes: List<Scene> = walls + pipes + windows

const walls: List<Scene> = [
  Scene {
    title: "Insulated house wall",
    kind: :wall,
    inner: (:still_air, 20),
    outer: (:moving_air, -5),
    layers: [(:plaster, 10.0, 15.0), (:mineral_wool, 50.0, 150.0), (:brick, 100.0, 200.0)],
  },
  Scene {
    title: "Granite barn wall",
    kind: :wall,
    inner: (:still_air, 12),
    outer: (:wind, -8),
    layers: [(:granite, 100.0, 600.0)],
    twist: :thickness(0),
  },
  Scene {
    title: "Concrete garage wall",
    kind: :wall,
    inner: (:still_air, 15),
    outer: (:wind, -10),
    layers: [(:concrete, 60.0, 120.0), (:paint, 0.2, 0.3)],
  },
  Scene {
    title: "Workshop with a fan heater",
    kind: :wall,
    inner: (:blown_air, 25),
    outer: (:still_air, 0),
    layers: [(:steel, 0.8, 2.0), (:paint, 0.1, 0.3)],
  },
  Scene {
    title: "Mountain tent",
    kind: :wall,
    inner: (:still_air, 5),
    outer: (:wind, -15),
    layers: [(:nylon, 0.1, 0.4)],
  },
  Scene {
    title: "Bank vault door",
    kind: :wall,
    inner: (:blown_air, 18),
    outer: (:still_air, 30),
    layers: [(:stainless, 10.0, 20.0), (:steel, 150.0, 300.0)],
  },
  Scene {
    title: "Cold store panel",
    kind: :wall,
    inner: (:blown_air, -25),
    outer: (:still_air, 20),
    layers: [(:steel, 0.5, 1.0), (:foam, 80.0, 150.0), (:steel, 0.5, 1.0)],
  },
  Scene {
    title: "Icebreaker's hull",
    kind: :wall,
    inner: (:still_air, 18),
    outer: (:sea_water, -2),
    layers: [(:steel, 25.0, 50.0), (:paint, 0.3, 0.6)],
  },
  Scene {
    title: "Carton of hot soup",
    kind: :wall,
    inner: (:still_water, 80),
    outer: (:still_air, 20),
    layers: [(:cardboard, 0.4, 1.0)],
  },
  Scene {
    title: "Furnace door",
    kind: :wall,
    inner: (:flue_gas, 500),
    outer: (:still_air, 25),
    layers: [(:cast_iron, 25.0, 60.0)],
    twist: :outer_fluid(:flowing_water),
  },
  Scene {
    title: "Pottery kiln",
    kind: :wall,
    inner: (:flue_gas, 900),
    outer: (:moving_air, 20),
    layers: [(:firebrick, 100.0, 250.0), (:steel, 2.0, 4.0)],
  },
  Scene {
    title: "Scaled evaporator plate",
    kind: :wall,
    inner: (:boiling_water, 100),
    outer: (:steam, 140),
    layers: [(:limescale, 0.5, 3.0), (:steel, 3.0, 8.0)],
  },
  Scene {
    title: "Steam-heated oil vat",
    kind: :wall,
    inner: (:oil, 60),
    outer: (:steam, 150),
    layers: [(:stainless, 3.0, 10.0)],
  },
  Scene {
    title: "Igloo",
    kind: :wall,
    inner: (:still_air, 0),
    outer: (:wind, -35),
    layers: [(:snow, 200.0, 400.0)],
  },
  Scene {
    title: "Concrete water tower",
    kind: :wall,
    inner: (:still_water, 12),
    outer: (:still_air, 34),
    layers: [(:concrete, 80.0, 400.0)],
    twist: :thickness(0),
  },
  Scene {
    title: "Lined process tank",
    kind: :wall,
    inner: (:flowing_water, 40),
    outer: (:steam, 120),
    layers: [(:ptfe, 1.0, 3.0), (:steel, 6.0, 25.0)],
  },
  Scene {
    title: "Brick porch",
    kind: :wall,
    inner: (:still_air, 16),
    outer: (:wind, 2),
    layers: [(:plaster, 10.0, 15.0), (:brick, 200.0, 300.0)],
  },
  Scene {
    title: "Storehouse door",
    kind: :wall,
    inner: (:still_air, 18),
    outer: (:moving_air, -2),
    layers: [(:steel, 30.0, 50.0)],
    twist: :material(0, :pine),
  },
  Scene {
    title: "Mountain hut wall",
    kind: :wall,
    inner: (:still_air, 14),
    outer: (:wind, -12),
    layers: [(:concrete, 100.0, 150.0)],
    twist: :material(0, :pine),
  },
  Scene {
    title: "Timber shed wall",
    kind: :wall,
    inner: (:still_air, 15),
    outer: (:moving_air, 3),
    layers: [(:pine, 8.0, 50.0)],
    twist: :thickness(0),
  },
]

const pipes: List<Scene> = [
  Scene {
    title: "Bare hot water pipe",
    kind: :pipe,
    bore: (12.0, 25.0),
    inner: (:flowing_water, 60),
    outer: (:still_air, 18),
    layers: [(:copper, 0.8, 1.5)],
  },
  Scene {
    title: "Lagged steam main",
    kind: :pipe,
    bore: (80.0, 200.0),
    inner: (:steam, 180),
    outer: (:moving_air, 10),
    layers: [(:steel, 4.0, 8.0), (:mineral_wool, 30.0, 80.0)],
  },
  Scene {
    title: "Boiler fire tube",
    kind: :pipe,
    bore: (40.0, 80.0),
    inner: (:flue_gas, 700),
    outer: (:boiling_water, 160),
    layers: [(:steel, 3.0, 5.0), (:limescale, 0.3, 1.0)],
  },
  Scene {
    title: "Heat pump loop in a lake",
    kind: :pipe,
    bore: (25.0, 40.0),
    inner: (:flowing_water, 2),
    outer: (:still_water, 10),
    layers: [(:vinyl, 2.0, 4.0)],
    twist: :material(0, :stainless),
  },
  Scene {
    title: "Scaled condenser tube",
    kind: :pipe,
    bore: (20.0, 30.0),
    inner: (:flowing_water, 20),
    outer: (:steam, 45),
    layers: [(:limescale, 0.1, 2.0), (:copper, 1.0, 2.0)],
    twist: :thickness(0),
  },
  Scene {
    title: "Oil cooler tube",
    kind: :pipe,
    bore: (10.0, 20.0),
    inner: (:oil, 90),
    outer: (:flowing_water, 25),
    layers: [(:copper, 0.8, 1.5)],
    twist: :outer_fluid(:blown_air),
  },
  Scene {
    title: "Cast iron water main",
    kind: :pipe,
    bore: (200.0, 400.0),
    inner: (:flowing_water, 8),
    outer: (:moving_air, 28),
    layers: [(:cast_iron, 20.0, 30.0), (:paint, 0.3, 0.5)],
  },
  Scene {
    title: "Gas line on the seabed",
    kind: :pipe,
    bore: (250.0, 500.0),
    inner: (:dense_gas, 50),
    outer: (:sea_water, 4),
    layers: [(:steel, 20.0, 40.0)],
  },
  Scene {
    title: "Gas sampling capillary",
    kind: :pipe,
    bore: (1.0, 1.5),
    inner: (:dense_gas, 150),
    outer: (:blown_air, 20),
    layers: [(:stainless, 2.0, 3.0)],
  },
  Scene {
    title: "High-pressure oil line",
    kind: :pipe,
    bore: (1.5, 2.5),
    inner: (:oil, 80),
    outer: (:blown_air, 20),
    layers: [(:steel, 5.0, 8.0)],
  },
  Scene {
    title: "Silicone lab tube",
    kind: :pipe,
    bore: (1.0, 3.0),
    inner: (:flowing_water, 70),
    outer: (:blown_air, 20),
    layers: [(:silicone, 3.0, 5.0)],
  },
  Scene {
    title: "Glass capillary",
    kind: :pipe,
    bore: (0.8, 1.2),
    inner: (:oil, 15),
    outer: (:blown_air, 90),
    layers: [(:glass, 2.5, 3.0)],
  },
  Scene {
    title: "Pneumatic pilot line",
    kind: :pipe,
    bore: (2.0, 3.0),
    inner: (:rushing_air, 10),
    outer: (:wind, 40),
    layers: [(:stainless, 4.0, 5.0)],
  },
  Scene {
    title: "Garden hose",
    kind: :pipe,
    bore: (12.0, 20.0),
    inner: (:flowing_water, 12),
    outer: (:still_air, 32),
    layers: [(:rubber, 2.0, 3.0)],
    twist: :outer_fluid(:still_water),
  },
  Scene {
    title: "Fabric duct on a roof",
    kind: :pipe,
    bore: (200.0, 400.0),
    inner: (:moving_air, 45),
    outer: (:wind, 5),
    layers: [(:nylon, 0.3, 0.6)],
  },
  Scene {
    title: "Sleeved chiller pipe",
    kind: :pipe,
    bore: (15.0, 40.0),
    inner: (:flowing_water, 6),
    outer: (:moving_air, 26),
    layers: [(:copper, 1.0, 1.5), (:foam, 6.0, 10.0)],
  },
  Scene {
    title: "Stove flue",
    kind: :pipe,
    bore: (120.0, 200.0),
    inner: (:flue_gas, 250),
    outer: (:still_air, 20),
    layers: [(:stainless, 0.5, 1.0)],
    twist: :outer_fluid(:wind),
  },
  Scene {
    title: "Truck coolant hose",
    kind: :pipe,
    bore: (30.0, 60.0),
    inner: (:flowing_water, 90),
    outer: (:blown_air, 35),
    layers: [(:rubber, 2.0, 10.0)],
    twist: :thickness(0),
  },
  Scene {
    title: "Steam coil in a plating bath",
    kind: :pipe,
    bore: (10.0, 20.0),
    inner: (:steam, 100),
    outer: (:still_water, 60),
    layers: [(:stainless, 1.0, 2.0)],
    twist: :material(0, :ptfe),
  },
]

const windows: List<Scene> = [
  Scene {
    title: "Single-glazed window",
    kind: :window,
    inner: (:still_air, 20),
    outer: (:moving_air, -5),
    layers: [(:glass, 3.0, 6.0)],
    twist: :inner_fluid(:blown_air),
  },
  Scene {
    title: "Double-glazed window",
    kind: :window,
    inner: (:still_air, 21),
    outer: (:moving_air, -10),
    layers: [(:glass, 4.0, 4.0), (:trapped_air, 6.0, 10.0), (:glass, 4.0, 4.0)],
  },
  Scene {
    title: "Shark tank window",
    kind: :window,
    inner: (:sea_water, 12),
    outer: (:still_air, 22),
    layers: [(:acrylic, 100.0, 400.0)],
  },
  Scene {
    title: "Tropical fish tank",
    kind: :window,
    inner: (:still_water, 27),
    outer: (:still_air, 18),
    layers: [(:glass, 6.0, 10.0)],
  },
  Scene {
    title: "Windshield at speed",
    kind: :window,
    inner: (:blown_air, 30),
    outer: (:rushing_air, -5),
    layers: [(:glass, 2.0, 2.5), (:vinyl, 0.8, 0.8), (:glass, 2.0, 2.5)],
  },
  Scene {
    title: "Bulletproof window",
    kind: :window,
    inner: (:still_air, 21),
    outer: (:wind, 0),
    layers: [(:glass, 20.0, 30.0), (:vinyl, 1.0, 1.5), (:glass, 20.0, 30.0)],
  },
  Scene {
    title: "Fan oven door",
    kind: :window,
    inner: (:blown_air, 200),
    outer: (:still_air, 22),
    layers: [(:glass, 4.0, 8.0)],
  },
  Scene {
    title: "Steam sight glass",
    kind: :window,
    inner: (:steam, 120),
    outer: (:still_water, 30),
    layers: [(:glass, 6.0, 10.0)],
  },
  Scene {
    title: "Greenhouse panel",
    kind: :window,
    inner: (:still_air, 24),
    outer: (:wind, 4),
    layers: [(:acrylic, 2.0, 5.0)],
  },
  Scene {
    title: "Airliner window",
    kind: :window,
    inner: (:still_air, 22),
    outer: (:rushing_air, -30),
    layers: [(:acrylic, 4.0, 5.0), (:trapped_air, 5.0, 8.0), (:acrylic, 8.0, 10.0)],
  },
  Scene {
    title: "Freezer cabinet lid",
    kind: :window,
    inner: (:blown_air, -20),
    outer: (:still_air, 20),
    layers: [(:acrylic, 3.0, 6.0)],
  },
  Scene {
    title: "Acrylic aquarium front",
    kind: :window,
    inner: (:still_water, 26),
    outer: (:still_air, 19),
    layers: [(:acrylic, 10.0, 60.0)],
    twist: :thickness(0),
  },
  Scene {
    title: "Pool viewing window",
    kind: :window,
    inner: (:still_water, 28),
    outer: (:still_air, 20),
    layers: [(:glass, 40.0, 80.0)],
    twist: :material(0, :acrylic),
  },
  Scene {
    title: "Bus windshield",
    kind: :window,
    inner: (:blown_air, 28),
    outer: (:still_air, 2),
    layers: [(:glass, 2.5, 3.0), (:vinyl, 0.8, 0.8), (:glass, 2.5, 3.0)],
    twist: :outer_fluid(:rushing_air),
  },
]
