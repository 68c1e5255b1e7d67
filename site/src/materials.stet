// The solids and the fluids that cards are made from.

// How a solid is drawn in cross-section.
pub type Texture = brick | stone | fluff | metal | copper | glass | plastic | fiber | gap

// The thermal conductivities, in W/m·K, are textbook values. A layer takes its own copy when it's
// dealt, so correcting one here changes only the cards that are dealt afterward.
pub table Material | label: Str        | typical_k: F64 | texture: Texture {
  trapped_air      | "Trapped air"     | 0.026          | :gap
  foam             | "Foam"            | 0.03           | :fluff
  mineral_wool     | "Mineral wool"    | 0.04           | :fluff
  cardboard        | "Cardboard"       | 0.1            | :fiber
  pine             | "Pine"            | 0.12           | :fiber
  rubber           | "Rubber"          | 0.16           | :plastic
  acrylic          | "Acrylic"         | 0.19           | :glass
  silicone         | "Silicone"        | 0.2            | :plastic
  vinyl            | "Vinyl"           | 0.2            | :plastic
  nylon            | "Nylon"           | 0.25           | :plastic
  ptfe             | "PTFE"            | 0.25           | :plastic
  snow             | "Packed snow"     | 0.25           | :gap
  paint            | "Epoxy paint"     | 0.3            | :plastic
  plaster          | "Plaster"         | 0.5            | :stone
  brick            | "Brick"           | 0.72           | :brick
  firebrick        | "Firebrick"       | 1.0            | :brick
  glass            | "Glass"           | 1.0            | :glass
  limescale        | "Limescale"       | 1.2            | :stone
  concrete         | "Concrete"        | 1.4            | :stone
  granite          | "Granite"         | 2.8            | :stone
  stainless        | "Stainless steel" | 15.0           | :metal
  steel            | "Steel"           | 45.0           | :metal
  cast_iron        | "Cast iron"       | 52.0           | :metal
  copper           | "Copper"          | 400.0          | :copper
}

pub type Phase = gas | liquid | changing

// A fluid in some state of motion, and the usual range of its surface coefficient in W/m²·K.
pub table Medium | label: Str         | phase: Phase | least_h: F64 | most_h: F64 {
  still_air      | "Still air"        | :gas         | 5.0          | 10.0
  moving_air     | "Moving air"       | :gas         | 15.0         | 30.0
  blown_air      | "Fan-blown air"    | :gas         | 30.0         | 60.0
  wind           | "Strong wind"      | :gas         | 40.0         | 80.0
  rushing_air    | "Rushing air"      | :gas         | 100.0        | 200.0
  flue_gas       | "Flue gas"         | :gas         | 25.0         | 80.0
  dense_gas      | "Compressed gas"   | :gas         | 80.0         | 300.0
  oil            | "Oil"              | :liquid      | 80.0         | 300.0
  still_water    | "Still water"      | :liquid      | 250.0        | 600.0
  sea_water      | "Sea water"        | :liquid      | 600.0        | 2000.0
  flowing_water  | "Flowing water"    | :liquid      | 1500.0       | 6000.0
  boiling_water  | "Boiling water"    | :changing    | 3000.0       | 10000.0
  steam          | "Condensing steam" | :changing    | 6000.0       | 12000.0
}
