// The solids and the fluids that cards are made from.

// How a solid is drawn in cross-section.
pub type Texture = brick | stone | fluff | metal | copper | glass | plastic | fiber | gap

pub table Material | label: Str        | texture: Texture {
  trapped_air      | "Trapped air"     | :gap
  foam             | "Foam"            | :fluff
  mineral_wool     | "Mineral wool"    | :fluff
  cardboard        | "Cardboard"       | :fiber
  pine             | "Pine"            | :fiber
  rubber           | "Rubber"          | :plastic
  acrylic          | "Acrylic"         | :glass
  silicone         | "Silicone"        | :plastic
  vinyl            | "Vinyl"           | :plastic
  nylon            | "Nylon"           | :plastic
  ptfe             | "PTFE"            | :plastic
  snow             | "Packed snow"     | :gap
  paint            | "Epoxy paint"     | :plastic
  plaster          | "Plaster"         | :stone
  brick            | "Brick"           | :brick
  firebrick        | "Firebrick"       | :brick
  glass            | "Glass"           | :glass
  limescale        | "Limescale"       | :stone
  concrete         | "Concrete"        | :stone
  granite          | "Granite"         | :stone
  stainless        | "Stainless steel" | :metal
  steel            | "Steel"           | :metal
  cast_iron        | "Cast iron"       | :metal
  copper           | "Copper"          | :copper
}

// Textbook conductivities, in W/m·K. A layer takes its own copy when it's dealt, so correcting one
// changes only later cards. This isn't a column of Material, so that it's no part of a saved type.
pub table typical_k(material: Material) -> F64 {
  :trapped_air  => 0.026
  :foam         => 0.03
  :mineral_wool => 0.04
  :cardboard    => 0.1
  :pine         => 0.12
  :rubber       => 0.16
  :acrylic      => 0.19
  :silicone     => 0.2
  :vinyl        => 0.2
  :nylon        => 0.25
  :ptfe         => 0.25
  :snow         => 0.25
  :paint        => 0.3
  :plaster      => 0.5
  :brick        => 0.72
  :firebrick    => 1.0
  :glass        => 1.0
  :limescale    => 1.2
  :concrete     => 1.4
  :granite      => 2.8
  :stainless    => 15.0
  :steel        => 45.0
  :cast_iron    => 52.0
  :copper       => 400.0
}

pub type Phase = gas | liquid | changing

// A fluid in some state of motion, and the usual range of its surface coefficient in W/m²·K.
pub table Medium | label: Str         | phase: Phase | least_h: F64 | most_h: F64 {
  still_air      | "Still air"        | :gas         | 5.0          | 10.0
  moving_air     | "Moving air"       | :gas         | 15.0         | 30.0
  blown_air      | "Fan-blown air"    | :gas         | 30.0         | 60.0
  wind           | "Strong wind"      | :gas         | 40.0         | 80.0
  rushing_air    | "Rushing air"      | :gas         | 100.0        | 200.0
  flue_gas       | "Flue gas"         | :gas         | 25.0         | 80.0
  dense_gas      | "Compressed gas"   | :gas         | 80.0         | 300.0
  oil            | "Oil"              | :liquid      | 80.0         | 300.0
  still_water    | "Still water"      | :liquid      | 250.0        | 600.0
  sea_water      | "Sea water"        | :liquid      | 600.0        | 2000.0
  flowing_water  | "Flowing water"    | :liquid      | 1500.0       | 6000.0
  boiling_water  | "Boiling water"    | :changing    | 3000.0       | 10000.0
  steam          | "Condensing steam" | :changing    | 6000.0       | 12000.0
}

// A label as it's written in the middle of a sentence. PTFE keeps its capitals.
pub fn in_sentence(label: Str) -> Text {
  if label == label.upper_ascii() { label } else { label.lower_ascii() }
}
