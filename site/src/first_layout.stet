// How the first version of the page saved a layer, which was without its k.
import json { Json }
import ./assembly { Measure }
import ./materials { Material }

pub data LayerV1 { material: Material, mm: Measure }
pub LayerV1 is Json

// The k that such a card showed. This is a record of what students saw, so it's never corrected.
pub table k_of(material: Material) -> Measure {
  :trapped_air  => 0.026
  :foam         => 0.03
  :mineral_wool => 0.04
  :cardboard    => 0.1
  :pine         => 0.12
  :rubber       => 0.16
  :acrylic      => 0.19
  :silicone     => 0.2
  :vinyl        => 0.2
  :nylon        => 0.25
  :ptfe         => 0.25
  :snow         => 0.25
  :paint        => 0.3
  :plaster      => 0.5
  :brick        => 0.72
  :firebrick    => 1.0
  :glass        => 1.0
  :limescale    => 1.2
  :concrete     => 1.4
  :granite      => 2.8
  :stainless    => 15.0
  :steel        => 45.0
  :cast_iron    => 52.0
  :copper       => 400.0
}
