// What earlier pages saved, and what today's page has to supply in reading it. Each type's
// `upgrade` is beside that type, and takes what's missing from here.
import json { Json }
import ./assembly { Measure }
import ./hand { Hand }
import ./materials { Material }
import ./mistakes { Mistake }
import ./session { Outcome }
import ./standing { Standing }

// A session from before there was a finish, which was saved without a standing.
pub data SessionV1 { hand: Hand, ranking: List<Mistake>, earlier: List<Outcome> = [] }
pub SessionV1 is Json

// Its earlier hands open the mistakes that they named, and do nothing else.
pub fn SessionV1.standing(self) -> Standing {
  Standing().opening(@earlier.flat_map(outcome => outcome.named))
}

// A layer from the first version of the page, which was saved without its k.
pub data LayerV1 { material: Material, mm: Measure }
pub LayerV1 is Json

// The k that such a card showed. This is a record of what students saw, so it's never corrected.
pub table k_of(material: Material) -> Measure {
  :trapped_air  => 0.026
  :foam         => 0.03
  :mineral_wool => 0.04
  :cardboard    => 0.1
  :pine         => 0.12
  :rubber       => 0.16
  :acrylic      => 0.19
  :silicone     => 0.2
  :vinyl        => 0.2
  :nylon        => 0.25
  :ptfe         => 0.25
  :snow         => 0.25
  :paint        => 0.3
  :plaster      => 0.5
  :brick        => 0.72
  :firebrick    => 1.0
  :glass        => 1.0
  :limescale    => 1.2
  :concrete     => 1.4
  :granite      => 2.8
  :stainless    => 15.0
  :steel        => 45.0
  :cast_iron    => 52.0
  :copper       => 400.0
}
