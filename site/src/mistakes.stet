// The mistaken rules that students sort by, and where each would file a card.
import ./assembly { Fluid, Part }
import ./card { Card }
import ./heat

const thick_mm = 20.0
const insulating_k = 0.3

// They're in order of how likely they are for a student that we know nothing about.
pub type Mistake = thickest | insulator | only_solids | lowest_h | highest_h | hot_side | flat_pipe

// Each mistake gets one thing wrong and the rest right, as a student usually does. Someone who
// goes by thickness, for example, still has to choose a surface when the wall is thin.
pub fn Mistake.pick(self, card: Card) -> Part {
  assembly = card.assembly
  (inner, outer) = (assembly.inner, assembly.outer)
  match self {
    :thickest => layers_if(card, assembly.layers.any(layer => layer.mm >= thick_mm))
    :insulator => layers_if(card, assembly.layers.any(layer => layer.k <= insulating_k))
    :only_solids => :layers
    :lowest_h => side_with_more(card, -inner.h, -outer.h)
    :highest_h => unless_layers(card, side_with_more(card, inner.h, outer.h))
    :hot_side => unless_layers(card, side_with_more(card, F64(inner.celsius), F64(outer.celsius)))
    :flat_pipe => heat.resistances_if_flat(assembly).largest()
  }
}

// A card tests a mistake if that mistake would file it wrongly.
pub fn Mistake.is_tested_by(self, card: Card) -> Bool { @pick(card) != card.answer() }

pub fn Mistake.times_tested_by(self, cards: [Card]) -> Size {
  claim result == cards.count(card => @pick(card) != card.answer())

  cards.count(card => @is_tested_by(card))
}

fn layers_if(card: Card, blames_layers: Bool) -> Part {
  if blames_layers { :layers } else { heat.resistances(card.assembly).larger_surface() }
}

fn unless_layers(card: Card, surface: Part) -> Part {
  if card.answer() == :layers { :layers } else { surface }
}

fn side_with_more(card: Card, inner: F64, outer: F64) -> Part {
  if inner == outer { return heat.resistances(card.assembly).larger_surface() }
  if inner > outer { :inner } else { :outer }
}

// Each rule does what lessons.stet tells the student that it does. The numbers are written out
// again on purpose, so that changing one above can't leave its lesson behind.
pub proof fn rules_match_lessons(card: Card) {
  spec layers = card.assembly.layers
  claim picks_layers(:thickest, card) == any layer in layers { layer.mm >= 20.0 }
  claim picks_layers(:insulator, card) == any layer in layers { layer.k <= 0.3 }
  claim picks_layers(:only_solids, card) and not picks_layers(:lowest_h, card)
  claim picks_layers(:highest_h, card) == (card.answer() == :layers)
  claim picks_layers(:hot_side, card) == (card.answer() == :layers)

  claim if sides(:lowest_h, card) is some((blamed, other)) { blamed.h <= other.h }
  claim if sides(:highest_h, card) is some((blamed, other)) { blamed.h >= other.h }
  claim if sides(:hot_side, card) is some((blamed, other)) { blamed.celsius > other.celsius }

  // A wall or a window is never evidence that someone misunderstands pipes.
  claim if card.assembly.shape is :flat { Mistake.flat_pipe.pick(card) == card.answer() }
}

spec fn picks_layers(mistake: Mistake, card: Card) -> Bool { mistake.pick(card) == :layers }

// The fluid whose surface a rule blames, and then the other one.
spec fn sides(mistake: Mistake, card: Card) -> (Fluid, Fluid)? {
  match mistake.pick(card) {
    :inner => (card.assembly.inner, card.assembly.outer)
    :layers => none
    :outer => (card.assembly.outer, card.assembly.inner)
  }
}
