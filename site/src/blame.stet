// Which misconceptions a wrong card is down to, and which of its layers they go by.
import ./assembly { Assembly, Layer }
import ./diagnosis
import ./hand { Placement }
import ./mistakes { Mistake }

// Most wrong piles match one of seven rules by chance, so a card is only put down to a mistake that
// the whole sort is diagnosed with. Those explain most of the sort, and tie if there are several.
pub fn culprits(placement: Placement, sort: [Placement]) -> List<Mistake> {
  spec card = placement.card
  claim every mistake: Mistake {
    result.has(mistake)
      == (diagnosis.diagnose(sort).has(mistake)
        and placement.pile == mistake.pick(card)
        and placement.pile != card.answer())
  }

  // Nobody is told of a misconception on a right card, or of one that fits their sort no better
  // than the correct rule does, or worse than another.
  claim if placement.pile == card.answer() { result.is_empty() }
  claim every mistake in result {
    explained = diagnosis.count_explained(mistake, sort)
    explained > diagnosis.count_right(sort)
      and every other: Mistake { diagnosis.count_explained(other, sort) <= explained }
  }

  if placement.is_right() { return [] }
  diagnosis.diagnose(sort).filter(mistake => diagnosis.explains(mistake, placement))
}

// Of layers that tie, it's the innermost.
pub fn thickest_layer(assembly: Assembly) -> Layer {
  spec layers = assembly.layers
  claim every layer in layers { layer.mm <= result.mm }
  claim any at in 0..layers.size {
    identical(result, layers[at]) and every inner in 0..at { layers[inner].mm < result.mm }
  }

  assembly.layers.max_by(layer => layer.mm) else panic("an assembly has a layer")
}

// Of layers that tie, it's the innermost.
pub fn poorest_conductor(assembly: Assembly) -> Layer {
  spec layers = assembly.layers
  claim every layer in layers { layer.k >= result.k }
  claim any at in 0..layers.size {
    identical(result, layers[at]) and every inner in 0..at { layers[inner].k > result.k }
  }

  assembly.layers.min_by(layer => layer.k) else panic("an assembly has a layer")
}

// What clues.stet takes for granted about a card that's down to a mistake.
pub proof fn lines_fit_the_pile(mistake: Mistake, placement: Placement, sort: [Placement]) {
  require culprits(placement, sort).has(mistake)

  spec assembly = placement.card.assembly
  spec answer = placement.card.answer()
  spec is_under_layers = placement.pile == :layers
  spec blamed = if placement.pile == :inner { assembly.inner } else { assembly.outer }
  spec other = if placement.pile == :inner { assembly.outer } else { assembly.inner }

  claim match mistake {
    // A layer is said to look too thin, or too good a conductor, only where the layers do win.
    :thickest => {
      is_under_layers == (thickest_layer(assembly).mm >= 20.0)
        and (is_under_layers or answer == :layers)
    }
    :insulator => {
      is_under_layers == (poorest_conductor(assembly).k <= 0.3)
        and (is_under_layers or answer == :layers)
    }
    :only_solids => is_under_layers and answer != :layers
    :lowest_h => {
      not is_under_layers and (blamed.h < other.h or (blamed.h == other.h and answer == :layers))
    }
    :highest_h => not is_under_layers and blamed.h > other.h
    :hot_side => not is_under_layers and blamed.celsius > other.celsius
    :flat_pipe => assembly.shape is :pipe(_)
  }
}
