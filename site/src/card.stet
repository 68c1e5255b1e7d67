// A card is an assembly that has one clear answer. Only this file can make one.
import json { Json }
import ./assembly { Assembly, Part }
import ./heat { Resistances }

// The answer has to resist at least this many times as much as each of the other parts.
pub const clear_margin = 1.5

pub type Kind = wall | pipe | window

pub type Card { pub readonly title: Text, pub readonly kind: Kind, pub readonly assembly: Assembly }
  claim is_clear(heat.resistances(@assembly))

pub Card is Json

// Returns none for a near tie.
pub fn Card.of(title: Str, kind: Kind, assembly: Assembly) -> Card? {
  spec parts = heat.resistances(assembly)
  claim (result is not none) == is_clear(parts)
  claim if result is some(card) { identical(card.assembly, assembly) }

  if not is_clear(heat.resistances(assembly)) { return none }
  Card { title, kind, assembly }
}

// The answer isn't stored, so it can't disagree with the card's numbers.
pub fn Card.answer(self) -> Part {
  spec parts = heat.resistances(@assembly)
  claim every other: Part { other == result or parts.at(result) >= 1.5 * parts.at(other) }

  // Nobody is marked wrong for choosing a part that resists as much as the answer does.
  claim every other: Part { other == result or parts.at(other) < parts.at(result) }

  heat.resistances(@assembly).largest()
}

// The bounds rule out zero and infinity, where a tie would pass for a lead of any size.
pub fn is_clear(parts: Resistances) -> Bool {
  // Within the bounds, no more than the near ties are discarded.
  claim if every part: Part { 1e-12 <= parts.at(part) <= 1e12 } {
    result == any part: Part {
      every other: Part { other == part or parts.at(part) >= 1.5 * parts.at(other) }
    }
  }

  largest = parts.largest()
  Part.all.all(other => {
    parts.at(other) >= 1e-12
      and parts.at(other) <= 1e12
      and (other == largest or parts.at(largest) >= clear_margin * parts.at(other))
  })
}
