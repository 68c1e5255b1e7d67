// A hand of cards, and where the student has filed each. Its cards never change, and once it's
// marked nothing else does either.
import json { Json }
import ./assembly { Part }
import ./card { Card }

// A card with no pile is still in the deck.
pub data Placement { card: Card, pile: Part? = none }

pub fn Placement.is_right(self) -> Bool { @pile == @card.answer() }

// A card is known by its index in `placements`. `order` only says which are drawn first.
pub type Hand {
  pub readonly placements: List<Placement>,
  pub readonly is_marked: Bool = false,
  order: List<Int> = [],
}
  claim if @is_marked {
    every placement in @placements { placement.pile is not none }
  }

pub Hand is Json

pub fn Hand.new(cards: [Card]) -> Hand {
  claim not result.is_marked and result.placements.size == cards.size
  claim every at in 0..cards.size {
    identical(result.placements[at].card, cards[at]) and result.placements[at].pile is none
  }

  Hand {
    placements: cards.map(card => Placement { card }),
    order: List.filled_by(cards.size, at => at),
  }
}

pub fn Hand.is_sorted(self) -> Bool { @placements.all(placement => placement.pile is not none) }

// The cards in a pile, or in the deck, from the top down.
pub fn Hand.cards_in(self, pile: Part?) -> List<Int> {
  indexes: List<Int> = List.filled_by(@placements.size, at => at)
  indexes.filter(at => @placements[at].pile == pile).sorted_by(at => @order.find(at) else 0)
}

// Files a card above the card `before`, or else at the bottom of its pile.
pub fn Hand.file(edit self, index: Int, pile: Part?, before: Int? = none) {
  require 0 <= index < @placements.size
  claim if old @is_marked { identical(self, old self) } else { @placements[index].pile == pile }
  claim @is_marked == old @is_marked and @placements.size == old @placements.size
  claim every at in 0..@placements.size {
    identical(@placements[at].card, (old @placements)[at].card)
      and (at == index or @placements[at].pile == (old @placements)[at].pile)
  }

  if @is_marked { return }
  @placements[index].pile = pile
  @order.retain(other => other != index)
  @order.insert(@order.find_where(other => other == before) else @order.size, index)
}

// Returns false if a card is still in the deck, or if the hand has been marked already.
pub fn Hand.mark(edit self) -> Bool {
  claim result
    == (not old @is_marked and every placement in @placements { placement.pile is not none })
  claim @is_marked == (result or old @is_marked)
  claim identical(@placements, old @placements)

  if @is_marked or not @is_sorted() { return false }
  @is_marked = true
  true
}
