// The page's state, and the only ways to change it.
import ./assembly { Part }
import ./session { Session }

pub var current = Session(new_seed())
pub live hand = @current.hand
pub live deck = @hand.cards_in(none)

fn new_seed() -> Int { Random.below(1_000_000_000) }

pub fn file(index: Int, pile: Part?, before: Int? = none) {
  @current.hand.file(index, pile, before: before)
}

// The card goes on top of its pile, where it can be seen without scrolling.
pub fn file_top_card(part: Part) {
  if @deck.first() is some(index) { file(index, part, before: @hand.cards_in(part).first()) }
}

pub fn put_back(index: Int) { file(index, none, before: @deck.first()) }

pub fn mark() { _ = @current.hand.mark() }

pub fn deal_next() { @current.deal_next(new_seed()) }
