// The page's state, and the only ways to change it.
import ./assembly { Part }
import ./dealer
import ./hand { Hand }
import ./mistakes { Mistake }

pub var hand = Hand(dealer.deal(new_seed(), Mistake.all))
pub live deck = @hand.cards_in(none)

fn new_seed() -> Int { Random.below(1_000_000_000) }

pub fn file(index: Int, part: Part, before: Int? = none) { @hand.file(index, part, before: before) }

// The card goes on top of its pile, where it can be seen without scrolling.
pub fn file_top_card(part: Part) {
  if @deck.first() is some(index) { file(index, part, before: @hand.cards_in(part).first()) }
}

pub fn put_back(index: Int) { @hand.file(index, none, before: @deck.first()) }

pub fn mark() { _ = @hand.mark() }
