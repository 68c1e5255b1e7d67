// The page's state, and the only ways to change it.
import json
import storage
import widgets/toasts
import ./assembly { Part }
import ./session { Move, Session }

var first_session = Session(new_seed())
live saved = storage.slot("session", @first_session)

// While this is true, `current` is only a stand-in, which mustn't be shown or saved.
// A fresh start that couldn't be saved leaves the old text there, but can still be played.
pub live is_unreadable = @saved.is_unreadable and not @saved.has_failed

pub live current = @saved.value
pub live hand = @current.hand
pub live standing = @current.standing()
pub live deck = @hand.cards_in(none)

// Two hands can have the same number, as after a fresh start, so a hand is known by its cards.
pub live hand_key = json.encode(@hand.placements.map(placement => placement.card))

fn new_seed() -> Int { Random.below(1_000_000_000) }

// Otherwise a reload would swap the card that the student is working on.
task keep_first_hand {
  if @saved.found is none and not @is_unreadable { @saved.set(@first_session) }
}

// The page falls back on its first session if what's saved is erased, so that mustn't hold cards
// that have been saved. Another tab may have marked them while this one slept.
task retire_first_hand {
  run while @saved.found is not none
  restart on @hand_key

  @first_session = Session(new_seed())
}

fn make_move(move: Move) {
  seen = copy @current
  @saved.read_again()
  if @is_unreadable { return }
  is_up_to_date = @saved.change(latest => latest.apply(move, seen))
  if not is_up_to_date {
    toasts.show("This hand was changed in another tab. Here it is now.")
  }
}

pub fn file(index: Int, pile: Part?, before: Int? = none) { make_move(:file(index, pile, before)) }

// The card goes on top of its pile, where it can be seen without scrolling.
pub fn file_top_card(part: Part) {
  if @deck.first() is some(index) { file(index, part, before: @hand.cards_in(part).first()) }
}

pub fn put_back(index: Int) { file(index, none, before: @deck.first()) }

pub fn mark() { make_move(:mark) }

pub fn deal_next() { make_move(:deal_next(new_seed())) }

pub fn start_over() { @saved.set(Session(new_seed())) }
