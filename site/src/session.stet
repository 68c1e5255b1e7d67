// A run of hands, each dealt in the light of the one before, and the moves that change it.
import json { Json }
import random
import ./assembly { Part }
import ./card { Card }
import ./dealer
import ./diagnosis
import ./hand { Hand }
import ./mistakes { Mistake }
import ./old_saves { SessionV1 }
import ./standing { Standing, Status }

pub data Outcome { right: Size, named: List<Mistake>, is_hint: Bool = false }

// All that a student can do to a session.
pub type Move = file(index: Int, pile: Part?, before: Int?) | mark | deal_next(seed: Int)

pub type Session {
  pub readonly hand: Hand,
  // The ranking that this hand was dealt for, with the likeliest mistake first.
  ranking: List<Mistake>,
  earlier: List<Outcome> = [],
  // Where the student stood when this hand was dealt.
  pub readonly before: Standing = Standing(),
  // This is false for a hand that was dealt before there was a finish.
  pub readonly hand_counts: Bool = true,
}
  claim every method { keeps_marks(old self, self) }

// A page from before there was a finish would drop it in saving. The version makes such a page,
// which may still be open in a tab, leave the session alone.
pub Session is Json {
  is_saved = true
  version = 2
  fn upgrade(take old: SessionV1) -> Session {
    before = old.standing()
    Session {
      hand: old.hand,
      ranking: old.ranking,
      earlier: old.earlier,
      before,
      hand_counts: false,
    }
  }
}

pub fn Session.new(seed: Int) -> Session {
  claim tests_every_mistake(result.hand) and is_new_deal(result)
  claim result.before == Standing()

  Session { hand: deal_hand(seed, Mistake.all, [], []), ranking: Mistake.all }
}

pub fn Session.hand_number(self) -> Int { @earlier.size + 1 }

// There's one for each hand that has been marked.
pub fn Session.outcomes(self) -> List<Outcome> {
  // The claims that no result is lost are stated by this function, so it mustn't lose one itself.
  claim result.size == @earlier.size + (if @hand.is_marked { 1 } else { 0 })
  claim every at in 0..@earlier.size { result[at] == @earlier[at] }
  claim if @hand.is_marked { result[@earlier.size] == outcome_of(@hand) }

  var outcomes = @earlier
  if @hand.is_marked { outcomes.push(outcome_of(@hand)) }
  outcomes
}

// A marked hand's effect is worked out, and not saved until the next is dealt, so it can't be added
// twice.
pub fn Session.standing(self) -> Standing {
  claim if not @hand.is_marked { identical(result, @before) }
  claim if @hand.is_marked and @hand_counts {
    totals = @outcomes()
    identical(result, @before.after(@hand.placements, totals.size, totals.sum(it => it.right)))
  }

  // A hand from before there was a finish opens what it names, and does nothing else.
  claim if @hand.is_marked and not @hand_counts {
    not result.has_passed and result.finish == @before.finish and every mistake: Mistake {
      is_named = diagnosis.diagnose(@hand.placements).has(mistake)
      result.status(mistake)
        == (if is_named { some(Status.open(0)) } else { @before.status(mistake) })
    }
  }

  claim if @before.finish is not none { result.finish == @before.finish }

  // The totals take in every hand, old or new.
  claim if @before.finish is none and result.finish is some(finish) {
    finish.hands == @outcomes().size and finish.right == @outcomes().sum(outcome => outcome.right)
  }

  if not @hand.is_marked { return @before }
  if not @hand_counts { return @before.opening(diagnosis.diagnose(@hand.placements)) }
  @before.after(@hand.placements, @hand_number(), @outcomes().sum(outcome => outcome.right))
}

// A tab that was asleep may have `seen` a hand that another tab has since changed. A press there
// mustn't file or mark cards that the student hasn't seen, so it does nothing and returns false.
pub fn Session.apply(edit self, move: Move, seen: Session) -> Bool {
  claim result == (old self == seen)
  claim result or identical(self, old self)
  claim if result and not old @hand.is_marked {
    match move {
      :file(index, pile, _) => @hand.placements[index].pile == pile and not @hand.is_marked
      :mark => @hand.is_marked == @hand.is_sorted() and @hand.placements == seen.hand.placements
      :deal_next(_) => identical(self, old self)
    }
  }

  claim if result and old @hand.is_marked {
    if move is :deal_next(_) { not @hand.is_marked } else { identical(self, old self) }
  }

  if self != seen { return false }
  match move {
    :file(index, pile, before) => @hand.file(index, pile, before: before)
    :mark => _ = @hand.mark()
    :deal_next(seed) => @deal_next(seed)
  }

  true
}

// Does nothing unless this hand has been marked.
fn Session.deal_next(edit self, seed: Int) {
  claim if not old @hand.is_marked { identical(self, old self) }
  claim not @hand.is_marked

  // No hand's marks are lost, changed or counted twice.
  claim @outcomes() == (old self).outcomes()

  // The ranking follows on from the earlier one, and the new cards separate its top three.
  claim if old @hand.is_marked {
    @ranking == diagnosis.rank(old @hand.placements, old @ranking)
      and separates(@hand, @ranking[..3])
  }

  // The verdict promises "cards where this rule leads you astray".
  claim if old @hand.is_marked and diagnosis.diagnose(old @hand.placements) is [named] {
    tests_twice(@hand, named)
  }

  // A perfect sort is told that no rule of thumb caught it, so each must have had its chance.
  claim if old @hand.is_marked { tests_every_mistake(@hand) }

  claim identical(@standing(), (old self).standing())
  claim if old @hand.is_marked { is_new_deal(self) }

  if not @hand.is_marked { return }
  recent = @hand.placements.map(placement => placement.card.title)
  @before = @standing()
  @earlier = @outcomes()
  @ranking = diagnosis.rank(@hand.placements, @ranking)
  @hand = deal_hand(seed, @ranking, recent, @before.open_mistakes())
  @hand_counts = true
}

fn deal_hand(seed: Int, ranking: [Mistake], recent: [Text], open: [Mistake]) -> Hand {
  require ranking.size >= 3
  claim not result.is_marked and separates(result, ranking[..3])
  claim tests_twice(result, ranking[0]) and tests_every_mistake(result)
  claim result.placements.size == 9 and dealer.has_two_pairs(cards_of(result))
  claim every mistake in open { tests_twice(result, mistake) }

  // Nothing reorders the cards once they're shuffled, so a card's place can't give its answer away.
  claim any random.Rng.shuffle<Card>(_, shuffled) returned _ { cards_of(result) == shuffled }

  Hand(dealer.deal(seed, ranking, recent: recent, open: open))
}

fn outcome_of(hand: Hand) -> Outcome {
  claim result.right == diagnosis.count_right(hand.placements)
  claim result.named == diagnosis.diagnose(hand.placements)
  claim every mistake in result.named {
    diagnosis.count_explained(mistake, hand.placements) > result.right
  }

  Outcome {
    right: diagnosis.count_right(hand.placements),
    named: diagnosis.diagnose(hand.placements),
    is_hint: diagnosis.is_hint(hand.placements),
  }
}

// A hand keeps its cards until it's marked, and then can only give way to the next hand. Its result
// stays on the record, and it counts once toward the student's standing.
spec fn keeps_marks(was: Session, now: Session) -> Bool {
  if was.hand.is_marked {
    now.outcomes() == was.outcomes()
      and identical(now.standing(), was.standing())
      and (identical(now, was) or not now.hand.is_marked)
  } else {
    now.earlier == was.earlier
      and cards_of(now.hand) == cards_of(was.hand)
      and identical(now.before, was.before)
      and now.hand_counts == was.hand_counts
  }
}

// What's true of every new hand when it's dealt. By `keeps_marks`, it's still true once it's
// marked.
pub spec fn is_new_deal(session: Session) -> Bool {
  session.hand_counts
    and session.hand.placements.size == 9
    and tests_every_mistake(session.hand)
    and dealer.has_two_pairs(cards_of(session.hand))
    and every mistake: Mistake {
      if session.before.is_open(mistake) { tests_twice(session.hand, mistake) }
    }
}

pub spec fn cards_of(hand: Hand) -> [Card] { hand.placements.map(placement => placement.card) }

spec fn tests_twice(hand: Hand, mistake: Mistake) -> Bool {
  cards_of(hand).count(card => mistake.pick(card) != card.answer()) >= 2
}

spec fn tests_every_mistake(hand: Hand) -> Bool {
  every mistake: Mistake {
    cards_of(hand).count(card => mistake.pick(card) != card.answer()) >= 1
  }
}

// Any two of these mistakes and the correct rule disagree on at least two cards.
spec fn separates(hand: Hand, suspects: [Mistake]) -> Bool {
  cards = cards_of(hand)
  every one in suspects {
    cards.count(card => one.pick(card) != card.answer()) >= 2 and every other in suspects {
      one == other or cards.count(card => one.pick(card) != other.pick(card)) >= 2
    }
  }
}
