// A run of hands, each dealt in the light of the one before.
import json { Json }
import random
import ./assembly { Part }
import ./card { Card }
import ./dealer
import ./diagnosis
import ./hand { Hand }
import ./mistakes { Mistake }
import ./old_saves { SessionV1 }
import ./standing { Standing, Status }
import ./twins

pub data Outcome { right: Size, named: List<Mistake>, is_hint: Bool = false }

// All that a student can do to a session.
pub type Move = file(index: Int, pile: Part?, before: Int?) | mark | deal_next(seed: Int)

pub type Session {
  pub readonly hand: Hand,
  // The ranking that this hand was dealt for, with the likeliest mistake first.
  ranking: List<Mistake>,
  earlier: List<Outcome> = [],
  // Where the student stood when this hand was dealt.
  before: Standing = Standing(),
  // This is false for a hand that was dealt before there was a finish.
  pub readonly hand_counts: Bool = true,
}
  claim every method { keeps_marks(old self, self) }

// A page from before there was a finish would drop it in saving. The version makes such a page,
// which may still be open in a tab, leave the session alone.
pub Session is Json {
  is_saved = true
  version = 2
  fn upgrade(take old: SessionV1) -> Session {
    before = old.standing()
    Session {
      hand: old.hand,
      ranking: old.ranking,
      earlier: old.earlier,
      before,
      hand_counts: false,
    }
  }
}

pub fn Session.new(seed: Int) -> Session {
  claim tests_every_mistake(result.hand) and is_new_deal(result)
  claim result.before == Standing()

  Session { hand: deal_hand(seed, Mistake.all, [], []), ranking: Mistake.all }
}

pub fn Session.hand_number(self) -> Int { @earlier.size + 1 }

// There's one for each hand that has been marked.
pub fn Session.outcomes(self) -> List<Outcome> {
  // The claims that no result is lost are stated by this function, so it mustn't lose one itself.
  claim result.size == @earlier.size + (if @hand.is_marked { 1 } else { 0 })
  claim every at in 0..@earlier.size { result[at] == @earlier[at] }
  claim if @hand.is_marked { result[@earlier.size] == outcome_of(@hand) }

  var outcomes = @earlier
  if @hand.is_marked { outcomes.push(outcome_of(@hand)) }
  outcomes
}

// A marked hand's effect is worked out, and not saved until the next is dealt, so it can't be added
// twice.
pub fn Session.standing(self) -> Standing {
  claim if not @hand.is_marked { identical(result, @before) }
  claim if @hand.is_marked and @hand_counts {
    totals = @outcomes()
    identical(result, @before.after(@hand.placements, totals.size, totals.sum(it => it.right)))
  }

  // A hand from before there was a finish opens what it names, and does nothing else.
  claim if @hand.is_marked and not @hand_counts {
    not result.has_passed and result.finish == @before.finish and every mistake: Mistake {
      is_named = diagnosis.diagnose(@hand.placements).has(mistake)
      result.status(mistake)
        == (if is_named { some(Status.open(0)) } else { @before.status(mistake) })
    }
  }

  claim if @before.finish is not none { result.finish == @before.finish }

  // The totals take in every hand, old or new.
  claim if @before.finish is none and result.finish is some(finish) {
    finish.hands == @outcomes().size and finish.right == @outcomes().sum(outcome => outcome.right)
  }

  if not @hand.is_marked { return @before }
  if not @hand_counts { return @before.opening(diagnosis.diagnose(@hand.placements)) }
  @before.after(@hand.placements, @hand_number(), @outcomes().sum(outcome => outcome.right))
}

// A tab that was asleep may have `seen` a hand that another tab has since changed. A press there
// mustn't file or mark cards that the student hasn't seen, so it does nothing and returns false.
pub fn Session.apply(edit self, move: Move, seen: Session) -> Bool {
  claim result == (old self == seen)
  claim result or identical(self, old self)
  claim if result and not old @hand.is_marked {
    match move {
      :file(index, pile, _) => @hand.placements[index].pile == pile and not @hand.is_marked
      :mark => @hand.is_marked == @hand.is_sorted() and @hand.placements == seen.hand.placements
      :deal_next(_) => identical(self, old self)
    }
  }

  claim if result and old @hand.is_marked {
    if move is :deal_next(_) { not @hand.is_marked } else { identical(self, old self) }
  }

  if self != seen { return false }
  match move {
    :file(index, pile, before) => @hand.file(index, pile, before: before)
    :mark => _ = @hand.mark()
    :deal_next(seed) => @deal_next(seed)
  }

  true
}

// Does nothing unless this hand has been marked.
fn Session.deal_next(edit self, seed: Int) {
  claim if not old @hand.is_marked { identical(self, old self) }
  claim not @hand.is_marked

  // No hand's marks are lost, changed or counted twice.
  claim @outcomes() == (old self).outcomes()

  // The ranking follows on from the earlier one, and the new cards separate its top three.
  claim if old @hand.is_marked {
    @ranking == diagnosis.rank(old @hand.placements, old @ranking)
      and separates(@hand, @ranking[..3])
  }

  // The verdict promises "cards where this rule leads you astray".
  claim if old @hand.is_marked and diagnosis.diagnose(old @hand.placements) is [named] {
    tests_twice(@hand, named)
  }

  // A perfect sort is told that no rule of thumb caught it, so each must have had its chance.
  claim if old @hand.is_marked { tests_every_mistake(@hand) }

  claim identical(@standing(), (old self).standing())
  claim if old @hand.is_marked { is_new_deal(self) }

  if not @hand.is_marked { return }
  recent = @hand.placements.map(placement => placement.card.title)
  @before = @standing()
  @earlier = @outcomes()
  @ranking = diagnosis.rank(@hand.placements, @ranking)
  @hand = deal_hand(seed, @ranking, recent, @before.open_mistakes())
  @hand_counts = true
}

fn deal_hand(seed: Int, ranking: [Mistake], recent: [Text], open: [Mistake]) -> Hand {
  require ranking.size >= 3
  claim not result.is_marked and separates(result, ranking[..3])
  claim tests_twice(result, ranking[0]) and tests_every_mistake(result)
  claim result.placements.size == 9 and dealer.has_two_pairs(cards_of(result))
  claim every mistake in open { tests_twice(result, mistake) }

  // Nothing reorders the cards once they're shuffled, so a card's place can't give its answer away.
  claim any random.Rng.shuffle<Card>(_, shuffled) returned _ { cards_of(result) == shuffled }

  Hand(dealer.deal(seed, ranking, recent: recent, open: open))
}

fn outcome_of(hand: Hand) -> Outcome {
  claim result.right == diagnosis.count_right(hand.placements)
  claim result.named == diagnosis.diagnose(hand.placements)
  claim every mistake in result.named {
    diagnosis.count_explained(mistake, hand.placements) > result.right
  }

  Outcome {
    right: diagnosis.count_right(hand.placements),
    named: diagnosis.diagnose(hand.placements),
    is_hint: diagnosis.is_hint(hand.placements),
  }
}

// Nobody finishes on a hand that they sorted by one mistaken rule.
pub proof fn a_mistaken_rule_never_finishes(session: Session, mistake: Mistake) {
  require is_new_deal(session) and session.before.finish is none
  require every it in session.hand.placements { it.pile == mistake.pick(it.card) }
  claim session.standing().finish is none

  // The rule explains all nine and gets one wrong, so it's named, and so it's open.
  placements = session.hand.placements
  prove diagnosis.count_explained(mistake, placements) == 9
  prove any it in placements { not it.is_right() }
  prove diagnosis.diagnose(placements).has(mistake)
}

// Nobody finishes on a hand in which they filed twins alike, or on the hand after it.
pub proof fn filing_twins_alike_never_finishes(session: Session) {
  require is_new_deal(session) and session.before.finish is none and session.hand.is_marked
  require every one in session.hand.placements {
    every other in session.hand.placements {
      if one.card.title == other.card.title { one.pile == other.pile }
    }
  }

  claim session.standing().finish is none and not session.standing().has_passed

  // Each pair has a wrong card in it, which leaves 7 right at most.
  (placements, cards) = (session.hand.placements, cards_of(session.hand))
  prove every pair: twins.Pair {
    if twins.is_pair(pair, cards) {
      not placements[pair.one].is_right() or not placements[pair.other].is_right()
    }
  }

  prove any one in 0..9 {
    any other in 0..9 {
      one != other and not placements[one].is_right() and not placements[other].is_right()
    }
  }

  prove every one in 0..9 {
    every other in 0..9 {
      if one != other and not placements[one].is_right() and not placements[other].is_right() {
        diagnosis.count_right(placements) <= 7
      }
    }
  }
}

// However a student stands, two perfect new hands in a row are enough.
pub proof fn two_perfect_hands_finish(first: Session, second: Session) {
  require is_new_deal(first) and is_new_deal(second) and identical(second.before, first.standing())
  require first.hand.is_marked and every it in first.hand.placements { it.is_right() }
  require second.hand.is_marked and every it in second.hand.placements { it.is_right() }
  claim second.standing().finish is not none

  // Each hand adds at least 2 to the count of every open mistake.
  prove every mistake: Mistake {
    if first.standing().status(mistake) is some(:open(count)) { count >= 2 }
  } by {
    perfect_hand_adds_two(first, mistake)
  }

  // So the second takes each of them to 4.
  prove every mistake: Mistake { not second.standing().is_open(mistake) } by {
    perfect_hand_adds_two(second, mistake)
  }

  prove diagnosis.count_right(first.hand.placements) == 9
    and diagnosis.count_right(second.hand.placements) == 9
}

proof fn perfect_hand_adds_two(session: Session, mistake: Mistake) {
  require is_new_deal(session) and session.hand.is_marked
  require every it in session.hand.placements { it.is_right() }
  claim if session.standing().status(mistake) is some(:open(now)) {
    session.before.status(mistake) is some(:open(was)) and now >= was + 2
  }

  placements = session.hand.placements
  prove diagnosis.diagnose(placements).is_empty()
  prove placements.count(
    it => mistake.pick(it.card) != it.card.answer() and it.pile == it.card.answer()
  ) == cards_of(session.hand).count(card => mistake.pick(card) != card.answer())
}

// A hand keeps its cards until it's marked, and then can only give way to the next hand. Its result
// stays on the record, and it counts once toward the student's standing.
spec fn keeps_marks(was: Session, now: Session) -> Bool {
  if was.hand.is_marked {
    now.outcomes() == was.outcomes()
      and identical(now.standing(), was.standing())
      and (identical(now, was) or not now.hand.is_marked)
  } else {
    now.earlier == was.earlier
      and cards_of(now.hand) == cards_of(was.hand)
      and identical(now.before, was.before)
      and now.hand_counts == was.hand_counts
  }
}

// What's true of every new hand when it's dealt. By `keeps_marks`, it's still true once it's
// marked.
spec fn is_new_deal(session: Session) -> Bool {
  session.hand_counts
    and session.hand.placements.size == 9
    and tests_every_mistake(session.hand)
    and dealer.has_two_pairs(cards_of(session.hand))
    and every mistake: Mistake {
      if session.before.is_open(mistake) { tests_twice(session.hand, mistake) }
    }
}

spec fn cards_of(hand: Hand) -> [Card] { hand.placements.map(placement => placement.card) }

spec fn tests_twice(hand: Hand, mistake: Mistake) -> Bool {
  cards_of(hand).count(card => mistake.pick(card) != card.answer()) >= 2
}

spec fn tests_every_mistake(hand: Hand) -> Bool {
  every mistake: Mistake {
    cards_of(hand).count(card => mistake.pick(card) != card.answer()) >= 1
  }
}

// Any two of these mistakes and the correct rule disagree on at least two cards.
spec fn separates(hand: Hand, suspects: [Mistake]) -> Bool {
  cards = cards_of(hand)
  every one in suspects {
    cards.count(card => one.pick(card) != card.answer()) >= 2 and every other in suspects {
      one == other or cards.count(card => one.pick(card) != other.pick(card)) >= 2
    }
  }
}
