// A run of hands, each dealt in the light of the one before.
import json { Json }
import ./dealer
import ./diagnosis
import ./hand { Hand }
import ./mistakes { Mistake }

pub data Outcome { right: Size, named: List<Mistake> }

pub type Session {
  pub hand: Hand,
  // The ranking that this hand was dealt for, with the likeliest mistake first.
  ranking: List<Mistake>,
  earlier: List<Outcome> = [],
}

pub Session is Json

pub fn Session.new(seed: Int) -> Session {
  Session { hand: Hand(dealer.deal(seed, Mistake.all)), ranking: Mistake.all }
}

pub fn Session.hand_number(self) -> Int { @earlier.size + 1 }

// There's one for each hand that has been marked.
pub fn Session.outcomes(self) -> List<Outcome> {
  var outcomes = @earlier
  if @hand.is_marked { outcomes.push(outcome_of(@hand)) }
  outcomes
}

// Does nothing unless this hand has been marked.
pub fn Session.deal_next(edit self, seed: Int) {
  claim if not old @hand.is_marked { identical(self, old self) }
  claim not @hand.is_marked

  // No hand's marks are lost, changed or counted twice.
  claim @outcomes() == (old self).outcomes()

  // The ranking follows on from the earlier one, and the new cards separate its top three.
  claim if old @hand.is_marked {
    @ranking == diagnosis.rank(old @hand.placements, old @ranking)
      and separates(@hand, @ranking[..3])
  }

  // The verdict promises "cards where this rule leads you astray".
  claim if old @hand.is_marked and diagnosis.diagnose(old @hand.placements) is [named] {
    any placement in @hand.placements { named.pick(placement.card) != placement.card.answer() }
  }

  if not @hand.is_marked { return }
  recent = @hand.placements.map(placement => placement.card.title)
  @earlier = @outcomes()
  @ranking = diagnosis.rank(@hand.placements, @ranking)
  @hand = Hand(dealer.deal(seed, @ranking, recent: recent))
}

fn outcome_of(hand: Hand) -> Outcome {
  Outcome {
    right: diagnosis.count_right(hand.placements),
    named: diagnosis.diagnose(hand.placements),
  }
}

// Any two of these mistakes and the correct rule disagree on at least two cards.
spec fn separates(hand: Hand, suspects: [Mistake]) -> Bool {
  cards = hand.placements.map(placement => placement.card)
  every one in suspects {
    cards.count(card => one.pick(card) != card.answer()) >= 2 and every other in suspects {
      one == other or cards.count(card => one.pick(card) != other.pick(card)) >= 2
    }
  }
}
