// Who can finish, and who can't. These are proofs about whole sessions, and none of them runs.
import ./diagnosis
import ./mistakes { Mistake }
import ./session { Session, cards_of, is_new_deal }
import ./twins

// Nobody finishes on a hand that they sorted by one mistaken rule.
pub proof fn a_mistaken_rule_never_finishes(session: Session, mistake: Mistake) {
  require is_new_deal(session) and session.before.finish is none
  require every it in session.hand.placements { it.pile == mistake.pick(it.card) }
  claim session.standing().finish is none

  // The rule explains all nine and gets one wrong, so it's named, and so it's open.
  placements = session.hand.placements
  prove diagnosis.count_explained(mistake, placements) == 9
  prove any it in placements { not it.is_right() }
  prove diagnosis.diagnose(placements).has(mistake)
}

// Nobody finishes on a hand in which they filed twins alike, or on the hand after it.
pub proof fn filing_twins_alike_never_finishes(session: Session) {
  require is_new_deal(session) and session.before.finish is none and session.hand.is_marked
  require every one in session.hand.placements {
    every other in session.hand.placements {
      if one.card.title == other.card.title { one.pile == other.pile }
    }
  }

  claim session.standing().finish is none and not session.standing().has_passed

  // Each pair has a wrong card in it, which leaves 7 right at most.
  (placements, cards) = (session.hand.placements, cards_of(session.hand))
  prove every pair: twins.Pair {
    if twins.is_pair(pair, cards) {
      not placements[pair.one].is_right() or not placements[pair.other].is_right()
    }
  }

  prove any one in 0..9 {
    any other in 0..9 {
      one != other and not placements[one].is_right() and not placements[other].is_right()
    }
  }

  prove every one in 0..9 {
    every other in 0..9 {
      if one != other and not placements[one].is_right() and not placements[other].is_right() {
        diagnosis.count_right(placements) <= 7
      }
    }
  }
}

// However a student stands, two perfect new hands in a row are enough.
pub proof fn two_perfect_hands_finish(first: Session, second: Session) {
  require is_new_deal(first) and is_new_deal(second) and identical(second.before, first.standing())
  require first.hand.is_marked and every it in first.hand.placements { it.is_right() }
  require second.hand.is_marked and every it in second.hand.placements { it.is_right() }
  claim second.standing().finish is not none

  // Each hand adds at least 2 to the count of every open mistake.
  prove every mistake: Mistake {
    if first.standing().status(mistake) is some(:open(count)) { count >= 2 }
  } by {
    perfect_hand_adds_two(first, mistake)
  }

  // So the second takes each of them to 4.
  prove every mistake: Mistake { not second.standing().is_open(mistake) } by {
    perfect_hand_adds_two(second, mistake)
  }

  prove diagnosis.count_right(first.hand.placements) == 9
    and diagnosis.count_right(second.hand.placements) == 9
}

proof fn perfect_hand_adds_two(session: Session, mistake: Mistake) {
  require is_new_deal(session) and session.hand.is_marked
  require every it in session.hand.placements { it.is_right() }
  claim if session.standing().status(mistake) is some(:open(now)) {
    session.before.status(mistake) is some(:open(was)) and now >= was + 2
  }

  placements = session.hand.placements
  prove diagnosis.diagnose(placements).is_empty()
  prove placements.count(
    it => mistake.pick(it.card) != it.card.answer() and it.pile == it.card.answer()
  ) == cards_of(session.hand).count(card => mistake.pick(card) != card.answer())
}
