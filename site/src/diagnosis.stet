// Compares a whole sort with the correct rule and with each mistaken one.
import ./hand { Placement }
import ./mistakes { Mistake }

pub fn explains(mistake: Mistake, placement: Placement) -> Bool {
  placement.pile == mistake.pick(placement.card)
}

pub fn count_explained(mistake: Mistake, placements: [Placement]) -> Size {
  claim result == placements.count(placement => placement.pile == mistake.pick(placement.card))

  placements.count(placement => explains(mistake, placement))
}

pub fn count_right(placements: [Placement]) -> Size {
  claim result == placements.count(placement => placement.pile == placement.card.answer())

  placements.count(placement => placement.is_right())
}

// The misconceptions to name. There are several only if they fit the sort equally well.
pub fn diagnose(placements: [Placement]) -> List<Mistake> {
  claim every mistake in result {
    count_explained(mistake, placements) > count_right(placements)
  }

  claim every mistake: Mistake { result.has(mistake) == is_named(mistake, placements) }

  // The whole rule for a hand of nine, written out so that a slip in `is_named` can't change it.
  claim if placements.size == 9 {
    every mistake: Mistake {
      explained = count_explained(mistake, placements)
      is_best = every other: Mistake { count_explained(other, placements) <= explained }
      result.has(mistake) == (explained >= 7 and explained > count_right(placements) and is_best)
    }
  }

  // Nobody who got every card right is told that they have a misconception.
  claim if every placement in placements { placement.is_right() } { result.is_empty() }

  Mistake.all.filter(mistake => is_named(mistake, placements))
}

// Whether what's named leads the correct rule by a single card, which one slip could account for.
pub fn is_hint(placements: [Placement]) -> Bool {
  right = count_right(placements)
  diagnose(placements).any(mistake => count_explained(mistake, placements) == right + 1)
}

// One of seven rules usually beats the correct one on pure guesses, so that alone isn't enough. The
// rule also has to be the best fit, and to explain at least three quarters of the sort.
fn is_named(mistake: Mistake, placements: [Placement]) -> Bool {
  explained = count_explained(mistake, placements)
  explained > count_right(placements)
    and explained * 4 >= placements.size * 3
    and Mistake.all.all(other => count_explained(other, placements) <= explained)
}

// Every mistake, with the likeliest first. This sort decides, so a student who has just learned
// something isn't held to their old habits. The earlier ranking breaks ties.
pub fn rank(placements: [Placement], earlier: [Mistake]) -> List<Mistake> {
  claim is_permutation(result, Mistake.all)
  claim every at in 1..result.size {
    count_explained(result[at - 1], placements) >= count_explained(result[at], placements)
  }

  // A mistake overtakes one that was ranked above it only by explaining more of this sort.
  claim every later in 0..result.size {
    every at in 0..later {
      (one, other) = (result[at], result[later])
      if earlier.find(one) is some(was) and earlier[..was].has(other) {
        count_explained(one, placements) > count_explained(other, placements)
      }
    }
  }

  claim if diagnose(placements) is [named] { result[0] == named }

  ranking = Mistake.all.sorted_by(
    mistake => (-count_explained(mistake, placements), earlier.find(mistake) else 0)
  )

  // The first fits as well as any other, so it's named if any is.
  prove every mistake in ranking {
    count_explained(mistake, placements) <= count_explained(ranking[0], placements)
  }

  prove every mistake: Mistake { ranking.has(mistake) }
  prove every mistake: Mistake {
    count_explained(mistake, placements) <= count_explained(ranking[0], placements)
  }

  prove every mistake: Mistake {
    if is_named(mistake, placements) { is_named(ranking[0], placements) }
  }

  prove if diagnose(placements) is [named] { diagnose(placements).has(named) }
  prove if diagnose(placements) is [_] { diagnose(placements).has(ranking[0]) }
  ranking
}
