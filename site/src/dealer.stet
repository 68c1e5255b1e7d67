// Deals hands that tell the likeliest mistakes apart. chooser.stet proposes a hand, and a check
// here decides whether it will do.
import random
import ./assembly { Assembly, Part }
import ./card { Card, Kind }
import ./chooser
import ./heat
import ./mistakes { Mistake }
import ./twins

pub const hand_size = 9
pub const least_pile = 2
const suspect_count = 3
const max_tries = 2000

// `ranking` has the likeliest mistake first. The scenes in `recent` are avoided where possible.
// Each mistake in `open` is tested by at least two cards.
pub fn deal(
  seed: Int,
  ranking: [Mistake],
  recent: [Text] = [],
  open: [Mistake] = [],
) -> List<Card> {
  spec likeliest = ranking[..min(3, ranking.size)]
  claim result.size == 9
  claim every mistake in likeliest {
    result.count(card => mistake.pick(card) != card.answer()) >= 2
  }

  claim every one in likeliest {
    every other in likeliest {
      one == other or result.count(card => one.pick(card) != other.pick(card)) >= 2
    }
  }

  // Nobody can get every card right by following a mistaken rule, however unlikely it seemed.
  claim every mistake: Mistake {
    result.count(card => mistake.pick(card) != card.answer()) >= 1
  }

  claim every mistake in open {
    result.count(card => mistake.pick(card) != card.answer()) >= 2
  }

  // Someone who treats pipes as flat never has a tie to break, and gets a card wrong.
  claim every card in result {
    any part: Part { wins_if_flat(part, card) }
  }

  claim any card in result {
    any part: Part { part != card.answer() and wins_if_flat(part, card) }
  }

  claim has_two_pairs(result)
  claim any random.Rng.shuffle<Card>(_, shuffled) returned _ { result == shuffled }

  suspects = ranking[..min(suspect_count, ranking.size)]
  var rng = random.new(seed)
  for _ in 0..max_tries {
    cards = chooser.propose(edit rng, suspects, open, recent)
    if not will_do(cards, suspects, open) { continue }

    // The card that's wrong if it's taken as flat is one that tests the mistake about pipes.
    prove any card in cards {
      Mistake.flat_pipe.is_tested_by(card) and wins_if_flat(Mistake.flat_pipe.pick(card), card)
    }

    return cards
  }

  panic("no hand tells these mistakes apart")
}

fn will_do(cards: [Card], suspects: [Mistake], open: [Mistake]) -> Bool {
  cards.size == hand_size
    and not cards.any(ties_if_flat)
    and separates(cards, suspects)
    and tests_every_mistake(cards)
    and open.all(mistake => mistake.times_tested_by(cards) >= 2)
    and is_varied(cards)
    and finds_two_pairs(cards)
}

// A student who treats pipes as flat could break the tie either way, and be right by luck.
fn ties_if_flat(card: Card) -> Bool {
  claim result == not wins_if_flat(Mistake.flat_pipe.pick(card), card)

  heat.resistances_if_flat(card.assembly).leaders().size > 1
}

// This is the check for what `has_two_pairs` states.
fn finds_two_pairs(cards: [Card]) -> Bool {
  claim if result { has_two_pairs(cards) }

  [first, second] = twins.pairs_in(cards) else return false
  first.difference.way() != second.difference.way()
    and cards[first.one].title != cards[second.one].title
    and Set.of(cards.map(card => card.title)).size == hand_size - 2
}

fn tests_every_mistake(cards: [Card]) -> Bool {
  claim result == every mistake: Mistake {
    cards.count(card => mistake.pick(card) != card.answer()) >= 1
  }

  prove every mistake: Mistake { Mistake.all.has(mistake) }
  Mistake.all.all(mistake => mistake.times_tested_by(cards) >= 1)
}

// It takes two cards to separate two rules, so that one slip can't pass for the other rule. The
// cards that separate a mistake from the correct rule are those that test it.
fn separates(cards: [Card], suspects: [Mistake]) -> Bool {
  suspects.all(one => {
    one.times_tested_by(cards) >= 2
      and suspects.all(
        other => one == other or cards.count(card => one.pick(card) != other.pick(card)) >= 2
      )
  })
}

fn is_varied(cards: [Card]) -> Bool {
  Kind.all.all(kind => cards.any(card => card.kind == kind))
    and Part.all.all(part => cards.count(card => card.answer() == part) >= least_pile)
}

// A lead of less than a billionth could be only rounding, and a tie when it's worked by hand.
spec fn wins_if_flat(part: Part, card: Card) -> Bool {
  flat = heat.resistances(Assembly { ..card.assembly, shape: :flat })
  every other: Part {
    other == part or flat.at(part) > 1.000000001 * flat.at(other)
  }
}

// Seven titles, and two pairs of twins that differ in different ways.
pub spec fn has_two_pairs(cards: [Card]) -> Bool {
  Set.of(cards.map(card => card.title)).size == 7 and any first: twins.Pair {
    any second: twins.Pair {
      twins.is_pair(first, cards)
        and twins.is_pair(second, cards)
        and cards[first.one].title != cards[second.one].title
        and first.difference.way() != second.difference.way()
    }
  }
}
