// Builds a hand a card at a time: its twins, then the cards that would reveal the most, and last
// one that's left to chance.
import random { Rng }
import ./assembly { Part }
import ./card { Card }
import ./catalog
import ./dealer
import ./mistakes { Mistake }
import ./twins { Way }

// Offering only some of the scenes keeps the most revealing few from being in every hand.
const scenes_offered = 36

// Most draws of two thicknesses give a near tie, or the same answer twice.
const twin_tries = 50

// `picks` has the pile that each mistake chooses, and then the correct one.
data Candidate { card: Card, answer: Part, picks: List<Part> }

// Two rules, by their places in `picks`, and how much it's worth to tell them apart once more.
data Pair { one: Int, other: Int, worth: F64 }

fn Candidate.separates(self, pair: Pair) -> Bool { @picks[pair.one] != @picks[pair.other] }

pub fn propose(edit rng: Rng, suspects: [Mistake], open: [Mistake], recent: [Text]) -> List<Card> {
  claim any random.Rng.shuffle<Card>(_, shuffled) returned _ { result == shuffled }

  var waiting_twins = draw_twins(edit rng, recent).map(candidate_for)
  var candidates = draw_candidates(edit rng), pairs = rule_pairs(suspects, open)
  var room = draw_pile_sizes(edit rng), chosen = List<Card>()
  loop {
    best = if waiting_twins.pop() is some(twin) {
      // Twins always fit, since each of the two pairs takes at most one place in a pile.
      twin
    } else if chosen.size == dealer.hand_size - 1 {
      // The plainest scenes would otherwise never be dealt. The candidates are in a random order.
      candidates.min_by(it => recent.has(it.card.title)) else break
    } else {
      candidates.max_by(it => worth(it, pairs, recent)) else break
    }

    for edit pair in pairs {
      if best.separates(pair) { pair.worth /= 3.0 }
    }

    room[Int(best.answer)] -= 1
    candidates.retain(it => it.card.title != best.card.title and room[Int(it.answer)] > 0)
    chosen.push(best.card)
  }

  rng.shuffle(edit chosen)
  chosen
}

// Two pairs, in different ways. They're left to chance, or a few scenes would always be the twins.
// If a scene won't make a pair then the hand goes without, and the dealer turns it down.
fn draw_twins(edit rng: Rng, recent: [Text]) -> List<Card> {
  var cards = List<Card>()
  for way in rng.sample(Way.all, 2) {
    var scenes = catalog.scenes.filter(scene => scene.twist?.way() == way)
    rng.shuffle(edit scenes)
    scene = scenes.min_by(it => recent.has(it.title)) else panic("no scene has twins of this kind")
    for _ in 0..twin_tries {
      (one, other) = scene.draw_twins(edit rng) else continue
      cards.extend([one, other])
      break
    }
  }

  cards
}

// The piles needn't come out even, so the last card can't be filed by counting the others.
fn draw_pile_sizes(edit rng: Rng) -> List<Int> {
  var sizes = List.filled(Part.all.size, dealer.least_pile)
  while sizes.sum() < dealer.hand_size { sizes[rng.below(sizes.size)] += 1 }
  sizes
}

fn draw_candidates(edit rng: Rng) -> List<Candidate> {
  var candidates = List<Candidate>()
  for scene in rng.sample(catalog.scenes, scenes_offered) {
    card = scene.draw(edit rng) else continue
    candidates.push(candidate_for(card))
  }

  candidates
}

fn candidate_for(card: Card) -> Candidate {
  picks = Mistake.all.map(mistake => mistake.pick(card)) + [card.answer()]
  Candidate { card, answer: card.answer(), picks }
}

// The unlikely mistakes keep a little weight, so that a new one can still come to light.
fn rule_pairs(suspects: [Mistake], open: [Mistake]) -> List<Pair> {
  (likely, unlikely) = (3.0, 1.0)
  weights = Mistake.all.map(it => if suspects.has(it) { likely } else { unlikely }) + [likely]
  var pairs = List<Pair>()
  for one in 0..weights.size {
    for other in 0..one {
      pairs.push(Pair { one, other, worth: weights[one] * weights[other] })
    }
  }

  // An open mistake has to be told from the correct rule, however unlikely it has become.
  for mistake in Mistake.all.filter(it => open.has(it)) {
    pairs.push(Pair { one: Mistake.all.size, other: Int(mistake), worth: 30.0 })
  }

  pairs
}

// A card is worth less if the student has just seen its scene.
fn worth(candidate: Candidate, pairs: [Pair], recent: [Text]) -> F64 {
  total = pairs.sum(pair => if candidate.separates(pair) { pair.worth } else { 0.0 })
  if recent.has(candidate.card.title) { total / 3.0 } else { total }
}
