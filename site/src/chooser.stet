// Builds a hand a card at a time: its twins, then the cards that would reveal the most, and last
// one that's left to chance.
import random { Rng }
import ./assembly { Part }
import ./card { Card }
import ./catalog
import ./dealer
import ./mistakes { Mistake }
import ./twins { Way }

// Offering only some of the scenes keeps the most revealing few from being in every hand.
const scenes_offered = 36

// Most draws of two thicknesses give a near tie, or the same answer twice.
const twin_tries = 50

// Telling two rules apart is worth the product of their weights. The unlikely mistakes keep a
// little, so that a new one can still come to light.
const correct_weight = 3.0
const suspect_weight = 3.0
const unlikely_weight = 1.0

// An open mistake has to be tested, however unlikely it has become.
const open_mistake_worth = 30.0

// Worth is divided by these, for each card that already meets the same aim, and for a scene that
// the student has just seen.
const repeat_discount = 3.0
const recent_discount = 3.0

// A card can test a mistake, which tells it from the correct rule, or separate two mistakes.
type Task = test(Mistake) | separate(Mistake, Mistake)

// `worth` is how much it would help to have one more card that does the task.
data Aim { task: Task, worth: F64 }

// `meets` has the index of each aim whose task the card does.
data Candidate { card: Card, answer: Part, meets: List<Int> }

fn Candidate.new(take card: Card, aims: [Aim]) -> Candidate {
  (answer, picks) = (card.answer(), Mistake.all.map(mistake => mistake.pick(card)))
  var meets = List<Int>()
  for at, aim in aims {
    is_met = match aim.task {
      :test(mistake) => picks[Int(mistake)] != answer
      :separate(one, other) => picks[Int(one)] != picks[Int(other)]
    }

    if is_met { meets.push(at) }
  }

  Candidate { card, answer, meets }
}

// A hand that's being built. `room` is the places left in each pile, and every candidate would fit.
data Draft { cards: List<Card> = [], candidates: List<Candidate>, room: List<Int>, aims: List<Aim> }

pub fn propose(edit rng: Rng, suspects: [Mistake], open: [Mistake], recent: [Text]) -> List<Card> {
  claim any random.Rng.shuffle<Card>(_, shuffled) returned _ { result == shuffled }

  aims = aims_for(suspects, open)
  twin_cards = draw_twins(edit rng, recent)
  candidates = draw_candidates(edit rng, aims)
  var draft = Draft { candidates, room: draw_pile_sizes(edit rng), aims }

  // Twins always fit, since each of the two pairs takes at most one place in a pile.
  for twin in reverse twin_cards { draft.add(Candidate(twin, draft.aims)) }
  while draft.cards.size < dealer.hand_size - 1 {
    draft.add(draft.most_revealing(recent) else break)
  }

  if draft.left_to_chance(recent) is some(last) { draft.add(last) }
  rng.shuffle(edit draft.cards)
  draft.cards
}

fn Draft.add(edit self, take chosen: Candidate) {
  for at in chosen.meets { @aims[at].worth /= repeat_discount }
  @room[Int(chosen.answer)] -= 1
  @candidates.retain(it => it.card.title != chosen.card.title and @room[Int(it.answer)] > 0)
  @cards.push(chosen.card)
}

fn Draft.most_revealing(self, recent: [Text]) -> Candidate? {
  @candidates.max_by(candidate => {
    worth = candidate.meets.sum(at => @aims[at].worth)
    if recent.has(candidate.card.title) { worth / recent_discount } else { worth }
  })
}

// The plainest scenes would otherwise never be dealt. The candidates are in a random order.
fn Draft.left_to_chance(self, recent: [Text]) -> Candidate? {
  @candidates.min_by(it => recent.has(it.card.title))
}

fn aims_for(suspects: [Mistake], open: [Mistake]) -> List<Aim> {
  var aims = List<Aim>()
  for at, one in Mistake.all {
    for other in Mistake.all[..at] {
      worth = weight(one, suspects) * weight(other, suspects)
      aims.push(Aim { task: :separate(one, other), worth })
    }
  }

  for mistake in Mistake.all {
    aims.push(Aim { task: :test(mistake), worth: correct_weight * weight(mistake, suspects) })
  }

  for mistake in Mistake.all.filter(it => open.has(it)) {
    aims.push(Aim { task: :test(mistake), worth: open_mistake_worth })
  }

  aims
}

fn weight(mistake: Mistake, suspects: [Mistake]) -> F64 {
  if suspects.has(mistake) { suspect_weight } else { unlikely_weight }
}

// Two pairs, in different ways. They're left to chance, or a few scenes would always be the twins.
// If a scene won't make a pair then the hand goes without, and the dealer turns it down.
fn draw_twins(edit rng: Rng, recent: [Text]) -> List<Card> {
  var cards = List<Card>()
  for way in rng.sample(Way.all, 2) {
    var scenes = catalog.scenes.filter(scene => scene.twist?.way() == way)
    rng.shuffle(edit scenes)
    scene = scenes.min_by(it => recent.has(it.title)) else panic("no scene has twins of this kind")
    for _ in 0..twin_tries {
      (one, other) = scene.draw_twins(edit rng) else continue
      cards.extend([one, other])
      break
    }
  }

  cards
}

// The piles needn't come out even, so the last card can't be filed by counting the others.
fn draw_pile_sizes(edit rng: Rng) -> List<Int> {
  var sizes = List.filled(Part.all.size, dealer.least_pile)
  while sizes.sum() < dealer.hand_size { sizes[rng.below(sizes.size)] += 1 }
  sizes
}

fn draw_candidates(edit rng: Rng, aims: [Aim]) -> List<Candidate> {
  var candidates = List<Candidate>()
  for scene in rng.sample(catalog.scenes, scenes_offered) {
    card = scene.draw(edit rng) else continue
    candidates.push(Candidate(card, aims))
  }

  candidates
}
