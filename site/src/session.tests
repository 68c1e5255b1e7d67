import ./hand { Placement }
import ./samples { card_for, house_wall, tent }
import ./sorts { play }
import ./standing { Finish, Status }

// These two are for staged.tests, since no other module can set a session's hand.
pub fn starting_with(hand: Hand) -> Session { Session { hand, ranking: Mistake.all } }

pub fn with_hand(session: Session, hand: Hand) -> Session { Session { ..session, hand } }

test "the next hand is aimed at the mistake that the last one showed" (
  seed: Int,
  mistake: Mistake,
) {
  set_time_limit(2m)
  var session = Session(seed)
  play(edit session, card => mistake.pick(card))
  session.deal_next(seed / 2)
  cards = session.hand.placements.map(placement => placement.card)
  expect cards.count(card => mistake.pick(card) != card.answer()) >= 2
}

test "dealing twice deals once, and each hand is counted once" {
  var session = Session(1)
  expect session.outcomes().is_empty()
  play(edit session, card => Mistake.only_solids.pick(card))
  session.deal_next(2)
  dealt = copy session
  session.deal_next(3)
  expect session == dealt and session.hand_number() == 2
  expect session.outcomes().flat_map(outcome => outcome.named) == [:only_solids]
}

test "earlier hands break ties in what's dealt next" {
  var session = starting_with(Hand([card_for(tent())]))
  play(edit session, card => Mistake.highest_h.pick(card))
  session.deal_next(1)
  expect session.ranking[..3] == [:highest_h, :thickest, :insulator]

  // Every mistake but :lowest_h files a house wall under its layers.
  session.hand = Hand([card_for(house_wall())])
  play(edit session, card => Mistake.only_solids.pick(card))
  session.deal_next(2)
  ranking: List<Mistake> = [
    :highest_h, :thickest, :insulator, :only_solids, :hot_side, :flat_pipe, :lowest_h,
  ]
  expect session.ranking == ranking
    and session.hand == Hand(dealer.deal(2, ranking, open: session.standing().open_mistakes()))
}

fn titles(session: Session) -> List<Text> { session.hand.placements.map(it => it.card.title) }

test "a scene seldom comes up in two hands running" {
  var session = Session(1), repeats = 0
  for seed in 0..20 {
    before = titles(session)
    play(edit session, card => Mistake.thickest.pick(card))
    session.deal_next(seed)
    repeats += titles(session).count(title => before.has(title))
  }

  expect repeats <= 20
}

test "a student who follows any one mistake for 30 hands never finishes" {
  set_time_limit(2m)
  mistake = Mistake.all[each(0..Mistake.all.size)]
  var session = Session(Int(mistake))
  for seed in 100..130 {
    play(edit session, card => mistake.pick(card))
    expect session.standing().finish is none and session.standing().status(mistake) == :open(0)
    session.deal_next(seed)
  }
}

test "a student who files twins alike, and the rest right, has 7 right at most and never finishes" {
  set_time_limit(2m)
  var session = Session(1)
  for seed in 100..130 {
    cards = session.hand.placements.map(it => it.card)
    play(edit session, card => (cards.first_where(it => it.title == card.title) else card).answer())
    expect session.outcomes().last()?.right == 7 and session.standing().finish is none
    session.deal_next(seed)
  }
}

test "two perfect hands finish, even with all seven mistakes open" {
  set_time_limit(2m)
  for seed in 0..20 {
    var session = Session(seed)
    session.before = Standing().opening(Mistake.all)
    play(edit session, card => Mistake.all[seed % 7].pick(card))
    for next in 1..=2 {
      expect session.standing().finish is none
      session.deal_next(seed + 100 * next)
      play(edit session, card => card.answer())
    }

    expect session.standing().finish?.hands == 3 and session.standing().finish?.overcome.size == 7
  }
}

// The rules for overcoming and finishing again, from the whole history of sorts, looking back from
// the latest.
fn plain_status(mistake: Mistake, sorts: [List<Placement>]) -> Status? {
  named_at = try sorts.find_last_where(sort => diagnosis.diagnose(sort).has(mistake))
  var count = 0
  for at in named_at + 1..sorts.size {
    testing = sorts[at].filter(it => mistake.pick(it.card) != it.card.answer())
    expect testing.size >= 2
    count += testing.count(it => it.pile == it.card.answer())
    if testing.any(it => it.pile == mistake.pick(it.card)) { count = 0 }
    if count >= 4 { return :overcome(at + 1) }
  }

  :open(count)
}

fn plain_finish(sorts: [List<Placement>]) -> Finish? {
  scores = sorts.map(sort => sort.count(it => it.pile == it.card.answer()))
  for hands in 2..=sorts.size {
    named = Mistake.all.filter(it => plain_status(it, sorts[..hands]) is not none)
    is_clear = named.all(it => plain_status(it, sorts[..hands]) is some(:overcome(_)))
    if is_clear and scores[hands - 2] >= 8 and scores[hands - 1] >= 8 {
      return Finish { hands, right: scores[..hands].sum(), overcome: named }
    }
  }

  none
}

test "students who slip, relapse and reload stand where the plain rules put them" {
  set_time_limit(3m)
  var finished = 0, reopened = 0
  for student in 0..40 {
    var rng = random.new(student), session = Session(student), sorts = List<List<Placement>>()
    for _ in 0..12 {
      habit = Mistake.all[(student + rng.below(2)) % 7]
      (lapses, slips) = ([0.0, 0.0, 0.3, 1.0][rng.below(4)], [0.0, 0.1, 0.3][rng.below(3)])
      was = session.standing()
      play(edit session, card => {
        if rng.chance(slips) { return Part.all[rng.below(3)] }
        if rng.chance(lapses) { habit.pick(card) } else { card.answer() }
      })

      sorts.push(session.hand.placements)
      session = json.decode_saved<Session>(json.encode(session))
      now = session.standing()
      for mistake in Mistake.all { expect now.status(mistake) == plain_status(mistake, sorts) }
      expect now.finish == plain_finish(sorts)
      if was.status(habit) is some(:overcome(_)) and now.is_open(habit) { reopened += 1 }
      session.deal_next(rng.below(1_000_000))
      expect session.standing() == now
    }

    if session.standing().finish is not none { finished += 1 }
  }

  expect 10 <= finished < 40 and reopened >= 5
}
