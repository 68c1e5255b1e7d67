import ./samples { card_for, house_wall, tent }

fn play(edit session: Session, mistake: Mistake) {
  for index, placement in copy session.hand.placements {
    session.hand.file(index, mistake.pick(placement.card))
  }

  expect session.hand.mark()
}

test "the next hand is aimed at the mistake that the last one showed" (
  seed: Int,
  mistake: Mistake,
) {
  set_time_limit(2m)
  var session = Session(seed)
  play(edit session, mistake)
  session.deal_next(seed / 2)
  cards = session.hand.placements.map(placement => placement.card)
  expect cards.count(card => mistake.pick(card) != card.answer()) >= 2
}

test "dealing twice deals once, and each hand is counted once" {
  var session = Session(1)
  expect session.outcomes().is_empty()
  play(edit session, :only_solids)
  session.deal_next(2)
  dealt = copy session
  session.deal_next(3)
  expect session == dealt and session.hand_number() == 2
  expect session.outcomes().flat_map(outcome => outcome.named) == [:only_solids]
}

test "earlier hands break ties in what's dealt next" {
  var session = Session { hand: Hand([card_for(tent())]), ranking: Mistake.all }
  play(edit session, :highest_h)
  session.deal_next(1)
  expect session.ranking[..3] == [:highest_h, :thickest, :insulator]

  // Every mistake but :lowest_h files a house wall under its layers.
  session.hand = Hand([card_for(house_wall())])
  play(edit session, :only_solids)
  session.deal_next(2)
  ranking: List<Mistake> = [
    :highest_h, :thickest, :insulator, :only_solids, :hot_side, :flat_pipe, :lowest_h,
  ]
  expect session.ranking == ranking and session.hand == Hand(dealer.deal(2, ranking))
}

fn titles(session: Session) -> List<Text> { session.hand.placements.map(it => it.card.title) }

test "a scene seldom comes up in two hands running" {
  var session = Session(1), repeats = 0
  for seed in 0..20 {
    before = titles(session)
    play(edit session, :thickest)
    session.deal_next(seed)
    repeats += titles(session).count(title => before.has(title))
  }

  expect repeats <= 20
}

test "a student who treats pipes as walls doesn't get their first hand all right" {
  for seed in 0..20 {
    var session = Session(seed)
    play(edit session, :flat_pipe)
    expect session.outcomes()[0].right < 9
  }
}
