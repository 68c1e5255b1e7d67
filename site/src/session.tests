fn play(edit session: Session, mistake: Mistake) {
  for index, placement in copy session.hand.placements {
    session.hand.file(index, mistake.pick(placement.card))
  }

  expect session.hand.mark()
}

test "the next hand is aimed at the mistake that the last one showed" (
  seed: Int,
  mistake: Mistake,
) {
  set_time_limit(2m)
  var session = Session(seed)
  play(edit session, mistake)
  session.deal_next(seed / 2)
  cards = session.hand.placements.map(placement => placement.card)
  expect cards.count(card => mistake.pick(card) != card.answer()) >= 2
}

test "dealing twice deals once, and each hand is counted once" {
  var session = Session(1)
  expect session.outcomes().is_empty()
  play(edit session, :only_solids)
  session.deal_next(2)
  dealt = copy session
  session.deal_next(3)
  expect session == dealt and session.hand_number() == 2
  expect session.outcomes().flat_map(outcome => outcome.named) == [:only_solids]
}
