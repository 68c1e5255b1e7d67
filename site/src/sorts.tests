// A sort is a list of placements. The tests make their sorts here, and turn them into hands.
import ./assembly { Assembly, Part }
import ./card { Card }
import ./hand { Hand, Placement }
import ./mistakes { Mistake }
import ./samples { capillary, card_for, house_wall, pane, tent, vault_door }
import ./session { Session }

pub fn placed(card: Card, pile: Part) -> Placement { Placement { card, pile } }

pub fn filed(count: Int, assembly: Assembly, pile: Part) -> List<Placement> {
  List.filled(count, placed(card_for(assembly), pile))
}

pub fn filed_right(cards: [Card]) -> List<Placement> {
  cards.map(card => placed(card, card.answer()))
}

pub fn filed_by(mistake: Mistake, cards: [Card]) -> List<Placement> {
  cards.map(card => placed(card, mistake.pick(card)))
}

pub fn filed_under(pile: Part, cards: [Card]) -> List<Placement> {
  cards.map(card => placed(card, pile))
}

pub fn hand_of(sort: [Placement], is_marked: Bool = false) -> Hand {
  var hand = Hand(sort.map(placement => placement.card))
  for index, placement in sort { hand.file(index, placement.pile) }
  if is_marked { expect hand.mark() }
  hand
}

// Files and marks the hand that the session has dealt, by the moves that the page makes.
pub fn play(edit session: Session, choose: fn(Card) -> Part) {
  for index, placement in copy session.hand.placements {
    expect session.apply(:file(index, choose(placement.card), none), copy session)
  }

  expect session.apply(:mark, copy session)
}

// Makes a sort up to nine cards. The rest are filed right. They don't test going by thickness or
// the mistake about pipes, and they tell those two from every other mistake.
pub fn padded(placements: [Placement]) -> List<Placement> {
  var all = List<Placement>()
  all.extend(placements)
  while all.size < 9 {
    all.extend(
      if all.size % 2 == 0 { filed(1, tent(), :inner) } else { filed(1, house_wall(), :layers) }
    )
  }

  all
}

// Each vault door tests going by thickness, which files it under :layers. Its answer is :outer.
pub fn doors_in(piles: [Part]) -> List<Placement> {
  padded(piles.flat_map(pile => filed(1, vault_door(), pile)))
}

// Each capillary tests the mistake about pipes, which files it under :outer. Its answer is :inner.
pub fn capillaries_in(piles: [Part]) -> List<Placement> {
  padded(piles.flat_map(pile => filed(1, capillary(), pile)))
}

// No mistake files a house wall under its outer surface, so these slips name nothing.
pub fn scoring(right: Int) -> List<Placement> { padded(filed(9 - right, house_wall(), :outer)) }

pub fn all_under_layers() -> List<Placement> {
  filed(3, house_wall(), :layers) + filed(6, pane(8.0, 4.0, 25.0), :layers)
}
