import ./samples { card_for, house_wall, tent, vault_door }

fn three_cards() -> Hand {
  Hand([tent(), house_wall(), vault_door()].map(it => card_for(it)))
}

test "cards move between the deck and the piles, and keep their order" {
  var hand = three_cards()
  expect hand.cards_in(none) == [0, 1, 2]
  hand.file(0, :outer)
  hand.file(1, :outer)
  hand.file(2, :outer, before: 1)
  expect hand.cards_in(:outer) == [0, 2, 1]
  hand.file(2, none)
  expect hand.cards_in(:outer) == [0, 1] and hand.cards_in(none) == [2]
}

test "a hand isn't marked while a card is in the deck" {
  var hand = three_cards()
  hand.file(0, :inner)
  hand.file(1, :inner)
  expect not hand.mark()
  expect not hand.is_marked
}

test "a hand is marked once, and a wrong card then stays wrong" {
  var hand = three_cards()
  for index in 0..3 { hand.file(index, :layers) }
  expect hand.mark()
  hand.file(0, :inner)
  expect not hand.mark()
  expect hand.placements.map(placement => placement.is_right()) == [false, true, false]
}

type Index = Int where 0 <= it < 3

test "no moves lose a card or repeat one" (moves: List<(Index, Part?, Index?)>) {
  var hand = three_cards()
  for (index, pile, before) in moves { hand.file(index, pile, before: before) }
  shown = hand.cards_in(none) + Part.all.flat_map(part => hand.cards_in(part))
  expect shown.sorted() == [0, 1, 2]
}
