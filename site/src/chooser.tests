import test_tabs { open_tab }
import ./pupil { file_all }
import ./session { Session }
import ./sorts { play }
import ./staged
import ./twins

// The deck from the top down.
fn deck_of(session: Session) -> List<Card> {
  session.hand.cards_in(none).map(index => session.hand.placements[index].card)
}

fn answers_in(session: Session) -> List<Part> { deck_of(session).map(card => card.answer()) }

// The session once a student who follows one of the mistakes has dealt their second hand.
fn second_hand(seed: Int) -> Session {
  var session = Session(seed)
  mistake = Mistake.all[seed % Mistake.all.size]
  play(edit session, card => mistake.pick(card))
  expect session.apply(:deal_next(-1 - seed), copy session)
  session
}

// A count varies by less than the square root of its mean, so this allows over four times that.
fn differ_only_by_chance(counts: [Int]) -> Bool {
  mean = F64(counts.sum()) / F64(counts.size)
  counts.all(count => (F64(count) - mean).abs() <= 4.0 * mean.sqrt())
}

test "over 200 first hands, each place in the deck has each answer at least 30 times" {
  set_time_limit(2m)
  decks = List.filled_by(200, seed => answers_in(Session(seed)))
  for place in 0..9 {
    for part in Part.all { expect decks.count(deck => deck[place] == part) >= 30 }
  }
}

// If the answers came in runs or in turns, every place could still have its share of each.
test "no place in a first or a later deck favors an answer, even to someone who knows another's" {
  set_time_limit(3m)
  is_first = each(true, false)
  decks = List.filled_by(
    1000,
    seed => answers_in(if is_first { Session(seed) } else { second_hand(seed) }),
  )
  for part in Part.all {
    by_place: List<Int> = List.filled_by(9, place => decks.count(deck => deck[place] == part))
    expect differ_only_by_chance(by_place)
    for known in Part.all {
      var by_pair = List<Int>()
      for place in 0..9 {
        for earlier in 0..place {
          by_pair.push(decks.count(deck => deck[earlier] == known and deck[place] == part))
        }
      }

      expect differ_only_by_chance(by_pair)
    }
  }
}

// Twins are chosen first, and a scene's plain form before its other.
test "no place in the deck favors a twin, and neither twin tends to come first" {
  set_time_limit(2m)
  var by_place = List.filled(9, 0), by_order = List.filled(2, 0)
  for seed in 0..1000 {
    deck = deck_of(Session(seed))
    for pair in twins.pairs_in(deck) {
      by_place[pair.one] += 1
      by_place[pair.other] += 1
      by_order[Int(Int(deck[pair.one].answer()) < Int(deck[pair.other].answer()))] += 1
    }
  }

  expect by_place.sum() == 4000 and differ_only_by_chance(by_place)
  expect differ_only_by_chance(by_order)
}

test "the page offers each hand's cards in the order that they were shuffled into" with test_tabs {
  set_time_limit(2m)
  tab = open_tab("/")
  for _ in 0..3 {
    dealt = staged.stored_session(tab).hand.placements.map(placement => placement.card.title)
    expect file_all(tab, card => card.pile_by_thickness()).map(card => card.title) == dealt
    tab.click("Mark my sort")
    tab.click("Deal the next hand")
  }
}
