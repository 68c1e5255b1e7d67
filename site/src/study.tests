import test_tabs { BrowserTab, css, open_tab }
import ./assembly { Assembly, Layer }
import ./dealer
import ./hand { Hand }
import ./mistakes { Mistake }
import ./pupil { file_all, read_top_card, titles_in }
import ./samples { card_for, pane }
import ./sorts { filed_under, hand_of, placed, play }
import ./staged

with test_tabs

test "a reload keeps the hand, before, during and after the sort" {
  tab = open_tab("/")
  first = read_top_card(tab)
  tab.reload()
  expect read_top_card(tab) == first
  tab.click("File under Outer surface")
  tab.reload()
  expect titles_in(tab, ".pile.part-outer") == [first.title]
  file_all(tab, _ => 1)
  tab.click("Mark my sort")
  marked = tab.texts(css("main"))
  tab.reload()
  expect tab.texts(css("main")) == marked
}

test "two tabs share one hand, which is marked in both" {
  (one, other) = (open_tab("/"), open_tab("/"))
  one.click("File under Inner surface")
  expect file_all(other, _ => 1).size == 8
  one.click("Mark my sort")
  expect other.count(css(".mark")) == 9 and other.texts(css(".mark")) == one.texts(css(".mark"))
}

test "a tab that missed a change doesn't mark cards that it never showed" {
  tab = open_tab("/")
  file_all(tab, _ => 1)
  unseen = hand_of(filed_under(:outer, dealer.deal(99, Mistake.all)))
  tab.store(:local, "session", staged.saved_session(unseen), is_heard: false)
  tab.click("Mark my sort")
  expect tab.count(css(".mark")) == 0 and titles_in(tab, ".pile.part-outer").size == 9
  expect tab.has_text(css(".toast"), "another tab")
}

test "a saved card that has become a near tie isn't shown" {
  card = card_for(pane(8.0, 4.0, 25.25), title: "Saved pane")
  text = staged.saved_in_each_layout(Hand([card]))
  tab = staged.open_saved(text)
  expect titles_in(tab, ".deck") == ["Saved pane"]
  tab.store(:local, "session", text.replace("25.25", "9"))
  tab.reload()
  expect tab.count(css(".face")) == 0 and tab.is_visible("Your saved results can't be read")
}

// At today's k for glass, which is 1, the inner surface would be the answer.
test "a saved card is shown and marked by its own k, even if its material's has been corrected" {
  layers: List<Layer> = [Layer { material: :glass, mm: 10.0, k: 0.04 }]
  card = card_for(Assembly { ..pane(10.0, 10.0, 20.0), layers })
  tab = staged.open_saved(staged.saved_in_each_layout(hand_of([placed(card, :layers)])))
  tab.click("Mark my sort")
  tab.reload()
  expect tab.texts(css(".given.part-layers")) == ["Glass, 10 mm k = 0.04"]
  expect tab.texts(css(".score")) == ["1 of 1 right"]
  tab.click("See the working for Sample")
  expect tab.texts(css("dialog tbody tr"))[1] == "Glass 0.01 / 0.04 0.250 12.5°"
  expect tab.texts(css("option[value=glass]")) == ["Glass, k = 0.04"]
  tab.type("Material of layer 1", "plaster")
  expect tab.texts(css("dialog tbody tr"))[1] == "Plaster 0.01 / 0.5 0.0200 2.4°"
  tab.type("Material of layer 1", "glass")
  expect tab.is_disabled("Back to the card")
}

test "a hand can be played when nothing can be saved" {
  tab = open_tab("/")
  tab.set_storage_full(true)
  for _ in 0..9 { tab.click("File under Inner surface") }
  tab.click("Mark my sort")
  tab.click("Deal the next hand")
  expect tab.is_visible("Hand 2")
}

test "a tab that missed the marking can't move a card or mark it again" {
  tab = open_tab("/")
  cards = file_all(tab, _ => 1)
  sorted = tab.stored(:local, "session") else panic("nothing was saved")
  marked = sorted.replace(`"is_marked":false`, `"is_marked":true`)
  tab.store(:local, "session", marked, is_heard: false)
  if each(true, false) {
    tab.click("Put back {cards[0].title}, card 1")
  } else {
    tab.click("Mark my sort")
  }

  expect tab.count(css(".mark")) == 9 and tab.stored(:local, "session") == marked
}

test "the number keys do nothing to a marked hand" {
  tab = open_tab("/")
  file_all(tab, _ => 1)
  tab.click("Mark my sort")
  marked = tab.stored(:local, "session")
  for key in ["1", "2", "3"] { tab.press(key) }
  expect tab.count(css(".mark")) == 9 and tab.stored(:local, "session") == marked
}

test "marked cards don't come back in any tab when what's saved is erased" {
  (one, other) = (open_tab("/"), open_tab("/"))
  for _ in 0..2 {
    marked = file_all(other, _ => 1)
    other.click("Mark my sort")
    for tab in [one, other] {
      tab.store(:local, "session", none)
      expect tab.is_visible("9 of 9 left to file") and not marked.has(read_top_card(tab))
    }
  }
}

test "marked cards don't come back in a tab that missed the erasing" {
  tab = open_tab("/")
  marked = file_all(tab, _ => 1)
  tab.click("Mark my sort")
  tab.store(:local, "session", none, is_heard: false)
  tab.click("Deal the next hand")
  expect tab.is_visible("9 of 9 left to file") and not marked.has(read_top_card(tab))
}

test "marks that couldn't be saved stay for as long as the tab is open" {
  tab = open_tab("/")
  tab.set_storage_full(true)
  file_all(tab, _ => 1)
  tab.click("Mark my sort")
  tab.hide()
  tab.show()
  expect tab.count(css(".mark")) == 9
}

test "results that can't be read aren't replaced without a word" {
  tab = open_tab("/")
  file_all(tab, _ => 1)
  tab.click("Mark my sort")
  text = tab.stored(:local, "session") else panic("nothing was saved")
  newer = text.replace("flat_pipe", "a_new_mistake")
  tab.store(:local, "session", newer)
  tab.reload()
  tab.press("1")
  expect tab.stored(:local, "session") == newer
  expect tab.is_visible("Your saved results can't be read")
}

test "while the save can't be read, the page offers Formulas and Start over, but not Progress" {
  tab = open_tab("/")
  expect tab.is_visible("Progress")
  tab.store(:local, "session", "[]")
  tab.reload()
  expect tab.is_visible("Formulas") and tab.is_visible("Start over")
  expect tab.count("Progress") == 0
}

test "whatever is wrong with a save, it stays until the student agrees to erase it" {
  set_time_limit(2m)
  tab = open_tab("/")
  tab.press("2")
  text = tab.stored(:local, "session") else panic("nothing was saved")
  damaged = each(
    text.first_bytes(text.size / 2),
    text.replace("flat_pipe", "a_new_mistake"),
    text.replace(`"is_marked":false`, `"is_marked":true`),
    "[]",
  )

  // The tab hears of it, misses it, or finds it on loading.
  (is_heard, reloads) = each((true, false), (false, false), (false, true))
  tab.store(:local, "session", damaged, is_heard: is_heard)
  if reloads { tab.reload() }
  for key in ["1", "2"] { tab.press(key) }
  expect tab.stored(:local, "session") == damaged
  expect tab.is_visible("Your saved results can't be read") and tab.count(css(".face")) == 0
  tab.click("Start over")
  tab.click("Cancel")
  expect tab.stored(:local, "session") == damaged
  tab.click("Start over")
  tab.click("Erase")
  first = read_top_card(tab)
  tab.reload()
  expect read_top_card(tab) == first and tab.is_visible("9 of 9 left to file")
}

test "marked cards don't come back in a tab that slept through their marking" {
  tab = open_tab("/")
  first = read_top_card(tab)
  var session = staged.stored_session(tab)
  play(edit session, _ => :layers)
  expect session.apply(:deal_next(1), copy session)
  tab.store(:local, "session", json.encode(session))
  expect tab.is_visible("Hand 2")
  tab.store(:local, "session", none)
  expect tab.is_visible("9 of 9 left to file") and read_top_card(tab) != first
}

// A tab can't know what it slept through, so any hand that has been saved may have been marked.
test "no hand that has been saved is offered again after an erasing" {
  set_time_limit(2m)
  (moves, is_heard) = (each(0, 1), each(true, false))
  tab = open_tab("/")
  var offered: List<pupil.Printed> = [read_top_card(tab)]
  for _ in 0..moves { tab.press("1") }
  for _ in 0..2 {
    tab.store(:local, "session", none, is_heard: is_heard)
    if not is_heard { tab.press("1") }
    expect tab.is_visible("9 of 9 left to file") and not offered.has(read_top_card(tab))
    offered.push(read_top_card(tab))
    tab.press("1")
  }
}

test "a student can start over from an unreadable save even if nothing can be saved" {
  tab = staged.open_saved("[]")
  tab.set_storage_full(true)
  tab.click("Start over")
  tab.click("Erase")
  tab.press("1")
  expect tab.is_visible("8 of 9 left to file")
}

test "a tab that failed to save doesn't later replace another tab's results" {
  (one, other) = (open_tab("/"), open_tab("/"))
  one.set_storage_full(true)
  one.press("1")
  one.set_storage_full(false)
  for _ in 0..9 { other.press("2") }
  other.click("Mark my sort")
  if each(false, true) { other.store(:local, "session", "[]") }
  theirs = other.stored(:local, "session")
  one.press("1")
  expect one.stored(:local, "session") == theirs
}

// Marks the hand, and returns the numbers on each of its cards.
fn mark_hand(tab: BrowserTab) -> List<Text> {
  for _ in 0..9 { tab.press("2") }
  tab.click("Mark my sort")
  tab.texts(css(".givens"))
}

// Chance repeats a card or two. A seed that's used again repeats most of them, in any order.
fn are_drawn_afresh(hands: [List<Text>]) -> Bool {
  for at, hand in hands {
    if hand.size != 9 or hands[..at].any(earlier => hand.count(card => earlier.has(card)) > 4) {
      return false
    }
  }

  true
}

test "starting over deals fresh cards each time, even if nothing can be saved" {
  set_time_limit(2m)
  tab = open_tab("/")
  tab.set_storage_full(each(false, true))
  var hands: List<List<Text>> = [mark_hand(tab)]
  for _ in 0..2 {
    for button in ["Progress", "Start over", "Erase"] { tab.click(button) }
    hands.push(mark_hand(tab))
  }

  expect are_drawn_afresh(hands)
}

test "one saved hand is followed by fresh cards each time that it's opened" {
  set_time_limit(2m)
  reloads = each(true, false)
  tab = open_tab("/")
  var hands: List<List<Text>> = [mark_hand(tab)]
  marked = tab.stored(:local, "session")
  for _ in 0..2 {
    tab.store(:local, "session", marked)
    if reloads { tab.reload() }
    tab.click("Deal the next hand")
    hands.push(mark_hand(tab))
  }

  expect are_drawn_afresh(hands)
}

test "two students who sort alike get different hands, and neither has one come round again" {
  set_time_limit(2m)
  var hands = List<List<Text>>()
  for browser in ["one", "other"] {
    tab = open_tab("/", browser: browser)
    for _ in 0..4 {
      hands.push(mark_hand(tab))
      tab.click("Deal the next hand")
    }
  }

  expect are_drawn_afresh(hands)
}
