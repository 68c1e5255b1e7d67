import json
import test_tabs { css, open_tab }
import ./hand { Hand }
import ./pupil { file_all, read_top_card, titles_in }
import ./samples { card_for, pane }

with test_tabs

test "a reload keeps the hand, before, during and after the sort" {
  tab = open_tab("/")
  first = read_top_card(tab)
  tab.reload()
  expect read_top_card(tab) == first
  tab.click("File under Outer surface")
  tab.reload()
  expect titles_in(tab, ".pile.part-outer") == [first.title]
  file_all(tab, _ => 1)
  tab.click("Mark my sort")
  marked = tab.texts(css("main"))
  tab.reload()
  expect tab.texts(css("main")) == marked
}

test "two tabs share one hand, which is marked in both" {
  (one, other) = (open_tab("/"), open_tab("/"))
  one.click("File under Inner surface")
  expect file_all(other, _ => 1).size == 8
  one.click("Mark my sort")
  expect other.count(css(".mark")) == 9 and other.texts(css(".mark")) == one.texts(css(".mark"))
}

test "a tab that missed a change doesn't mark cards that it never showed" {
  tab = open_tab("/")
  file_all(tab, _ => 1)
  var unseen = Session(99)
  for index in 0..9 { unseen.hand.file(index, :outer) }
  tab.store(:local, "session", json.encode(unseen), is_heard: false)
  tab.click("Mark my sort")
  expect tab.count(css(".mark")) == 0 and titles_in(tab, ".pile.part-outer").size == 9
  expect tab.has_text(css(".toast"), "another tab")
}

test "a saved card that has become a near tie isn't shown" {
  var session = Session(1)
  session.hand = Hand([card_for(pane(8.0, 4.0, 25.25), title: "Saved pane")])
  tab = open_tab("/")
  tab.store(:local, "session", json.encode(session))
  expect titles_in(tab, ".deck") == ["Saved pane"]
  tab.store(:local, "session", json.encode(session).replace("25.25", "9"))
  tab.reload()
  expect tab.is_visible("9 of 9 left to file")
}

test "a hand can be played when nothing can be saved" {
  tab = open_tab("/")
  tab.set_storage_full(true)
  for _ in 0..9 { tab.click("File under Inner surface") }
  tab.click("Mark my sort")
  tab.click("Deal the next hand")
  expect tab.is_visible("Hand 2")
}
