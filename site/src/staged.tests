// Opens the page on cards of a test's choosing, by way of its saved session.
import json { Json }
import test_tabs { BrowserTab, open_tab }
import ./card { Card }
import ./hand { Hand, Placement }
import ./mistakes { Mistake }
import ./session { Outcome, Session, starting_with, with_hand }
import ./sorts { hand_of }

// What the page would save if this were the student's first hand.
pub fn saved_session(hand: Hand) -> Text { json.encode(starting_with(hand)) }

// A session as the page saved it before there was a finish.
pub data BeforeFinish { hand: Hand, ranking: List<Mistake>, earlier: List<Outcome> = [] }
pub BeforeFinish is Json { is_saved = true }

// For a hand that an earlier page may have left. The test runs once for each layout of a session.
pub fn saved_in_each_layout(hand: Hand) -> Text {
  each(saved_session(hand), json.encode(BeforeFinish { hand, ranking: Mistake.all }))
}

pub fn stored_session(tab: BrowserTab) -> Session {
  json.decode_saved<Session>(tab.stored(:local, "session") else panic("nothing was saved"))
}

pub fn open_saved(text: Str) -> BrowserTab {
  tab = open_tab("/")
  tab.store(:local, "session", text)
  tab
}

pub fn open_deck(cards: [Card]) -> BrowserTab { open_saved(saved_session(Hand(cards))) }

pub fn open_filed(sort: [Placement]) -> BrowserTab { open_saved(saved_session(hand_of(sort))) }

pub fn open_marked(sort: [Placement]) -> BrowserTab {
  tab = open_filed(sort)
  tab.click("Mark my sort")
  tab
}

// Swaps the hand that's been dealt for this sort, leaving the rest of the session, and marks it.
pub fn mark_next(tab: BrowserTab, sort: [Placement]) {
  if tab.is_visible("Deal the next hand") { tab.click("Deal the next hand") }
  tab.store(:local, "session", json.encode(with_hand(stored_session(tab), hand_of(sort))))
  tab.click("Mark my sort")
}
