// Opens the page on cards of a test's choosing, by way of its saved session.
import json { Json }
import test_tabs { BrowserTab, open_tab }
import ./card { Card }
import ./hand { Hand, Placement }
import ./mistakes { Mistake }
import ./sorts { hand_of }

// Only session.stet can build a Session, but this is saved in the same way. Having no version,
// it's a session from before there was a finish.
data Staged { hand: Hand, ranking: List<Mistake> }
Staged is Json { is_saved = true }

pub fn saved_session(hand: Hand) -> Text { json.encode(Staged { hand, ranking: Mistake.all }) }

pub fn open_saved(session: Str) -> BrowserTab {
  tab = open_tab("/")
  tab.store(:local, "session", session)
  tab
}

pub fn open_deck(cards: [Card]) -> BrowserTab { open_saved(saved_session(Hand(cards))) }

pub fn open_filed(sort: [Placement]) -> BrowserTab { open_saved(saved_session(hand_of(sort))) }

pub fn open_marked(sort: [Placement]) -> BrowserTab {
  tab = open_filed(sort)
  tab.click("Mark my sort")
  tab
}

// Swaps the hand that's been dealt for this sort, leaving the rest of the session, and marks it.
pub fn mark_next(tab: BrowserTab, sort: [Placement]) {
  if tab.is_visible("Deal the next hand") { tab.click("Deal the next hand") }
  saved = tab.stored(:local, "session") else panic("nothing was saved")
  tab.store(:local, "session", saved.replace(hand_in(saved), hand_in(saved_session(hand_of(sort)))))
  tab.click("Mark my sort")
}

fn hand_in(session: Str) -> Text {
  rest = session.cut_text(`"hand":`).1 else panic("a session has a hand")
  rest.cut_text(`,"ranking":`).0
}
