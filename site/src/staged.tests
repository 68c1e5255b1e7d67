// Opens the page on cards of a test's choosing, by way of its saved session.
import json { Json }
import test_tabs { BrowserTab, open_tab }
import ./assembly { Part }
import ./card { Card }
import ./hand { Hand, Placement }
import ./mistakes { Mistake }

// Only session.stet can build a Session, but this is saved in the same way. Having no version,
// it's a session from before there was a finish.
data Staged { hand: Hand, ranking: List<Mistake> }
Staged is Json { is_saved = true }

pub fn saved_session(hand: Hand) -> Text { json.encode(Staged { hand, ranking: Mistake.all }) }

pub fn open_saved(session: Str) -> BrowserTab {
  tab = open_tab("/")
  tab.store(:local, "session", session)
  tab
}

pub fn open_deck(cards: [Card]) -> BrowserTab { open_saved(saved_session(Hand(cards))) }

// Each card is filed in the pile beside it, and then the page marks them.
pub fn open_marked(sort: [(Card, Part)]) -> BrowserTab {
  var hand = Hand(sort.map(((card, _)) => card))
  for index, (_, pile) in sort { hand.file(index, pile) }
  tab = open_saved(saved_session(hand))
  tab.click("Mark my sort")
  tab
}

// Swaps the hand that's been dealt for this sort, leaving the rest of the session, and marks it.
pub fn mark_next(tab: BrowserTab, sort: [Placement]) {
  if tab.is_visible("Deal the next hand") { tab.click("Deal the next hand") }
  var hand = Hand(sort.map(placement => placement.card))
  for index, placement in sort { hand.file(index, placement.pile) }
  saved = tab.stored(:local, "session") else panic("nothing was saved")
  tab.store(:local, "session", saved.replace(hand_in(saved), hand_in(saved_session(hand))))
  tab.click("Mark my sort")
}

fn hand_in(session: Str) -> Text {
  rest = session.cut_text(`"hand":`).1 else panic("a session has a hand")
  rest.cut_text(`,"ranking":`).0
}
