// The ways in which a student can lift a card, and let go of it.
import test_tabs { BrowserTab, css, wait }
import ./assembly { Part }

pub type Lift = keys | tapped_handle | mouse | finger

// Lifts the first card in `from`, which is a pile or else the deck, and carries it to a pile that's
// further right. A tapped handle only lifts it where it is.
pub fn lift_card(tab: BrowserTab, lift: Lift, to: Part, from: Part? = none) {
  row = if from is some(pile) { ".pile.part-{pile.name} li:first-child" } else { ".deck li" }
  (face, handle, target) =
    (css("{row} .face"), css("{row} > button"), css(".pile.part-{to.name} ul"))
  match lift {
    :keys => {
      tab.focus(handle)
      tab.press("space")
      for _ in column_of(from)..column_of(to) { tab.press("right") }
    }
    :tapped_handle => tab.tap(handle)
    :mouse => {
      tab.point_at(face, 140.0, 80.0)
      tab.pointer_down()
      tab.point_at(target, 100.0, 60.0)
      wait(100ms)
      tab.point_at(target, 140.0, 80.0)
    }
    :finger => {
      tab.finger_down(face, 140.0, 80.0)
      wait(1s)
      tab.finger_move(target, 140.0, 80.0)
    }
  }

  wait(100ms)
  expect tab.count(css(".holding")) == 1
}

fn column_of(pile: Part?) -> Int {
  if pile is some(part) { Int(part) + 1 } else { 0 }
}

// A card that's dragged is dropped where it is. Any other is sent back.
pub fn let_go(tab: BrowserTab, lift: Lift) {
  match lift {
    :keys | :tapped_handle => tab.press("escape")
    :mouse => tab.pointer_up()
    :finger => tab.finger_up()
  }
}
