import test_tabs { BoundingBox, css, open_tab, wait }
import ./dealer
import ./hand { Hand }
import ./lifting { lift_card }
import ./mistakes { Mistake }
import ./pupil { file_all, working_of }
import ./sorts { filed_under, hand_of }
import ./staged

with test_tabs

test "a student goes by thickness, learns better, and gets the next hands right" {
  set_time_limit(2m)
  tab = open_tab("/")
  file_all(tab, card => card.pile_by_thickness())
  tab.click("Mark my sort")
  expect tab.count(css(".belief")) == 1
  for number in 2..=6 {
    tab.click("Deal the next hand")
    expect tab.is_visible("Hand {number}") and tab.is_visible("9 of 9 left to file")
    cards = file_all(tab, card => card.right_pile())
    if number == 2 {
      expect cards.count(card => card.pile_by_thickness() != card.right_pile()) >= 2
    }

    for card in cards {
      parts = card.resistances().sorted()
      expect parts[2] / parts[1] > 1.4999
    }

    tab.click("Mark my sort")
    expect tab.texts(css(".score")) == ["9 of 9 right"] and tab.count(css(".belief")) == 0
  }
}

test "dealing from the foot of the review goes back to the top" {
  tab = open_tab("/")
  tab.resize(390, 700)
  file_all(tab, _ => 0)
  tab.click("Mark my sort")
  tab.click("On to hand 2")
  expect tab.bounding_box(css(".masthead")).y == 0.0 and tab.is_focused(css("main"))
}

test "the number keys file the top card, once for each press" {
  tab = open_tab("/")
  for key in ["1", "2", "2", "3", "3"] { tab.press(key) }
  tab.key_down("3")
  tab.key_repeat("3")
  tab.key_up("3")
  expect ["inner", "layers", "outer"].map(name => tab.count(css(".pile.part-{name} .face")))
    == [1, 2, 3]
  for _ in 0..5 { tab.press("1") }
  expect tab.count(css(".pile.part-inner .face")) == 4 and tab.is_visible("Mark my sort")
}

test "the sheet gives the formulas that cards are marked by" {
  tab = open_tab("/")
  tab.click("Formulas")
  expect tab.texts(css(".formula b")) == pupil.piles + pupil.piles
  expect tab.texts(css(".fraction"))
    == ["1 over h", "L over k", "1 over h", "1 over h π d", "ln(D/d) over 2π k", "1 over h π D"]
  expect tab.count(css(".part-layers .sigma")) == 2
}

test "no card is filed from behind the formulas" {
  tab = open_tab("/")
  tab.click("Formulas")
  expect tab.is_visible("How to work it out")
  tab.press("1")
  tab.click("Close")
  expect tab.is_visible("9 of 9 left to file")
}

// On a phone, the button that deals can appear just where the one that marks was.
test "a double click on Mark doesn't skip the feedback" {
  set_time_limit(2m)
  tab = open_tab("/")
  tab.resize(390, 800)
  file_all(tab, card => (card.right_pile() + 1) % 3)
  tab.scroll_by(css("html"), 0.0, tab.bounding_box(css(".goal")).height)
  wait(1s)
  mark = tab.bounding_box("Mark my sort")
  tab.point_at("Mark my sort", 60.0, 42.0)
  tab.double_click("Mark my sort")
  expect tab.is_visible("No mistaken rule stands out.")
  pointer = BoundingBox { x: mark.x + 60.0, y: mark.y + 42.0, width: 0.1, height: 0.1 }
  expect tab.bounding_box("Deal the next hand").overlaps(pointer)
}

test "every screen fits a small phone" {
  set_time_limit(2m)
  tab = open_tab("/")
  tab.resize(340, 700)
  expect not tab.overflows_horizontally(css("html"))
  for _ in 0..9 { tab.press("2") }
  tab.click("Mark my sort")
  wait(2s)
  expect not tab.overflows_horizontally(css("html"))
  for button in [
    working_of(1),
    css("[aria-label=Formulas]"),
    css("[aria-label=Progress]"),
  ] {
    tab.click(button)
    expect not tab.overflows_horizontally(css("dialog"))
    tab.click("Close")
  }
}

test "random use breaks nothing, before or after marking" {
  set_time_limit(3m)
  tab = open_tab("/")
  if each(false, true) {
    for _ in 0..9 { tab.press("3") }
    tab.click("Mark my sort")
    wait(2s)
  }

  tab.run_random_steps(40)
}

type Activity = reading | trying_numbers | dragging | carrying_by_keys

fn hand_for(seed: Int, is_marked: Bool) -> Hand {
  cards = dealer.deal(seed, Mistake.all)
  if is_marked { hand_of(filed_under(:layers, cards), is_marked: true) } else { Hand(cards) }
}

test "nothing that a student was doing to one hand carries over to a hand that replaces it" {
  set_time_limit(3m)
  activity = Activity.all[each(0..Activity.all.size)]
  is_marked = activity is :reading | :trying_numbers
  tab = staged.open_saved(staged.saved_session(hand_for(1, is_marked)))
  wait(1s)
  match activity {
    :reading => tab.click(working_of(1))
    :trying_numbers => {
      tab.click(working_of(9))
      tab.type("Inner h", "0")
    }
    :dragging => lift_card(tab, :mouse, :inner)
    :carrying_by_keys => lift_card(tab, :keys, :inner)
  }

  wait(200ms)
  later = staged.saved_session(hand_for(2, is_marked))
  tab.store(:local, "session", later)
  wait(200ms)
  if activity == :dragging { tab.pointer_up() }
  if activity == :carrying_by_keys { tab.press("space") }
  wait(1s)
  expect tab.stored(:local, "session") == later
  shown = tab.texts(css("dialog, .face"))
  tab.reload()
  expect shown == tab.texts(css("dialog, .face"))
}
