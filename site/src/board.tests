import test_tabs { BrowserTab, becomes_true, css, open_tab, wait }
import ./pupil { file_all, titles_in }
import ./samples { card_for, door, house_wall, tent, vault_door }
import ./sorts { filed_right, placed }
import ./staged

with test_tabs

fn carry_top_card(tab: BrowserTab, to: Str) {
  tab.point_at(css(".deck .face"), 140.0, 80.0)
  tab.pointer_down()
  tab.point_at(css(to), 100.0, 60.0)
  wait(100ms)
  tab.point_at(css(to), 140.0, 80.0)
  wait(100ms)
}

test "the buttons file the top card, and the newest lies on top" {
  tab = open_tab("/")
  expect tab.is_visible("9 of 9 left to file")
  cards = file_all(tab, _ => 2)
  expect titles_in(tab, ".pile.part-outer") == cards.map(card => card.title).reversed()
  expect cards.size == 9 and tab.is_visible("0 of 9 left to file")
}

// The other tests find these by their classes and hidden labels, which a student doesn't see.
test "the words on a button and its key name the pile that the card goes to" {
  tab = open_tab("/")
  (name, title, key) = each(
    ("inner", "Inner surface", 1),
    ("layers", "Solid layers", 2),
    ("outer", "Outer surface", 3),
  )
  top = titles_in(tab, ".deck")
  tab.click(css(".file-buttons button", showing: title))
  expect titles_in(tab, ".pile.part-{name}") == top
  expect tab.texts(css(".pile.part-{name} h2")) == ["{title}"]
  expect tab.texts(css(".file-buttons .part-{name} kbd")) == ["{key}"]
}

test "a pile says what to drop on it for just as long as it's empty" {
  hints = ["the inner surface", "the solid layers", "the outer surface"].map(
    part => "Drop a card here if its biggest temperature drop is across {part}."
  )
  tab = open_tab("/")
  top = titles_in(tab, ".deck")
  expect tab.texts(css(".pile .hint p")) == hints
  tab.press("2")
  expect tab.texts(css(".pile .hint p")) == [hints[0], hints[2]]
  tab.click("Put back {top[0]}, card 1")
  expect tab.texts(css(".pile .hint p")) == hints
}

test "a card is dragged to a pile, on to another, and back to the deck" {
  tab = open_tab("/")
  top = titles_in(tab, ".deck")
  carry_top_card(tab, ".pile.part-inner ul")
  tab.pointer_up()
  wait(1s)
  expect titles_in(tab, ".pile.part-inner") == top and tab.is_visible("8 of 9 left to file")
  tab.drag(css(".pile.part-inner .face"), css(".pile.part-outer ul"))
  wait(1s)
  expect titles_in(tab, ".pile.part-outer") == top and titles_in(tab, ".pile.part-inner") == []
  tab.drag(css(".pile.part-outer .face"), css(".deck ul"))
  wait(1s)
  expect titles_in(tab, ".deck") == top and tab.is_visible("9 of 9 left to file")
}

test "Escape abandons a drag" {
  tab = open_tab("/")
  top = titles_in(tab, ".deck")
  carry_top_card(tab, ".pile.part-layers ul")
  tab.press("escape")
  tab.pointer_up()
  wait(1s)
  expect titles_in(tab, ".deck") == top and tab.is_visible("9 of 9 left to file")
}

test "a card that's put back comes up next" {
  tab = open_tab("/")
  top = titles_in(tab, ".deck")
  tab.click("File under Solid layers")
  tab.click("File under Inner surface")
  tab.click("Put back {top[0]}, card 1")
  expect titles_in(tab, ".deck") == top and titles_in(tab, ".pile.part-layers") == []
}

test "a finger drags a card, unless the touch is interrupted" {
  tab = open_tab("/")
  is_interrupted = each(false, true)
  tab.finger_down(css(".deck .face"), 140.0, 80.0)
  wait(1s)
  tab.finger_move(css(".pile.part-inner ul"), 140.0, 80.0)
  wait(100ms)
  if is_interrupted { tab.cancel_touch() } else { tab.finger_up() }
  wait(1s)
  expect tab.count(css(".pile.part-inner .face")) == (if is_interrupted { 0 } else { 1 })
}

test "a key that's pressed in the middle of a drag files no second card" {
  tab = open_tab("/")
  top = titles_in(tab, ".deck")
  carry_top_card(tab, ".pile.part-outer ul")
  tab.press("1")
  tab.pointer_up()
  wait(1s)
  expect titles_in(tab, ".pile") == top and tab.is_visible("8 of 9 left to file")
}

test "a card that's dropped above another stays above it" {
  tab = open_tab("/")
  first = titles_in(tab, ".deck")
  tab.click("File under Outer surface")
  wait(1s)
  second = titles_in(tab, ".deck")
  carry_top_card(tab, ".pile.part-outer ul")
  tab.pointer_up()
  wait(1s)
  expect titles_in(tab, ".pile.part-outer") == second + first
}

test "a number key doesn't strand a card that's being carried by the keys" {
  tab = open_tab("/")
  tab.focus(css(".deck li > button"))
  for key in ["space", "3", "space"] {
    tab.press(key)
    wait(1s)
  }

  expect tab.count(css(".holding")) == 0 and tab.is_visible("9 of 9 left to file")
  tab.press("3")
  expect tab.count(css(".pile.part-outer .face")) == 1
}

test "a screen reader can tell twins' controls apart, and they're named like any other card's" {
  (steel, pine) = (card_for(door(:steel), title: "Door"), card_for(door(:pine), title: "Door"))
  tab = staged.open_deck([steel, card_for(tent(), title: "Tent"), pine])
  file_all(tab, _ => 0)
  for name in ["Door, card 1", "Tent, card 2", "Door, card 3"] {
    expect tab.count("Move {name}") == 1 and tab.count("Put back {name}") == 1
    expect tab.count(css(".face[aria-label=\"{name}\"]")) == 1
  }

  tab.click("Put back Door, card 3")
  expect tab.texts(css(".deck .given.part-layers")) == ["Pine, 40 mm k = 0.12"]
}

const house_handle = "Move House, card 1"

const still_lifted =
  "Nothing was marked, because a card was still lifted. Check the piles, and press again."

// The house's answer is the layers, but it's under the inner surface. The other eight are right.
fn open_with_misfiled_house() -> BrowserTab {
  others = List.filled_by(8, at => card_for(if at % 2 == 0 { tent() } else { vault_door() }))
  staged.open_filed([placed(card_for(house_wall(), title: "House"), :inner)] + filed_right(others))
}

fn carry_house_by_keys(tab: BrowserTab) {
  tab.focus(house_handle)
  for key in ["space", "right"] { tab.press(key) }
}

test "a click or a tap on Mark marks nothing while a card is lifted, and says why" {
  set_time_limit(2m)
  tab = open_with_misfiled_house()
  carry_house_by_keys(tab)
  if each(false, true) { tab.tap("Mark my sort") } else { tab.click("Mark my sort") }
  wait(1s)
  expect tab.count(css(".score, .mark")) == 0 and tab.is_visible(still_lifted)
  tab.click("Progress")
  expect tab.count(css("tbody tr:has(.pips)")) == 0
}

test "once a lifted card is put down or sent back, one click marks the piles" {
  set_time_limit(2m)
  (key, score) = each(("space", "9 of 9 right"), ("escape", "8 of 9 right"))
  tab = open_with_misfiled_house()
  carry_house_by_keys(tab)
  tab.press(key)
  tab.click("Mark my sort")
  expect tab.texts(css(".score")) == ["{score}"]
  tab.click("Progress")
  expect tab.count(css("tbody tr:has(.pips)")) == 1
}

type Lift = keys | tapped_handle | mouse | finger
type Press = mouse | finger | enter | space | screen_reader

// A tapped handle lifts the house where it is. The others carry it to the layers.
fn lift_house(tab: BrowserTab, lift: Lift) {
  (house, layers) = (css("[aria-label^=House]"), css(".pile.part-layers ul"))
  match lift {
    :keys => carry_house_by_keys(tab)
    :tapped_handle => tab.tap(house_handle)
    :mouse => {
      tab.point_at(house, 140.0, 80.0)
      tab.pointer_down()
      tab.point_at(layers, 140.0, 80.0)
    }
    :finger => {
      tab.finger_down(house, 140.0, 80.0)
      wait(1s)
      tab.finger_move(layers, 140.0, 80.0)
    }
  }

  wait(100ms)
  expect tab.count(css(".holding")) == 1
}

fn let_go(tab: BrowserTab, lift: Lift) {
  match lift {
    :keys | :tapped_handle => tab.press("escape")
    :mouse => tab.pointer_up()
    :finger => tab.finger_up()
  }
}

fn press_mark(tab: BrowserTab, press: Press, meanwhile: fn()) {
  key = if press == :enter { "enter" } else { "space" }
  match press {
    :mouse => {
      tab.point_at("Mark my sort", 60.0, 20.0)
      tab.pointer_down()
      meanwhile()
      tab.pointer_up()
    }
    :finger => {
      tab.finger_down("Mark my sort", 60.0, 20.0, finger: 2)
      meanwhile()
      tab.finger_up(finger: 2)
    }
    :enter | :space => {
      tab.focus("Mark my sort")
      tab.key_down(key)
      meanwhile()

      // A card that goes back takes the focus, and a held key would lift it again.
      if tab.is_visible("Mark my sort") { tab.focus("Mark my sort") }
      tab.key_repeat(key)
      tab.key_up(key)
    }
    // It sends a click, with no key or pointer before it.
    :screen_reader => {
      tab.fire_event("Mark my sort", "click")
      meanwhile()
    }
  }
}

// This goes by where the house is drawn, and not by the list that it's in.
fn score_as_shown(tab: BrowserTab) -> Text {
  house = tab.bounding_box(css("[aria-label^=House]"))
  if house.overlaps(tab.bounding_box(css(".pile.part-layers"))) {
    "9 of 9 right"
  } else {
    "8 of 9 right"
  }
}

test "however a card is lifted and Mark is pressed, the hand is only ever marked as it's shown" {
  set_time_limit(3m)
  (lift, press) = (Lift.all[each(0..Lift.all.size)], Press.all[each(0..Press.all.size)])
  if lift == :mouse and press == :mouse { return }
  lets_go_during_press = each(false, true)
  tab = open_with_misfiled_house()
  lift_house(tab, lift)
  press_mark(tab, press, () => if lets_go_during_press { let_go(tab, lift) })
  expect becomes_true(1s, () => tab.is_visible(still_lifted))
  expect tab.count(css(".score, .mark")) == 0

  if not lets_go_during_press { let_go(tab, lift) }
  wait(600ms)
  expect tab.count(css(".holding")) == 0
  shown = score_as_shown(tab)
  press_mark(tab, press, () => {})
  expect tab.texts(css(".score")) == [shown]
  expect becomes_true(1s, () => not tab.is_visible(still_lifted))
}

test "a card that's lifted in the middle of a press stops it too" {
  set_time_limit(2m)
  tab = open_with_misfiled_house()
  (press, lift) = each((Press.space, Lift.finger), (Press.mouse, Lift.keys))
  press_mark(tab, press, () => {
    lift_house(tab, lift)

    // Lifting a card opens a place in the deck, which moves the button.
    if press == :mouse { tab.point_at("Mark my sort", 60.0, 20.0) }
  })

  expect tab.count(css(".score, .mark")) == 0 and tab.is_visible(still_lifted)
}

// The button is at the foot of the screen, just where the reason will be.
test "on a phone, the card that went back and the reason are both in sight after a slow tap" {
  set_time_limit(2m)
  tab = open_with_misfiled_house()
  tab.resize(390, 660)
  carry_house_by_keys(tab)
  wait(500ms)
  tab.scroll_by(css("html"), 0.0, -5000.0)
  wait(500ms)
  tab.finger_down("Mark my sort", each(60.0, 260.0, 295.0), 20.0)
  wait(250ms)
  tab.finger_up()
  wait(1s)
  for target in ["{house_handle}", css("[data-kind=warning]", showing: still_lifted)] {
    box = tab.bounding_box(target)
    expect 0.0 <= box.y and box.y + box.height <= 660.0
  }
}
