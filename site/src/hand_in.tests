import test_tabs { BrowserTab, becomes_true, css, wait }
import ./lifting { Lift, let_go, lift_card }
import ./samples { card_for, house_wall, tent, vault_door }
import ./sorts { filed_right, placed }
import ./staged

with test_tabs

const house_handle = "Move House, card 1"

const still_lifted =
  "Nothing was marked, because a card was still lifted. Check the piles, and press again."

// The house's answer is the layers, but it's under the inner surface. The other eight are right.
fn open_with_misfiled_house() -> BrowserTab {
  others = List.filled_by(8, at => card_for(if at % 2 == 0 { tent() } else { vault_door() }))
  staged.open_filed([placed(card_for(house_wall(), title: "House"), :inner)] + filed_right(others))
}

fn lift_house(tab: BrowserTab, lift: Lift) { lift_card(tab, lift, :layers, from: :inner) }

test "a click or a tap on Mark marks nothing while a card is lifted, and says why" {
  set_time_limit(2m)
  tab = open_with_misfiled_house()
  lift_house(tab, :keys)
  if each(false, true) { tab.tap("Mark my sort") } else { tab.click("Mark my sort") }
  wait(1s)
  expect tab.count(css(".score, .mark")) == 0 and tab.is_visible(still_lifted)
  tab.click("Progress")
  expect tab.count(css("tbody tr:has(.pips)")) == 0
}

test "once a lifted card is put down or sent back, one click marks the piles" {
  set_time_limit(2m)
  (key, score) = each(("space", "9 of 9 right"), ("escape", "8 of 9 right"))
  tab = open_with_misfiled_house()
  lift_house(tab, :keys)
  tab.press(key)
  tab.click("Mark my sort")
  expect tab.texts(css(".score")) == ["{score}"]
  tab.click("Progress")
  expect tab.count(css("tbody tr:has(.pips)")) == 1
}

type Press = mouse | finger | enter | space | screen_reader

fn press_mark(tab: BrowserTab, press: Press, meanwhile: fn()) {
  key = if press == :enter { "enter" } else { "space" }
  match press {
    :mouse => {
      tab.point_at("Mark my sort", 60.0, 20.0)
      tab.pointer_down()
      meanwhile()
      tab.pointer_up()
    }
    :finger => {
      tab.finger_down("Mark my sort", 60.0, 20.0, finger: 2)
      meanwhile()
      tab.finger_up(finger: 2)
    }
    :enter | :space => {
      tab.focus("Mark my sort")
      tab.key_down(key)
      meanwhile()

      // A card that goes back takes the focus, and a held key would lift it again.
      if tab.is_visible("Mark my sort") { tab.focus("Mark my sort") }
      tab.key_repeat(key)
      tab.key_up(key)
    }
    // It sends a click, with no key or pointer before it.
    :screen_reader => {
      tab.fire_event("Mark my sort", "click")
      meanwhile()
    }
  }
}

// This goes by where the house is drawn, and not by the list that it's in.
fn score_as_shown(tab: BrowserTab) -> Text {
  house = tab.bounding_box(css("[aria-label^=House]"))
  if house.overlaps(tab.bounding_box(css(".pile.part-layers"))) {
    "9 of 9 right"
  } else {
    "8 of 9 right"
  }
}

test "however a card is lifted and Mark is pressed, the hand is only ever marked as it's shown" {
  set_time_limit(3m)
  (lift, press) = (Lift.all[each(0..Lift.all.size)], Press.all[each(0..Press.all.size)])
  if lift == :mouse and press == :mouse { return }
  lets_go_during_press = each(false, true)
  tab = open_with_misfiled_house()
  lift_house(tab, lift)
  press_mark(tab, press, () => if lets_go_during_press { let_go(tab, lift) })
  expect becomes_true(1s, () => tab.is_visible(still_lifted))
  expect tab.count(css(".score, .mark")) == 0

  if not lets_go_during_press { let_go(tab, lift) }
  wait(600ms)
  expect tab.count(css(".holding")) == 0
  shown = score_as_shown(tab)
  press_mark(tab, press, () => {})
  expect tab.texts(css(".score")) == [shown]
  expect becomes_true(1s, () => not tab.is_visible(still_lifted))
}

test "a card that's lifted in the middle of a press stops it too" {
  set_time_limit(2m)
  tab = open_with_misfiled_house()
  (press, lift) = each((Press.space, Lift.finger), (Press.mouse, Lift.keys))
  press_mark(tab, press, () => {
    lift_house(tab, lift)

    // Lifting a card opens a place in the deck, which moves the button.
    if press == :mouse { tab.point_at("Mark my sort", 60.0, 20.0) }
  })

  expect tab.count(css(".score, .mark")) == 0 and tab.is_visible(still_lifted)
}

test "a click elsewhere that sends a lifted card back doesn't stop the next press" {
  set_time_limit(2m)
  tab = open_with_misfiled_house()
  lift_house(tab, :keys)
  tab.click(css(".question h2"))
  wait(600ms)
  press_mark(tab, :screen_reader, () => {})
  expect tab.texts(css(".score")) == ["8 of 9 right"]
}

// The button is at the foot of the screen, just where the reason will be.
test "on a phone, the card that went back and the reason are both in sight after a slow tap" {
  set_time_limit(2m)
  tab = open_with_misfiled_house()
  tab.resize(390, 660)
  lift_house(tab, :keys)
  wait(500ms)
  tab.scroll_by(css("html"), 0.0, -5000.0)
  wait(500ms)
  tab.finger_down("Mark my sort", each(60.0, 260.0, 295.0), 20.0)
  wait(250ms)
  tab.finger_up()
  wait(1s)
  for target in ["{house_handle}", css("[data-kind=warning]", showing: still_lifted)] {
    box = tab.bounding_box(target)
    expect 0.0 <= box.y and box.y + box.height <= 660.0
  }
}
