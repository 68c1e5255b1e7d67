import test_tabs { css, open_tab, wait }
import ./lifting { lift_card }
import ./pupil { file_all, titles_in }
import ./samples { card_for, door, tent }
import ./staged

with test_tabs

test "the buttons file the top card, and the newest lies on top" {
  tab = open_tab("/")
  expect tab.is_visible("9 of 9 left to file")
  cards = file_all(tab, _ => 2)
  expect titles_in(tab, ".pile.part-outer") == cards.map(card => card.title).reversed()
  expect cards.size == 9 and tab.is_visible("0 of 9 left to file")
}

// The other tests find these by their classes and hidden labels, which a student doesn't see.
test "the words on a button and its key name the pile that the card goes to" {
  tab = open_tab("/")
  (name, title, key) = each(
    ("inner", "Inner surface", 1),
    ("layers", "Solid layers", 2),
    ("outer", "Outer surface", 3),
  )
  top = titles_in(tab, ".deck")
  tab.click(css(".file-buttons button", showing: title))
  expect titles_in(tab, ".pile.part-{name}") == top
  expect tab.texts(css(".pile.part-{name} h2")) == ["{title}"]
  expect tab.texts(css(".file-buttons .part-{name} kbd")) == ["{key}"]
}

test "a pile says what to drop on it for just as long as it's empty" {
  hints = ["the inner surface", "the solid layers", "the outer surface"].map(
    part => "Drop a card here if its biggest temperature drop is across {part}."
  )
  tab = open_tab("/")
  top = titles_in(tab, ".deck")
  expect tab.texts(css(".pile .hint p")) == hints
  tab.press("2")
  expect tab.texts(css(".pile .hint p")) == [hints[0], hints[2]]
  tab.click("Put back {top[0]}, card 1")
  expect tab.texts(css(".pile .hint p")) == hints
}

test "a card is dragged to a pile, on to another, and back to the deck" {
  tab = open_tab("/")
  top = titles_in(tab, ".deck")
  lift_card(tab, :mouse, :inner)
  tab.pointer_up()
  wait(1s)
  expect titles_in(tab, ".pile.part-inner") == top and tab.is_visible("8 of 9 left to file")
  tab.drag(css(".pile.part-inner .face"), css(".pile.part-outer ul"))
  wait(1s)
  expect titles_in(tab, ".pile.part-outer") == top and titles_in(tab, ".pile.part-inner") == []
  tab.drag(css(".pile.part-outer .face"), css(".deck ul"))
  wait(1s)
  expect titles_in(tab, ".deck") == top and tab.is_visible("9 of 9 left to file")
}

test "Escape abandons a drag" {
  tab = open_tab("/")
  top = titles_in(tab, ".deck")
  lift_card(tab, :mouse, :layers)
  tab.press("escape")
  tab.pointer_up()
  wait(1s)
  expect titles_in(tab, ".deck") == top and tab.is_visible("9 of 9 left to file")
}

test "a card that's put back comes up next" {
  tab = open_tab("/")
  top = titles_in(tab, ".deck")
  tab.click("File under Solid layers")
  tab.click("File under Inner surface")
  tab.click("Put back {top[0]}, card 1")
  expect titles_in(tab, ".deck") == top and titles_in(tab, ".pile.part-layers") == []
}

test "a finger drags a card, unless the touch is interrupted" {
  tab = open_tab("/")
  is_interrupted = each(false, true)
  lift_card(tab, :finger, :inner)
  if is_interrupted { tab.cancel_touch() } else { tab.finger_up() }
  wait(1s)
  expect tab.count(css(".pile.part-inner .face")) == (if is_interrupted { 0 } else { 1 })
}

test "a key that's pressed in the middle of a drag files no second card" {
  tab = open_tab("/")
  top = titles_in(tab, ".deck")
  lift_card(tab, :mouse, :outer)
  tab.press("1")
  tab.pointer_up()
  wait(1s)
  expect titles_in(tab, ".pile") == top and tab.is_visible("8 of 9 left to file")
}

test "a card that's dropped above another stays above it" {
  tab = open_tab("/")
  first = titles_in(tab, ".deck")
  tab.click("File under Outer surface")
  wait(1s)
  second = titles_in(tab, ".deck")
  lift_card(tab, :mouse, :outer)
  tab.pointer_up()
  wait(1s)
  expect titles_in(tab, ".pile.part-outer") == second + first
}

test "a number key doesn't strand a card that's being carried by the keys" {
  tab = open_tab("/")
  tab.focus(css(".deck li > button"))
  for key in ["space", "3", "space"] {
    tab.press(key)
    wait(1s)
  }

  expect tab.count(css(".holding")) == 0 and tab.is_visible("9 of 9 left to file")
  tab.press("3")
  expect tab.count(css(".pile.part-outer .face")) == 1
}

test "a screen reader can tell twins' controls apart, and they're named like any other card's" {
  (steel, pine) = (card_for(door(:steel), title: "Door"), card_for(door(:pine), title: "Door"))
  tab = staged.open_deck([steel, card_for(tent(), title: "Tent"), pine])
  file_all(tab, _ => 0)
  for name in ["Door, card 1", "Tent, card 2", "Door, card 3"] {
    expect tab.count("Move {name}") == 1 and tab.count("Put back {name}") == 1
    expect tab.count(css(".face[aria-label=\"{name}\"]")) == 1
  }

  tab.click("Put back Door, card 3")
  expect tab.texts(css(".deck .given.part-layers")) == ["Pine, 40 mm k = 0.12"]
}
