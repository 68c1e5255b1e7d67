import test_tabs { css, open_tab }
import ./pupil { file_all }

with test_tabs

test "a student goes by thickness, learns better, and gets the next hands right" {
  set_time_limit(2m)
  tab = open_tab("/")
  file_all(tab, card => card.pile_by_thickness())
  tab.click("Mark my sort")
  expect tab.count(css(".belief")) == 1
  for number in 2..=6 {
    tab.click("Deal the next hand")
    expect tab.is_visible("Hand {number}") and tab.is_visible("9 of 9 left to file")
    cards = file_all(tab, card => card.right_pile())
    if number == 2 {
      expect cards.count(card => card.pile_by_thickness() != card.right_pile()) >= 2
    }

    for card in cards {
      parts = card.resistances().sorted()
      expect parts[2] / parts[1] > 1.4999
    }

    tab.click("Mark my sort")
    expect tab.texts(css(".score")) == ["9 of 9 right"] and tab.count(css(".belief")) == 0
  }
}

test "dealing from the foot of the review goes back to the top" {
  tab = open_tab("/")
  tab.resize(390, 700)
  file_all(tab, _ => 0)
  tab.click("Mark my sort")
  tab.click("On to hand 2")
  expect tab.bounding_box(css(".masthead")).y == 0.0 and tab.is_focused(css("main"))
}
