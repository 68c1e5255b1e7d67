import json
import test_tabs { css, open_tab }
import ./pupil { file_all }
import ./session { Session }
import ./sorts { play }
import ./staged

with test_tabs

test "each marked hand is listed once, with its own score and diagnosis" {
  set_time_limit(2m)
  tab = open_tab("/")
  right = file_all(tab, _ => 1).count(card => card.right_pile() == 1)
  tab.click("Mark my sort")
  tab.click("Deal the next hand")
  file_all(tab, card => card.right_pile())
  tab.click("Mark my sort")
  tab.reload()
  tab.click("Progress")
  expect tab.texts(css("tbody tr:has(.pips)"))
    == ["2 9 Sorted by resistance", "1 {right} “Only solids resist heat”"]
  expect tab.is_visible("{9 + right} of 18 cards right in all")
    and tab.count(css(".lit")) == 9 + right
}

test "60 hands are listed 25 to a page, newest first, and the finish is still the first two" {
  set_time_limit(2m)
  var session = Session(0)
  play(edit session, card => card.answer())
  for seed in 1..60 {
    expect session.apply(:deal_next(seed), copy session)
    play(edit session, card => card.answer())
  }

  tab = staged.open_saved(json.encode(session))
  tab.click("Progress")
  expect tab.texts(css("tbody tr:has(.pips)"))
    == List.filled_by(25, row => "{60 - row} 9 Sorted by resistance")
  expect tab.is_visible("Page 3") and not tab.is_visible("Page 4")
  expect tab.is_visible("540 of 540 cards right in all")
  expect tab.texts(css("dialog .certificate dd")) == ["2", "18 of 18", "0"]
}

test "starting over asks first, and then leaves nothing" {
  set_time_limit(2m)
  tab = open_tab("/")
  file_all(tab, _ => 1)
  tab.click("Mark my sort")
  tab.click("Progress")
  tab.click("Start over")
  tab.click("Cancel")
  expect tab.count(css(".pips")) == 1
  tab.click("Start over")
  tab.click("Erase")
  expect tab.is_visible("Hand 1") and tab.is_visible("9 of 9 left to file")
  tab.click("Progress")
  expect tab.has_text(css("dialog"), "Once you've had a hand marked")
}
