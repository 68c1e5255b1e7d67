import test_tabs { BrowserTab, css, open_tab }
import ./sorts { all_under_layers, doors_in, scoring }
import ./staged { mark_next }

with test_tabs

// The list in the feedback, once it's been seen that Progress has the same.
fn listed(tab: BrowserTab) -> List<Text> {
  rows = tab.texts(css(".outlook .mistake-list li"))
  tab.click("Progress")
  expect tab.texts(css("dialog .mistake-list li")) == rows
  tab.click("Close")
  rows
}

test "a mistake's count is shown until it's overcome, and again if it's named again" {
  set_time_limit(2m)
  tab = open_tab("/")
  for (sort, status, steps) in [
    (doors_in([:layers, :layers]), "Open, 0 of 4", 0),
    (doors_in([:outer, :outer, :inner]), "Open, 2 of 4", 2),
    (doors_in([:outer, :outer, :layers]), "Open, 0 of 4", 0),
    (doors_in([:outer, :outer]), "Open, 2 of 4", 2),
    (doors_in([:outer, :outer, :outer]), "Overcome in hand 5", 0),
    (doors_in([:layers, :outer]), "Overcome in hand 5", 0),
    (doors_in([:layers, :layers]), "Open, 0 of 4", 0),
  ] {
    mark_next(tab, sort)
    expect listed(tab) == ["“The thickest layer matters most” {status}"]
    expect tab.count(css(".steps .done")) == steps
  }
}

test "only named mistakes are listed, and the list is no part of this hand's diagnosis" {
  set_time_limit(2m)
  tab = open_tab("/")
  mark_next(tab, scoring(7))
  expect listed(tab) == []
  mark_next(tab, all_under_layers())
  mark_next(tab, doors_in([:layers, :layers]))
  expect listed(tab)
    == ["“The thickest layer matters most” Open, 0 of 4", "“Only solids resist heat” Open, 0 of 4"]
  expect tab.has_text(css(".verdict"), "thickest")
    and not tab.has_text(css(".verdict"), "Only solids")
}
