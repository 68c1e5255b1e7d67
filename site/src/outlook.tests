import test_tabs { BrowserTab, css, open_tab }
import ./sorts { all_under_layers, capillaries_in, doors_in, scoring }
import ./staged { mark_next }

with test_tabs

fn needs(tab: BrowserTab) -> List<Text> { tab.texts(css(".needs p")) }

test "the first screen gives the goal in one sentence" {
  expect open_tab("/").texts(css(".goal")) == [
    "To finish, get at least 8 right in two hands in a row, and overcome any mistakes that the page finds.",
  ]
}

test "the feedback says just what's still needed" {
  set_time_limit(2m)
  tab = open_tab("/")
  two = "you need two hands in a row, each with at least 8 right."
  another = "you need another hand with at least 8 right, straight after this one."
  for (sort, words) in [
    (scoring(8), "To finish, {another}"),
    (scoring(7), "To finish, {two}"),
    (
      doors_in([:layers, :layers]),
      "To finish, you need to overcome the mistake that's open, and {two}",
    ),
    (
      capillaries_in([:outer]),
      "To finish, you need to overcome the 2 mistakes that are open, and {another}",
    ),
  ] {
    mark_next(tab, sort)
    expect needs(tab) == [words]
  }
}

test "once the student has finished, nothing more is asked of them" {
  set_time_limit(2m)
  tab = open_tab("/")
  for sort in [scoring(9), scoring(9), all_under_layers()] { mark_next(tab, sort) }
  expect tab.texts(css(".needs h2")) == ["You finished in 2 hands"]
  expect not tab.screen().contains("To finish")
  tab.click("Deal the next hand")
  expect tab.texts(css(".goal")) == ["You finished in 2 hands, so these are for practice."]
}

test "a staged hand counts toward the finish, as one that's dealt does" {
  expect needs(staged.open_marked(scoring(8)))
    == ["To finish, you need another hand with at least 8 right, straight after this one."]
}
