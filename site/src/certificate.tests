import test_tabs { BrowserTab, css, open_tab, wait }
import ./dealer
import ./mistakes { Mistake }
import ./pupil { file_all, mark_perfectly, working_of }
import ./sorts { all_under_layers, capillaries_in, filed_by, filed_right, scoring }
import ./staged { mark_next }

with test_tabs

// The hands, the cards right, the number of mistakes overcome, and then those mistakes.
fn finish_in(tab: BrowserTab, within: Str) -> List<Text> {
  tab.texts(css("{within} .certificate :is(dd, li)"))
}

pub fn occasion(tab: BrowserTab) -> List<Text> { finish_in(tab, "main") }

fn on_record(tab: BrowserTab) -> List<Text> {
  tab.click("Progress")
  finish = finish_in(tab, "dialog")
  tab.click("Close")
  finish
}

pub fn listed(tab: BrowserTab) -> List<Text> { tab.texts(css(".outlook li")) }

type Distraction = nothing | reload | second_tab | sliders

// Returns the tab to go on in.
fn distract(take tab: BrowserTab, distraction: Distraction) -> BrowserTab {
  match distraction {
    :nothing => {}
    :reload => tab.reload()
    :second_tab => return open_tab("/")
    :sliders => {
      tab.click(working_of(1))
      tab.type("Inner h", "0")
      tab.click("Close")
    }
  }

  tab
}

test "a student goes by thickness, and finishes with two perfect hands, whatever they do between" {
  set_time_limit(3m)
  distraction = Distraction.all[each(0..Distraction.all.size)]
  var tab = open_tab("/")
  first = file_all(tab, card => card.pile_by_thickness())
  right = first.count(card => card.pile_by_thickness() == card.right_pile())
  tab.click("Mark my sort")
  tab = distract(tab, distraction)
  expect listed(tab) == ["“The thickest layer matters most” Open, 0 of 4"]
  tab.click("Deal the next hand")
  second = file_all(tab, card => card.right_pile())
  times_tested = second.count(card => card.pile_by_thickness() != card.right_pile())
  tab.click("Mark my sort")
  tab = distract(tab, distraction)
  status = if times_tested >= 4 { "Overcome in hand 2" } else { "Open, {times_tested} of 4" }
  expect listed(tab) == ["“The thickest layer matters most” {status}"]
  expect occasion(tab) == [] and on_record(tab) == []
  expect tab.has_text(css(".needs"), "you need another hand with at least 8 right")
  mark_perfectly(tab)
  tab = distract(tab, distraction)
  expect occasion(tab) == ["3", "{right + 18} of 27", "1", "“The thickest layer matters most”"]
  expect on_record(tab) == occasion(tab)
  expect tab.texts(css(".certificate dt")) == ["Hands taken", "Cards right", "Mistakes overcome"]
}

test "a finish with no mistakes says so, and only in the feedback says where it's kept" {
  set_time_limit(2m)
  tab = open_tab("/")
  for _ in 0..2 { mark_perfectly(tab) }
  none_named = "No mistake was named on the way, so there was none to overcome."
  expect tab.texts(css("main .certificate dl ~ p"))
    == [none_named, "This is kept in Progress, for you to show your teacher."]
  tab.click("Progress")
  expect tab.texts(css("dialog .certificate dl ~ p")) == [none_named]
}

test "a hand counts once when two tabs both mark it, and both deal the next" {
  set_time_limit(2m)
  tab = open_tab("/")
  file_all(tab, card => card.right_pile())
  other = open_tab("/")
  unmarked = tab.stored(:local, "session")
  other.click("Mark my sort")
  marked = tab.stored(:local, "session")
  other.click("Deal the next hand")
  dealt = tab.stored(:local, "session")
  for (seen, latest, button) in [
    (unmarked, marked, "Mark my sort"),
    (unmarked, dealt, "Mark my sort"),
    (marked, dealt, "Deal the next hand"),
  ] {
    tab.store(:local, "session", seen)
    tab.store(:local, "session", latest, is_heard: false)
    wait(1s)
    tab.click(button)
    expect tab.stored(:local, "session") == latest and on_record(tab) == []
  }

  mark_perfectly(tab)
  expect occasion(tab) == ["2", "18 of 18", "0"]
}

test "the finish stays as it was through later hands, until the student starts over" {
  set_time_limit(2m)
  tab = open_tab("/")
  for right in [9, 7, 8] {
    mark_next(tab, scoring(right))
    expect occasion(tab) == [] and on_record(tab) == []
  }

  mark_next(tab, scoring(8))
  expect occasion(tab) == ["4", "32 of 36", "0"] and listed(tab) == []
  mark_next(tab, all_under_layers())
  expect listed(tab) == ["“Only solids resist heat” Open, 0 of 4"]
  expect occasion(tab) == [] and on_record(tab) == ["4", "32 of 36", "0"]
  for _ in 0..2 { mark_perfectly(tab) }
  expect listed(tab) == ["“Only solids resist heat” Overcome in hand 6"]
  expect occasion(tab) == [] and on_record(tab) == ["4", "32 of 36", "0"]
  for button in ["Progress", "Start over", "Erase"] { tab.click(button) }
  expect on_record(tab) == []
  mark_perfectly(tab)
  expect occasion(tab) == [] and on_record(tab) == [] and listed(tab) == []
}

test "a hint has to be overcome too" {
  set_time_limit(2m)
  tab = open_tab("/")
  mark_next(tab, scoring(9))
  mark_next(tab, capillaries_in([:outer]))
  expect tab.is_visible("By a single card, your sort hints at") and occasion(tab) == []
  mark_next(tab, capillaries_in([:inner, :inner]))
  expect listed(tab) == ["“A pipe is just a rolled-up wall” Open, 2 of 4"] and occasion(tab) == []
  mark_perfectly(tab)
  expect occasion(tab) == ["4", "35 of 36", "1", "“A pipe is just a rolled-up wall”"]
}

test "a finish with all seven mistakes overcome fits a small phone" {
  set_time_limit(3m)
  tab = open_tab("/")
  tab.resize(340, 700)
  for mistake in Mistake.all {
    mark_next(tab, filed_by(mistake, dealer.deal(1, [mistake], open: Mistake.all)))
    wait(1s)
    expect not tab.overflows_horizontally(css("html"))
  }

  for _ in 0..2 {
    mark_next(tab, filed_right(dealer.deal(2, [], open: Mistake.all)))
    wait(2s)
  }

  expect occasion(tab)[2] == "7" and not tab.overflows_horizontally(css("html"))
  expect not tab.overflows_horizontally(css(".certificate"))
  tab.click("Progress")
  expect not tab.overflows_horizontally(css("dialog"))
  expect not tab.overflows_horizontally(css("dialog .certificate"))
}
