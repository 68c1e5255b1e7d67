import test_tabs { BrowserTab, css, open_tab }
import ./dealer
import ./pupil { file_all, in_review_order }
import ./samples { house_wall, silicone_tube, tent, vault_door }
import ./sorts { filed, filed_by, filed_right }
import ./staged { open_marked }

with test_tabs

// Every mistake whose name is anywhere on the page.
fn mentioned(tab: BrowserTab) -> List<Mistake> {
  screen = tab.screen()
  Mistake.all.filter(mistake => screen.contains(lessons.belief(mistake)))
}

fn tiles(tab: BrowserTab, label: Str) -> List<Int> {
  words: List<Text> = ["in", "solid", "out"]
  tab.texts(css("ol[aria-label*=\"{label}\"] li")).filter_map(word => words.find(word))
}

test "a perfect sort has no misconception named anywhere" {
  tab = open_tab("/")
  file_all(tab, card => card.right_pile())
  tab.click("Mark my sort")
  expect tab.texts(css(".score")) == ["9 of 9 right"]
    and tab.is_visible("You sorted by resistance.")
  expect mentioned(tab) == []
}

test "sorting by thickness is diagnosed, with the evidence for it" {
  tab = open_tab("/")
  dealt = file_all(tab, card => card.pile_by_thickness())
  tab.click("Mark my sort")
  cards = in_review_order(dealt, card => card.pile_by_thickness() == card.right_pile())
  right = cards.count(card => card.pile_by_thickness() == card.right_pile())
  expect mentioned(tab) == [:thickest] and tab.is_visible("You sorted as if")
  expect tab.texts(css(".score")) == ["{right} of 9 right"]
  expect tab.texts(css(".tally"))[1..3]
    == ["The correct rule {right} of 9", "“The thickest layer matters most” 9 of 9"]
  expect tiles(tab, "Your sort") == cards.map(card => card.pile_by_thickness())
  expect tiles(tab, "thickest") == cards.map(card => card.pile_by_thickness())
  expect tiles(tab, "correct") == cards.map(card => card.right_pile())
  expect tab.count(css("ol[aria-label*=correct] .agrees")) == right
}

test "filing everything under the layers is diagnosed" {
  tab = open_tab("/")
  file_all(tab, _ => 1)
  tab.click("Mark my sort")
  expect mentioned(tab) == [:only_solids]
}

test "a sort that's wrong in no known way isn't given a name" {
  tab = open_tab("/")
  file_all(tab, card => (card.right_pile() + 1) % 3)
  tab.click("Mark my sort")
  expect tab.texts(css(".score")) == ["0 of 9 right"]
  expect mentioned(tab) == [] and tab.is_visible("No mistaken rule stands out.")
}

test "a lead of one card is only called a hint" {
  tab = open_marked(
    filed(1, vault_door(), :layers) + filed(1, tent(), :inner) + filed(1, house_wall(), :layers)
  )
  expect mentioned(tab) == [:thickest] and tab.is_visible("By a single card, your sort hints at")
}

test "a rule that only ties with the correct one isn't named" {
  tab = open_marked(
    filed(1, vault_door(), :layers)
      + filed(1, vault_door(), :outer)
      + filed(1, tent(), :inner)
      + filed(1, house_wall(), :layers)
  )
  expect mentioned(tab) == []
  expect tab.texts(css(".tally"))[1..]
    == ["The correct rule 3 of 4", "The best of 7 mistaken rules 3 of 4"]
}

test "rules that fit equally well are both named" {
  tab = open_marked(filed(2, vault_door(), :layers) + filed(1, house_wall(), :layers))
  expect mentioned(tab) == [:thickest, :only_solids]
  expect tab.is_visible("2 rules fit your sort equally well")
  tab.click("Progress")
  expect tab.texts(css("tbody tr:has(.pips)"))
    == ["1 1 “The thickest layer matters most” or “Only solids resist heat”"]
}

test "after a tie, the next hand is promised to tell the rules apart" {
  tab = open_marked(filed(2, vault_door(), :layers) + filed(7, house_wall(), :layers))
  expect tab.texts(css(".score")) == ["7 of 9 right"]
  expect tab.texts(css(".belief"))
    == ["“The thickest layer matters most.”", "“Only solids resist heat.”"]
  expect tab.texts(css(".next > *"))
    == ["Deal the next hand", "It will have cards that help to tell these rules apart."]
}

test "slips that no rule explains get the general advice" {
  tab = open_marked(
    filed(2, house_wall(), :outer) + filed(3, house_wall(), :layers) + filed(4, tent(), :inner)
  )
  expect tab.texts(css(".score")) == ["7 of 9 right"]
  expect tab.texts(css(".lesson h2")) == ["No mistaken rule stands out."] and mentioned(tab) == []
  expect tab.texts(css(".advice"))
    == ["For a flat wall, compare three numbers: 1/h inside, the sum of L/k, and 1/h outside."]
}

// The belief in full, and words that only its flaw and its advice have.
table lesson_words(mistake: Mistake) -> (Str, Str, Str) {
  :thickest    => ("The thickest layer matters most", "20 mm or more", "divide each thickness")
  :insulator   => ("A poor conductor always wins", "0.3 or less", "divide each thickness")
  :only_solids => ("Only solids resist heat", "the solid every time", "each side first")
  :lowest_h    => ("The side with the lowest h always wins", "never weighs it", "the lower h")
  :highest_h   => ("A bigger h resists more", "the larger h", "upside down")
  :hot_side    => ("Heat is held up on the hot side", "meets first", "Cover up")
  :flat_pipe   => ("A pipe is just a rolled-up wall", "a narrow pipe", "its diameter")
}

test "each mistake gets its own name and lesson, and no other is named" {
  set_time_limit(2m)
  mistake = Mistake.all[each(0..Mistake.all.size)]
  tab = open_marked(filed_by(mistake, dealer.deal(1, [mistake])))
  (belief, flaw, advice) = lesson_words(mistake)
  expect tab.texts(css(".belief")) == ["“{belief}.”"] and mentioned(tab) == [mistake]
  expect tab.has_text(css(".belief + p"), flaw) and tab.has_text(css(".advice"), advice)
  expect tab.is_visible("It will have cards where this rule leads you astray.")
}

// Its resistances are 0.133, 1.43 and 0.884.
test "a student who files a tube under its outer surface is advised to weigh its layers too" {
  tube = silicone_tube(1.2, 2000.0, 3.0, 50.0)
  tab = open_marked(
    filed(1, tube, :outer) + filed(1, tent(), :inner) + filed(1, house_wall(), :layers)
  )
  expect mentioned(tab).has(:flat_pipe)
  advice = tab.texts(css(".advice")).filter(text => text.starts_with("For a pipe,"))
  expect advice.size == 1 and advice[0].contains("layer")
  expect advice[0].split_text(". ").list().size <= 2
}

test "a lead of two cards is more than a hint, and the runner-up stays anonymous" {
  tab = open_marked(filed(2, vault_door(), :layers) + filed(1, tent(), :inner))
  expect mentioned(tab) == [:thickest] and tab.is_visible("You sorted as if")
  expect tab.texts(css(".tally")).last() == "The best of 6 other mistaken rules 2 of 3"
}

// The dealer gives each suspect two cards to get wrong, so one of them is never enough.
test "one slip is neither a misconception nor a perfect sort" {
  cards = dealer.deal(1, Mistake.all)
  slip = cards.find_where(card => Mistake.thickest.is_tested_by(card)) else panic("none tests it")
  var sort = filed_right(cards)
  sort[slip].pile = Mistake.thickest.pick(cards[slip])
  tab = open_marked(sort)
  expect tab.texts(css(".lesson h2")) == ["No mistaken rule stands out."]
  expect tab.is_visible("It will test the mistakes that are hardest to rule out.")
  tab.click("Progress")
  expect tab.texts(css("tbody tr:has(.pips)")) == ["1 8 No mistaken rule stood out"]
  expect mentioned(tab) == []
}

test "a lead of one card is still only a hint when two rules share it, and on the record" {
  tab = open_marked(filed(1, vault_door(), :layers) + filed(1, house_wall(), :layers))
  expect tab.has_text(css(".finding"), "your sort hints at")
  tab.click("Progress")
  expect tab.has_text(css("tbody"), "A hint of")
}

// Going by thickness gets each vault door wrong. Only a tent tells that from blaming every solid.
test "a diagnosis is called a hint just when it leads by one card, wherever it's shown" {
  set_time_limit(2m)
  (lead, tents, deals_again) = (each(1, 2), each(0, 1), each(false, true))
  tab = open_marked(
    filed(lead, vault_door(), :layers)
      + filed(tents, tent(), :inner)
      + filed(9 - lead - tents, house_wall(), :layers)
  )
  expect mentioned(tab).size == 2 - tents
  expect tab.has_text(css(".finding"), "hint") == (lead == 1)
  if deals_again { tab.click("Deal the next hand") }
  tab.reload()
  tab.click("Progress")
  expect tab.has_text(css("tbody"), "hint") == (lead == 1)
}
