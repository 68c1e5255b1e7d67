import test_tabs { css }
import ./dealer
import ./mistakes { Mistake }
import ./pupil { working_of }
import ./samples { card_for, furnace_door }
import ./sorts { filed_by, placed }
import ./staged

with test_tabs

// At 455 °C, radiation alone would give the door's outer face an h of about 29.
test "a furnace door is marked by its printed h, and the sheet says that radiation is left out" {
  tab = staged.open_marked([placed(card_for(furnace_door()), :outer)])
  expect tab.texts(css(".mark")) == ["You chose the outer surface, which is right."]
  expect tab.texts(css(".largest span")) == ["outer 91%"]
  expect tab.texts(css(".at-face")) == ["457.0°", "455.3°"]
  tab.click("Formulas")
  for words in [
    "Radiation is left out",
    "take each h as it's printed",
    "A real surface that's very hot radiates too, and so resists less than it does on its card.",
  ] {
    expect tab.has_text(css(".help"), words)
  }
}

// No card's h depends on its temperatures, so none can allow for radiation.
test "every screen that speaks of radiation says that it's left out, whatever the diagnosis" {
  set_time_limit(2m)
  mistake = Mistake.all[each(0..Mistake.all.size)]
  cards = dealer.deal(Int(mistake), [mistake])
  var screens: List<Text> = [staged.open_deck(cards).screen()]
  tab = staged.open_marked(filed_by(mistake, cards))
  screens.push(tab.screen())
  for button in [working_of(1), css("[aria-label=Progress]"), css("[aria-label=Formulas]")] {
    tab.click(button)
    screens.push(tab.screen())
    tab.click("Close")
  }

  sentences = screens.join("\n").replace(". ", ".\n")
  expect sentences.lines().filter(sentence => sentence.lower_ascii().contains("radia")) == [
    "Radiation is left out, so take each h as it's printed.",
    "A real surface that's very hot radiates too, and so resists less than it does on its card.",
  ]
}
