import test_tabs { BrowserTab, css }
import ./samples { capillary, card_for, condenser_tube, house_wall, tent, vault_door }
import ./sorts { filed_under, hand_of, placed }
import ./staged

with test_tabs

fn open_working(assembly: Assembly) -> BrowserTab {
  cards = [card_for(assembly), card_for(tent(), title: "Tent")]
  tab = staged.open_marked(filed_under(:layers, cards))
  tab.click("See the working for Sample")
  tab
}

test "the working lists each resistance and its drop" {
  tab = open_working(house_wall())
  expect tab.texts(css("dialog tbody tr")) == [
    "Inner surface 1 / 10 0.100 1.0°",
    "Mineral wool 0.1 / 0.04 2.50 25.0°",
    "Brick 0.18 / 0.72 0.250 2.5°",
    "Outer surface 1 / 20 0.0500 0.5°",
  ]
  expect tab.is_visible(
    "29° across a total of 2.90 m²·K/W drives 10.0 W out through each square meter."
  )
  tab.press("escape")
  expect tab.count(css("dialog")) == 0
}

test "a scaled tube's mark, size and working all go by the same diameters" {
  tab = open_working(condenser_tube())
  expect tab.texts(css("dialog tbody tr")) == [
    "Inner surface 1 / (2000 × π × 0.02) 0.00796 14.0°",
    "Limescale ln(20.6 / 20) / (2π × 1.2) 0.00392 6.9°",
    "Copper ln(23 / 20.6) / (2π × 400) 0.0000438 0.1°",
    "Outer surface 1 / (6000 × π × 0.023) 0.00231 4.1°",
  ]
  expect tab.is_visible(
    "25° across a total of 0.0142 m·K/W drives 1757 W in through each meter of pipe."
  )
  tab.click("Close")
  expect tab.texts(css("#card-1 .mark"))
    == ["You chose the solid layers, but the inner surface resists 2.0 times as much."]
  expect tab.texts(css("#card-1 .pipe-end p"))
    == ["Outer diameter 23 mm", "The outer surface has 1.2 times the area of the inner."]
}

test "changing the numbers redraws the copy, and leaves the card and its mark alone" {
  tab = open_working(house_wall())
  saved = tab.stored(:local, "session")
  tab.type("Material of layer 1", "glass")
  tab.type("Inner h", "0")
  expect tab.texts(css("dialog .share b")) == ["16.1°", "11.3°", "1.6°"]
  tab.type("Thickness of layer 2", "20")
  expect tab.is_visible("With these numbers, the inner surface resists most.")
  tab.type("Outer h", "1")
  expect tab.texts(css("dialog tbody tr"))[2..]
    == ["Brick 0.01 / 0.72 0.0139 0.4°", "Outer surface 1 / 2.5 0.400 11.4°"]
  expect tab.is_visible("That's a near tie, so it would never be dealt.")
  expect tab.stored(:local, "session") == saved
  tab.click("Close")
  expect tab.texts(css(".right .share b")) == ["1.0°", "27.5°", "0.5°"]
  expect tab.texts(css(".score")) == ["1 of 2 right"]
}

test "the card's own numbers come back on request, and on opening it again" {
  tab = open_working(house_wall())
  tab.type("Inner h", "0")
  if each(true, false) {
    tab.click("Back to the card")
  } else {
    tab.click("Close")
    tab.click("See the working for Sample")
  }

  expect tab.texts(css("dialog .share b")) == ["1.0°", "27.5°", "0.5°"]
  expect tab.value("Inner h") == "7" and tab.is_disabled("Back to the card")
}

test "widening a narrow pipe hands the lead to its outer surface" {
  tab = open_working(capillary())
  expect tab.has_text(css("dialog .largest"), "inner")
  tab.type("Inner diameter", "30")
  expect tab.texts(css("dialog tbody tr"))[0] == "Inner surface 1 / (80 × π × 0.1) 0.0398 6.9°"
  expect tab.is_visible("With these numbers, the outer surface resists most.")
}

test "a sleeping tab doesn't show one card's working under another's name" {
  tab = staged.open_marked([placed(card_for(vault_door(), title: "Vault"), :layers)])
  tab.click("See the working for Vault")
  later = hand_of([placed(card_for(tent(), title: "Tent"), :inner)], is_marked: true)
  tab.store(:local, "session", staged.saved_session(later))
  expect not (tab.texts(css("dialog h2")) == ["Tent"] and tab.has_text(css("dialog"), "0.18 / 45"))
  tab.click("See the working for Tent")
  expect tab.texts(css("dialog tbody tr"))[1] == "Nylon 0.0005 / 0.25 0.00200 0.3°"
}
