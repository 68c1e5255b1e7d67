import json
import test_tabs { BrowserTab, css, open_tab }
import ./hand { Hand }
import ./samples { card_for, house_wall, tent }
import ./session { Session }

with test_tabs

fn open_house_wall() -> BrowserTab {
  var session = Session(1)
  session.hand = Hand([card_for(house_wall(), title: "House"), card_for(tent(), title: "Tent")])
  for index in 0..2 { session.hand.file(index, :layers) }
  tab = open_tab("/")
  tab.store(:local, "session", json.encode(session))
  tab.click("Mark my sort")
  tab.click("See the working for House")
  tab
}

test "the working lists each resistance and its drop" {
  tab = open_house_wall()
  expect tab.texts(css("dialog tbody tr")) == [
    "Inner surface 1 / 10 0.100 1.0°",
    "Mineral wool 0.1 / 0.04 2.50 25.0°",
    "Brick 0.18 / 0.72 0.250 2.5°",
    "Outer surface 1 / 20 0.0500 0.5°",
  ]
  expect tab.is_visible(
    "29° across a total of 2.90 m²·K/W drives 10.0 W out through each square meter."
  )
  tab.press("escape")
  expect tab.count(css("dialog")) == 0
}
