import test_tabs { css }
import ./samples { card_for, house_wall, lagged_pipe }
import ./staged

with test_tabs

test "a pipe's card gives every number that it's marked from, with its name and its unit" {
  pipe = Assembly { ..lagged_pipe(), inner: Fluid { medium: :flue_gas, celsius: 320, h: 60.0 } }
  tab = staged.open_deck([card_for(pipe)])
  expect tab.texts(css(".deck .reading")) == ["Inside 320 °C", "Outside 5 °C"]
  expect tab.texts(css(".deck .givens p")) == [
    "Inner diameter 50 mm",
    "Flue gas h = 60",
    "Steel, 2.5 mm k = 45",
    "Mineral wool, 30 mm k = 0.04",
    "Moving air h = 20",
  ]
}

test "a wall's card has no diameter" {
  tab = staged.open_deck([card_for(house_wall())])
  expect tab.texts(css(".deck .reading")) == ["Inside 20 °C", "Outside −9 °C"]
  expect tab.texts(css(".deck .givens p")) == [
    "Moving air h = 10",
    "Mineral wool, 100 mm k = 0.04",
    "Brick, 180 mm k = 0.72",
    "Moving air h = 20",
  ]
}
