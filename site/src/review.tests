import test_tabs { BrowserTab, css, open_tab }
import ./pupil { Printed, file_all, in_review_order, numbers_at, titles_in }
import ./samples {
  boiling_coil, card_for, glass_capillary, hot_water_pipe, house_wall, pane, tent, vault_door,
}
import ./sorts { filed, hand_of, placed }
import ./staged

with test_tabs

// How far a path falls from its first point to its last.
fn fall_of(tab: BrowserTab, selector: Str) -> F64 {
  path = tab.attribute(css(selector), "d") else panic("there's no path")
  numbers = path.words().list().filter_map(word => word.to_float())
  numbers[numbers.size - 1] - numbers[1]
}

fn lines_on(tab: BrowserTab, card: Printed, temperatures: Str) -> List<Text> {
  at = card.selector(tab)
  tab.texts(css("{at} {temperatures}")) + tab.texts(css("{at} .givens p"))
}

// Drops one digit at a time until two are left.
fn by_hand(ratio: F64) -> Text {
  if ratio < 100.0 {
    return ratio.to_fixed(if ratio < 10.0 { 1 } else { 0 })
  }

  var figures = ratio, zeros = ""
  while figures >= 100.0 {
    figures /= 10.0
    zeros.add("0")
  }

  ("{figures.to_fixed(0)}{zeros}".to_int() else panic("that isn't a number")).with_commas()
}

test "sums from the numbers on the screen get every card right" {
  tab = open_tab("/")
  file_all(tab, card => card.right_pile())
  tab.click("Mark my sort")
  expect tab.count(css(".right .mark"), showing: "which is right.") == 9
}

test "a card reads the same in the deck, in its pile and once it's marked" {
  tab = open_tab("/")
  cards = file_all(tab, _ => 1)
  for card in cards {
    expect lines_on(tab, card, temperatures: ".reading") == card.lines
  }

  tab.click("Mark my sort")
  for card in cards {
    expect lines_on(tab, card, temperatures: "text:not(.at-face)") == card.lines
  }
}

test "a hand is marked only when it's all filed, and then can't be changed" {
  tab = open_tab("/")
  cards = file_all(tab, _ => 1)
  expect tab.count(css(".drops")) == 0
  tab.click("Put back {cards[3].title}, card 4")
  expect not tab.is_visible("Mark my sort")
  tab.click("File under Solid layers")
  expect tab.is_visible("Move {cards[3].title}, card 4")
  tab.click("Mark my sort")
  expect tab.count(css(".drops")) == 9
  expect not tab.is_visible("Mark my sort")
  expect not tab.is_visible("Put back {cards[3].title}, card 4")
    and not tab.is_visible("Move {cards[3].title}, card 4")
}

test "the wrong cards come first, with their twins, and each says how far out it was" {
  tab = open_tab("/")
  shown = in_review_order(file_all(tab, _ => 1), card => card.right_pile() == 1)
  wrong = shown.filter(card => card.right_pile() != 1)
  tab.click("Mark my sort")
  expect titles_in(tab, ".wrong") == wrong.map(card => card.title)
  expect titles_in(tab, ".review") == shown.map(card => card.title)
  for card in wrong {
    side = if card.right_pile() == 0 { "inner" } else { "outer" }
    times = by_hand(card.resistances()[card.right_pile()] / card.resistances()[1])
    expect tab.texts(css("{card.selector(tab)} .mark"))
      == ["You chose the solid layers, but the {side} surface resists {times} times as much."]
  }
}

// The pane's inner surface resists exactly 125 times as much as its outer.
test "a mark's ratio has two figures, however large it is" {
  tab = staged.open_marked([
    placed(card_for(hot_water_pipe()), :layers),
    placed(card_for(hot_water_pipe()), :inner),
    placed(card_for(glass_capillary()), :layers),
    placed(card_for(pane(12.0, 1.0, 1500.0)), :outer),
  ])
  expect tab.texts(css(".mark")) == [
    "You chose the solid layers, but the outer surface resists 76,000 times as much.",
    "You chose the inner surface, but the outer surface resists 550 times as much.",
    "You chose the solid layers, but the inner surface resists 5.8 times as much.",
    "You chose the outer surface, but the inner surface resists 130 times as much.",
  ]
}

test "a ratio of any size prints as it would be rounded by hand" {
  for thousandths in 200..18000 by 7 {
    ratio = 10.0.pow(F64(thousandths) / 1000.0)
    expect numbers.resistance_ratio(ratio) == by_hand(ratio)
  }
}

test "each card's figures and line show its true drops" {
  tab = open_tab("/")
  cards = file_all(tab, _ => 0)
  tab.click("Mark my sort")
  for card in cards {
    (at, drops) = (card.selector(tab), card.drops())
    for part, shown in numbers_at(tab, "{at} .share b") {
      expect (shown - drops[part].abs()).abs() < 0.051
    }

    faces = numbers_at(tab, "{at} .at-face")
    expect (faces[0] - (card.temperatures[0] - drops[0])).abs() < 0.051
    expect (faces[1] - (card.temperatures[1] + drops[2])).abs() < 0.051
    name = ["inner", "layers", "outer"][card.right_pile()]
    share = numbers.percent(drops[card.right_pile()] / drops.sum())
    expect tab.texts(css("{at} .largest span")) == ["{name} {share}"]

    // The whole difference is drawn 100 units high, and the outer film is drawn from right to left.
    falls = [
      fall_of(tab, "{at} .line.part-inner"),
      fall_of(tab, "{at} .line.part-layers"),
      -fall_of(tab, "{at} .line.part-outer"),
    ]
    for part, fall in falls {
      expect (fall - 100.0 * drops[part] / drops.sum().abs()).abs() < 0.001
    }
  }
}

test "each mark and each column of the evidence belongs to its own card" {
  tab = staged.open_marked([
    placed(card_for(tent(), title: "Tent"), :inner),
    placed(card_for(house_wall(), title: "Wall"), :outer),
    placed(card_for(vault_door(), title: "Door"), :outer),
  ])
  expect titles_in(tab, ".review") == ["Wall", "Tent", "Door"]
  expect tab.texts(css(".card-number")) == ["1", "2", "3"]
  expect tab.texts(css(".mark")) == [
    "You chose the outer surface, but the solid layers resist 55 times as much.",
    "You chose the inner surface, which is right.",
    "You chose the outer surface, which is right.",
  ]

  // With its circle, a cross has three strokes, and a tick has two.
  for at, strokes in [3, 2, 2] {
    path =
      tab.attribute(css(".review li:nth-child({at + 1}) .mark path"), "d") else panic("no icon")
    expect path.bytes.count(command => command is 'M' | 'm') == strokes
  }

  expect tab.attribute(css(".wrong .drops svg"), "aria-label")
    == "Temperatures from inside to outside: 20.0°, 19.0°, −6.0°, −8.5°, −9.0°"
  for at, title in titles_in(tab, ".review") {
    expect tab.attribute(css("[aria-label^=Your] .tile:nth-child({at + 1})"), "data-tip") == title
  }
}

test "a saved coil that would boil its bath keeps its numbers and its answer" {
  tab = staged.open_saved(staged.saved_in_each_layout(hand_of(filed(1, boiling_coil(), :outer))))
  tab.click("Mark my sort")
  expect tab.texts(css(".at-face"))[1] == "127.3°"
  expect tab.texts(css(".mark")) == ["You chose the outer surface, which is right."]
}
