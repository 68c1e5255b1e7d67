import test_tabs { BrowserTab, css, open_tab, role, wait }
import ./assembly { Layer }
import ./card { Card }
import ./pupil { file_all, numbers_at }
import ./round_numbers
import ./samples { card_for, glass_capillary, house_wall, lagged_pipe, pane }
import ./sorts { placed }
import ./staged

with test_tabs

fn figures(tab: BrowserTab, within: Str) -> List<Text> { tab.texts(css("{within} .pipe-end b")) }

test "a glass capillary shows why its inner surface wins, but only once it's marked" {
  tab = staged.open_deck([card_for(glass_capillary())])
  for button in ["File under Inner surface", "Mark my sort"] {
    screen = tab.screen()
    expect screen.contains("0.8 mm") and not screen.contains("6.8") and not screen.contains("8.5")
    expect tab.count(css(".pipe-end")) == 0
    tab.click(button)
  }

  expect tab.texts(css(".pipe-end p"))
    == ["Outer diameter 6.8 mm", "The outer surface has 8.5 times the area of the inner."]
  expect tab.is_visible(role(:img, "The pipe's rings, seen end on"))
  expect tab.count(css(".pipe-end .solid")) == 1
  expect tab.texts(css(".largest span")) == ["inner 64%"]
}

test "the outer diameter counts every layer twice, however thin" {
  lagging: List<Layer> = [Layer(:steel, 5.0), Layer(:mineral_wool, 50.0)]
  main = Assembly { ..lagged_pipe(), shape: :pipe(100.0), layers: lagging }
  duct = Assembly { ..pane(20.0, 1.0, 60.0), shape: :pipe(300.0), layers: [Layer(:nylon, 0.3)] }
  tab = staged.open_marked([placed(card_for(main), :layers), placed(card_for(duct), :inner)])
  expect figures(tab, "li:first-child") == ["210 mm", "2.1 times"]
  expect figures(tab, "li:last-child") == ["300.6 mm", "1.0 times"]
  expect tab.count(css("li:first-child .pipe-end .solid")) == 2
}

test "a marked wall or window has no rings, diameter or areas" {
  window = Card.of("Window", :window, pane(8.0, 4.0, 25.0)) else panic("it's a near tie")
  tab = staged.open_marked([placed(card_for(house_wall()), :layers), placed(window, :inner)])
  expect tab.count(css(".drops")) == 2 and tab.count(css(".pipe-end")) == 0
  expect not tab.screen().contains("diameter") and not tab.screen().contains("area")
  tab.click("See the working for {each("Sample", "Window")}")
  expect tab.count(css("dialog .drops")) == 1 and tab.count(css(".pipe-end")) == 0
}

// A surface resists by 1/hA, so the areas follow from the resistances that the card is marked by.
test "each dealt pipe shows the diameter and the areas that its mark rests on" {
  set_time_limit(2m)
  tab = open_tab("/")
  for number in 2..=4 {
    pipes = file_all(tab, _ => 1).filter(card => card.bore is not none)
    tab.click("Mark my sort")
    expect tab.count(css(".pipe-end")) == pipes.size
    for pipe in pipes {
      parts = pipe.resistances()
      ratio = parts[0] * pipe.inner_h / (parts[2] * pipe.outer_h)
      shown = numbers_at(tab, "{pipe.selector(tab)} .pipe-end b")
      expect shown[0].is_near(ratio * (pipe.bore else panic("it's a pipe")), 1e-9)
      expect (shown[1] - ratio).abs() < 0.0501
    }

    tab.click("On to hand {number}")
  }
}

// The sliders for lengths begin at the smallest round number.
fn slide(tab: BrowserTab, label: Str, to: F64) {
  tab.type(label, "{round_numbers.all.count(stop => stop < to)}")
}

fn bore_outline(tab: BrowserTab, within: Str) -> Text? {
  tab.attribute(css("{within} .pipe-end .fluid"), "d")
}

test "the working's pipe follows the sliders, and the marked card's doesn't" {
  tab = staged.open_marked([placed(card_for(glass_capillary()), :layers)])
  (marked, dealt_bore) = (tab.texts(css(".face")), bore_outline(tab, ".face"))
  tab.click("See the working for Sample")
  expect figures(tab, "dialog") == ["6.8 mm", "8.5 times"]
  expect bore_outline(tab, "dialog") == dealt_bore
  slide(tab, "Thickness of layer 1", to: 2.0)
  expect figures(tab, "dialog") == ["4.8 mm", "6.0 times"]
  expect bore_outline(tab, "dialog") != dealt_bore
  slide(tab, "Inner diameter", to: 0.5)
  expect figures(tab, "dialog") == ["4.5 mm", "9.0 times"]
  expect figures(tab, ".face") == ["6.8 mm", "8.5 times"]
  tab.click("Close")
  expect figures(tab, ".face") == ["6.8 mm", "8.5 times"]
  expect tab.texts(css(".face")) == marked and bore_outline(tab, ".face") == dealt_bore
}

test "the sliders' widest pipe keeps its bore, and fits a small phone" {
  set_time_limit(2m)
  tab = staged.open_marked([placed(card_for(lagged_pipe()), :layers)])
  tab.resize(340, 700)
  wait(2s)
  expect not tab.overflows_horizontally(css(".face .pipe-end"))
  tab.click("See the working for Sample")
  slide(tab, "Inner diameter", to: 0.1)
  slide(tab, "Thickness of layer 1", to: 0.12)
  slide(tab, "Thickness of layer 2", to: 1000.0)
  expect figures(tab, "dialog") == ["2000.34 mm", "20003.4 times"]
  expect tab.bounding_box(css("dialog .pipe-end .fluid")).width > 4.0
  expect not tab.overflows_horizontally(css("dialog .pipe-end"))
}
