import test_tabs { BrowserTab, css, wait }
import ./assembly { Assembly, Layer }
import ./card { Card }
import ./hand { Placement }
import ./mistakes { Mistake }
import ./round_numbers
import ./samples {
  card_for, door, furnace_door, granite_wall, house_wall, oil_line, pane, tent, tied_tube,
}
import ./sorts { filed, filed_by, filed_right, filed_under, hand_of, placed }
import ./staged

with test_tabs

fn steel_door() -> Card { card_for(door(:steel), title: "Door") }
fn pine_door() -> Card { card_for(door(:pine), title: "Door") }

// A screen reader's names for the doors, once they're marked.
const steel = "Door, with steel (k = 45)"
const pine = "Door, with pine (k = 0.12)"

// Sorted by any mistake that's tried on them here, these nine have just that one named.
fn nine_cards() -> List<Card> {
  vault: List<Layer> = [Layer(:stainless, 12.0), Layer(:steel, 250.0)]
  garage: List<Layer> = [Layer(:concrete, 60.0), Layer(:paint, 0.2)]
  hose = Assembly { ..pane(2500.0, 1.0, 30.0), shape: :pipe(50.0), layers: [Layer(:rubber, 10.0)] }
  var furnace = furnace_door()
  furnace.outer.h = 8.0
  [
    steel_door(),
    pine_door(),
    card_for(Assembly { ..pane(60.0, 1.0, 5.0), layers: vault }, title: "Vault"),
    card_for(hose, title: "Hose"),
    card_for(Assembly { ..pane(6.0, 1.0, 40.0), layers: garage }, title: "Garage"),
    card_for(granite_wall(600.0), title: "Granite"),
    card_for(furnace, title: "Furnace"),
    card_for(oil_line(), title: "Oil line"),
    card_for(house_wall(), title: "House"),
  ]
}

fn mark_by(mistake: Mistake) -> BrowserTab {
  tab = staged.open_marked(filed_by(mistake, nine_cards()))
  expect tab.texts(css(".belief")) == ["“{lessons.belief(mistake)}.”"]
  tab
}

fn lines_on(tab: BrowserTab, name: Str) -> List<Text> {
  face = ".face[aria-label=\"{name}\"]"
  expect tab.count(css(face)) == 1
  tab.texts(css("{face} .blame"))
}

fn all_lines(tab: BrowserTab) -> List<Text> { tab.texts(css(".blame")) }

const by_thickness = "You sorted as if “The thickest layer matters most.”"
const steel_is_thick = "{by_thickness} Its 40 mm of steel looked thick enough to resist most."

test "going by thickness, a layer looks thick enough or too thin, and a right twin has no line" {
  tab = mark_by(:thickest)
  expect lines_on(tab, steel) == [steel_is_thick] and lines_on(tab, pine) == []
  expect lines_on(tab, "Vault")
    == ["{by_thickness} Its thickest layer, 250 mm of steel, looked thick enough to resist most."]
  expect lines_on(tab, "Hose") == ["{by_thickness} Its 10 mm of rubber looked too thin to matter."]
}

test "going by k, paint looks a poor enough conductor, and granite too good" {
  tab = mark_by(:insulator)
  rule = "You sorted as if “A poor conductor always wins.”"
  expect lines_on(tab, "Garage")
    == ["{rule} Its epoxy paint, with k = 0.3, looked a poor enough conductor to resist most."]
  expect lines_on(tab, "Granite")
    == ["{rule} Its granite, with k = 2.8, looked too good a conductor to matter."]
}

test "going by the lowest h, the line gives both values" {
  expect lines_on(mark_by(:lowest_h), pine) == [
    "You sorted as if “The side with the lowest h always wins.” With h = 8 inside and 25 outside, the lower h pointed to the inner surface.",
  ]
}

test "going by the bigger h, the line gives both values" {
  expect lines_on(mark_by(:highest_h), steel) == [
    "You sorted as if “A bigger h resists more.” With h = 8 inside and 25 outside, the bigger h pointed to the outer surface.",
  ]
}

test "going by the hot side, the line gives both temperatures" {
  expect lines_on(mark_by(:hot_side), "Furnace") == [
    "You sorted as if “Heat is held up on the hot side.” With 500 °C inside and 25 °C outside, the heat meets the inner surface first.",
  ]
}

test "a hint says may, and a pipe's line gives the ratio that its card prints" {
  tab = mark_by(:flat_pipe)
  expect tab.texts(css(".score")) == ["8 of 9 right"]
    and tab.is_visible("By a single card, your sort hints at")
  expect lines_on(tab, "Oil line") == [
    "You may have thought “A pipe is just a rolled-up wall.” If it were flat, the outer surface would resist most. But the outer surface has 7.0 times the area of the inner.",
  ]
  expect tab.texts(css(".wrong .pipe-end b"))[1] == "7.0 times" and all_lines(tab).size == 1
}

test "a saved tube that would tie if it were flat keeps its marks, and its line calls it a tie" {
  var sort = filed_right(nine_cards())
  sort[7] = placed(card_for(tied_tube(), title: "Tube"), :outer)
  tab = staged.open_saved(staged.saved_in_each_layout(hand_of(sort)))
  tab.click("Mark my sort")
  expect tab.texts(css(".score")) == ["8 of 9 right"]
    and tab.is_visible("By a single card, your sort hints at")
  expect tab.texts(css(".wrong .mark"))
    == ["You chose the outer surface, but the solid layers resist 1.9 times as much."]
  expect lines_on(tab, "Tube") == [
    "You may have thought “A pipe is just a rolled-up wall.” If it were flat, the solid layers and the outer surface would tie. But the outer surface has 4.3 times the area of the inner.",
  ]
}

// Going by thickness explains all but the window, and blaming every solid all but the tent.
fn tied_sort() -> List<Placement> {
  window = card_for(pane(8.0, 5.0, 30.0), title: "Window")
  filed_under(:layers, [steel_door(), pine_door(), window])
    + filed(1, tent(), :inner)
    + filed(1, furnace_door(), :layers)
    + filed(4, house_wall(), :layers)
}

test "in a tie, a card gives each misconception that would file it there" {
  tab = staged.open_marked(tied_sort())
  expect tab.is_visible("2 rules fit your sort equally well")
  film = "You sorted as if “Only solids resist heat.” The film with h = 8 inside isn't a solid, so it didn't seem to count."
  expect lines_on(tab, steel) == [steel_is_thick, film] and lines_on(tab, "Window") == [film]
}

test "in a tie that's only a hint, both lines say may" {
  tab = staged.open_marked(filed_under(:layers, [steel_door(), pine_door()]))
  expect lines_on(tab, steel).map(line => line.cut_text("“").0)
    == ["You may have thought ", "You may have thought "]
}

test "a wrong card that no rule would file there has no line, though its twin has" {
  var sort = filed_by(:thickest, nine_cards())
  sort[1].pile = :outer
  tab = staged.open_marked(sort)
  expect tab.count(css(".wrong[aria-label=\"{pine}\"]")) == 1
  expect lines_on(tab, pine) == [] and lines_on(tab, steel) == [steel_is_thick]
}

test "a perfect hand has no lines, and nor has one with a slip that's given no name" {
  var sort = filed_right(nine_cards())
  has_slip = each(false, true)
  if has_slip { sort[0].pile = :layers }
  tab = staged.open_marked(sort)
  expect tab.count(css(".wrong")) == (if has_slip { 1 } else { 0 }) and all_lines(tab) == []
}

test "the sliders and a reload leave the lines alone" {
  tab = mark_by(:thickest)
  lines = all_lines(tab)
  tab.click("See the working for {steel}")
  tab.type("Thickness of layer 1", "{round_numbers.all.count(stop => stop < 5.0)}")
  expect tab.texts(css("dialog tbody tr"))[1].starts_with("Steel 0.005 / 45")
  expect all_lines(tab) == lines
  tab.click("Close")
  expect lines_on(tab, steel) == [steel_is_thick]
  tab.reload()
  expect all_lines(tab) == lines
  expect tab.texts(css(".mistake-list li")) == ["“The thickest layer matters most” Open, 0 of 4"]
}

test "a saved hand has its lines if it's marked, and none until then" {
  var hand = hand_of(filed_by(:thickest, nine_cards()))
  tab = staged.open_saved(staged.saved_in_each_layout(hand))
  expect tab.is_visible("Mark my sort") and all_lines(tab) == []
  expect hand.mark()
  tab.store(:local, "session", staged.saved_in_each_layout(hand))
  tab.reload()
  expect lines_on(tab, steel) == [steel_is_thick]
}

test "drawings that are side by side are level, however many lines each card has" {
  set_time_limit(2m)
  tab = staged.open_marked(tied_sort())
  for width in [760, 900, 1200, 1500] {
    tab.resize(width, 900)
    wait(2s)
    drawings = tab.bounding_boxes(css(".drops"))

    // The twins have two lines and none, and the next two cards have one and two.
    for at in [0, 2] {
      expect drawings[at].x < drawings[at + 1].x and drawings[at].y == drawings[at + 1].y
    }

    for line in tab.bounding_boxes(css(".twins .blame")) {
      expect line.y + line.height <= drawings[0].y
    }
  }
}

test "the lines fit a small phone, where a twin leaves no room for the other's" {
  set_time_limit(2m)
  tab = staged.open_marked(tied_sort())
  tab.resize(340, 700)
  wait(2s)
  expect not tab.overflows_horizontally(css("html"))
  expect not tab.overflows_horizontally(css("#card-1 .face"))
  mark = tab.bounding_box(css("#card-2 .mark"))
  expect tab.bounding_box(css("#card-2 .drops")).y - (mark.y + mark.height) < 1.0
}
