// A student for the page tests, who knows only what's on the screen. The sums are written out again
// here on purpose, so that they share nothing with heat.stet.
import math { pi }
import test_tabs { BrowserTab, css }

pub const piles: List<Text> = ["Inner surface", "Solid layers", "Outer surface"]

// Each layer is its millimeters and its k.
pub data Printed {
  title: Text,
  bore: F64?,
  inner_h: F64,
  layers: List<(F64, F64)>,
  outer_h: F64,
  temperatures: List<F64>,
  // The same numbers again, with the words and the units beside them.
  lines: List<Text>,
}

// The number that each match begins with.
pub fn numbers_at(tab: BrowserTab, selector: Str) -> List<F64> {
  tab.texts(css(selector)).map(text => {
    digits = text.cut(' ').0.replace("−", "-").replace("°", "").replace("%", "").replace(",", "")
    digits.to_float() else panic("that isn't a number")
  })
}

pub fn titles_in(tab: BrowserTab, selector: Str) -> List<Text> { tab.texts(css("{selector} h3")) }

pub fn read_top_card(tab: BrowserTab) -> Printed {
  Printed {
    title: titles_in(tab, ".deck")[0],
    bore: numbers_at(tab, ".deck .bore b").first(),
    inner_h: numbers_at(tab, ".deck .given.part-inner b")[0],
    layers: numbers_at(tab, ".deck .given.part-layers b").chunks(2).map(pair => (pair[0], pair[1])),
    outer_h: numbers_at(tab, ".deck .given.part-outer b")[0],
    temperatures: numbers_at(tab, ".deck .reading b"),
    lines: tab.texts(css(".deck .reading")) + tab.texts(css(".deck .givens p")),
  }
}

pub fn Printed.resistances(self) -> List<F64> {
  bore =
    @bore else return [1.0 / @inner_h, @layers.sum(((mm, k)) => 0.001 * mm / k), 1.0 / @outer_h]

  var diameter = bore, solid = 0.0
  for (mm, k) in @layers {
    solid += (1.0 + 2.0 * mm / diameter).ln() / (6.2831853 * k)
    diameter += 2.0 * mm
  }

  [318.309886 / (@inner_h * bore), solid, 318.309886 / (@outer_h * diameter)]
}

// The degrees lost across each part, going outward.
pub fn Printed.drops(self) -> List<F64> {
  parts = @resistances()
  parts.map(part => (@temperatures[0] - @temperatures[1]) * part / parts.sum())
}

// Finds the card on the screen by its title and its numbers, since twins share a title.
pub fn Printed.selector(self, tab: BrowserTab) -> Text {
  face = ".face[aria-label^=\"{@title}\"]"
  List
      .filled_by(9, at => "li:nth-child({at + 1}) > {face}")
      .first_where(it => tab.texts(css("{it} .givens p")) == @lines[2..])
    else panic("no card on the screen has those numbers")
}

pub fn Printed.right_pile(self) -> Int { largest(@resistances()) }

// The piles that would resist most if the card were flat. It's worked in whole numbers over a
// common denominator, so that rounding can't make a tie or break one.
pub fn Printed.piles_if_flat(self) -> List<Int> {
  (inner, outer) = (thousandths(@inner_h), thousandths(@outer_h))
  var whole = 1000 * inner * outer
  for (_, k) in @layers { whole *= thousandths(k) }
  solid = @layers.sum(((mm, k)) => whole / (1000 * thousandths(k)) * thousandths(mm))
  parts = [whole / inner * 1000, solid, whole / outer * 1000]
  [0, 1, 2].filter(at => parts[at] == parts.max())
}

fn thousandths(number: F64) -> i128 {
  i128((number * 1000.0).round().to_int() else panic("no card has a number so large"))
}

pub fn Printed.pile_by_thickness(self) -> Int {
  parts = @resistances()
  if @layers.any(((mm, _)) => mm >= 20.0) { 1 } else if parts[0] >= parts[2] { 0 } else { 2 }
}

// Does just what the words say, so advice that's reworded has to be read afresh here. It's none if
// they're for another shape, or give no sum to do.
pub fn Printed.pile_by_advice(self, advice: Str) -> Int? {
  if advice.starts_with("For a flat wall,") and @bore is not none { return none }
  (inner, solid, outer) =
    (1.0 / @inner_h, @layers.sum(((mm, k)) => mm / 1000.0 / k), 1.0 / @outer_h)
  match advice {
    "For a flat wall, divide each thickness, in meters, by its k. Then compare the sum with 1/h."
        | "For a flat wall, work out 1/h for each side first, and then see whether the layers' L/k can beat it." => {
      largest([inner, solid, outer])
    }
    "For a flat wall, find the lower h, and then check its 1/h against the layers' L/k." => {
      largest(if @inner_h < @outer_h { [inner, solid, 0.0] } else { [0.0, solid, outer] })
    }
    "For a flat wall, turn each h upside down before you compare them." =>
      largest([inner, 0.0, outer])
    "Cover up the temperatures. You never need them to file a card." => none
    "For a pipe, find 1/(hπd) at each surface, with its diameter d in meters. Add up each layer's ln(outer d / inner d)/(2πk), and pick the largest of the three." => {
      inner_d = (try @bore) / 1000.0
      var d = inner_d, layers = 0.0
      for (mm, k) in @layers {
        layers += ((d + 2.0 * mm / 1000.0) / d).ln() / (2.0 * pi * k)
        d += 2.0 * mm / 1000.0
      }

      largest([1.0 / (@inner_h * pi * inner_d), layers, 1.0 / (@outer_h * pi * d)])
    }
    else => panic("the pupil hasn't read this advice")
  }
}

fn largest(parts: [F64]) -> Int {
  [0, 1, 2].max_by(at => parts[at]) else panic("there are three parts")
}

// Files the rest of the deck, and returns its cards in the order that they came.
pub fn file_all(tab: BrowserTab, choose: fn(Printed) -> Int) -> ignorable List<Printed> {
  var cards = List<Printed>()
  while tab.count(css(".deck h3")) > 0 {
    card = read_top_card(tab)
    tab.click("File under {piles[choose(card)]}")
    cards.push(card)
  }

  cards
}

// Deals first, if the last hand is still on the screen.
pub fn mark_perfectly(tab: BrowserTab) {
  if tab.is_visible("Deal the next hand") { tab.click("Deal the next hand") }
  file_all(tab, card => card.right_pile())
  tab.click("Mark my sort")
}

// The button on the marked card that has this number.
pub fn working_of(number: Int) -> Text { css("#card-{number} .open") }

// Twins with a wrong card, then wrong cards, right cards and twins that are both right. Otherwise
// they're as they were dealt, except that a wrong twin comes before a right one.
pub fn in_review_order(dealt: [Printed], is_right: fn(Printed) -> Bool) -> List<Printed> {
  dealt.sorted_by(card => {
    alike = dealt.filter(it => it.title == card.title)
    rank = match (alike.all(is_right), alike.size) {
      (false, 2) => 0
      (false, _) => 1
      (true, 1) => 2
      (true, _) => 3
    }

    (rank, dealt.find(alike[0]) else panic("it was dealt"), is_right(card))
  })
}
