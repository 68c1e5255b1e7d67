// Twins are two cards with one title and different answers, which differ in just one way. Nothing
// on a card says that it's a twin, so they're known by their numbers.
import ./assembly { Assembly, Fluid, Layer, Part }
import ./card { Card }

pub type Way = thickness | material | fluid

// A layer is counted from the inside, and a side is :inner or :outer.
pub type Difference = thickness(layer: Int) | material(layer: Int) | fluid(side: Part)

pub table Difference.way(self) -> Way {
  :thickness(_) => :thickness
  :material(_)  => :material
  :fluid(_)     => :fluid
}

// Twins, by their places in a hand.
pub data Pair { one: Int, other: Int, difference: Difference }

// Returns none unless the cards are twins.
pub fn difference(one: Card, other: Card) -> Difference? {
  claim if result is some(found) {
    one.title == other.title
      and one.answer() != other.answer()
      and differ_only_by(found, one.assembly, other.assembly)
  }

  if one.title != other.title or one.kind != other.kind { return none }
  if one.answer() == other.answer() { return none }
  only_difference(one.assembly, other.assembly)
}

// A title that's on more than two cards makes no pair, so no card is in two of them.
pub fn pairs_in(cards: [Card]) -> List<Pair> {
  claim every pair in result { is_pair(pair, cards) }

  var pairs = List<Pair>()
  for one, card in cards {
    if cards.count(it => it.title == card.title) != 2 { continue }
    other = cards.find_last_where(it => it.title == card.title) else continue
    if difference(card, cards[other]) is some(found) {
      pairs.push(Pair { one, other, difference: found })
    }
  }

  pairs
}

fn only_difference(one: Assembly, other: Assembly) -> Difference? {
  claim if result is some(found) { differ_only_by(found, one, other) }

  if one.shape != other.shape or one.layers.size != other.layers.size { return none }
  if one.layers == other.layers {
    if one.outer == other.outer and is_another_fluid(one.inner, other.inner) {
      return :fluid(:inner)
    }

    if one.inner == other.inner and is_another_fluid(one.outer, other.outer) {
      return :fluid(:outer)
    }

    return none
  }

  if one.inner != other.inner or one.outer != other.outer { return none }
  for at, layer in one.layers {
    if layer == other.layers[at] { continue }
    if one.layers[at + 1..] != other.layers[at + 1..] { return none }
    return layer_difference(at, layer, other.layers[at])
  }

  none
}

fn is_another_fluid(one: Fluid, other: Fluid) -> Bool {
  one.medium != other.medium and one.h != other.h and one.celsius == other.celsius
}

fn layer_difference(at: Int, one: Layer, other: Layer) -> Difference? {
  if one.material == other.material and one.k == other.k { return :thickness(at) }
  if one.material != other.material and one.k != other.k and one.mm == other.mm {
    return :material(at)
  }

  none
}

pub spec fn is_pair(pair: Pair, cards: [Card]) -> Bool {
  0 <= pair.one < cards.size
    and 0 <= pair.other < cards.size
    and cards[pair.one].title == cards[pair.other].title
    and cards[pair.one].answer() != cards[pair.other].answer()
    and differ_only_by(pair.difference, cards[pair.one].assembly, cards[pair.other].assembly)
}

// Every number and name on the two cards is the same, apart from those that the difference names.
pub spec fn differ_only_by(difference: Difference, one: Assembly, other: Assembly) -> Bool {
  one.shape == other.shape
    and one.inner.celsius == other.inner.celsius
    and one.outer.celsius == other.outer.celsius
    and (difference == :fluid(:inner) or one.inner == other.inner)
    and (difference == :fluid(:outer) or one.outer == other.outer)
    and one.layers.size == other.layers.size
    and every at in 0..one.layers.size {
      (this, that) = (one.layers[at], other.layers[at])
      (difference == :thickness(at) or this.mm == that.mm)
        and (difference == :material(at) or (this.material == that.material and this.k == that.k))
    }
}
