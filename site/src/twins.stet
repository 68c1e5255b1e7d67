// Twins are two cards with one title and different answers, which differ in just one way. Nothing
// on a card says that it's a twin, so they're known by their numbers.
import ./assembly { Assembly, Fluid, Layer, Part }
import ./card { Card }

pub type Way = thickness | material | fluid

// A layer is counted from the inside, and a side is :inner or :outer.
pub type Difference = thickness(layer: Int) | material(layer: Int) | fluid(side: Part)

pub table Difference.way(self) -> Way {
  :thickness(_) => :thickness
  :material(_)  => :material
  :fluid(_)     => :fluid
}

// Twins, by their places in a hand.
pub data Pair { one: Int, other: Int, difference: Difference }

// Returns none unless the cards are twins.
pub fn difference(one: Card, other: Card) -> Difference? {
  if one.title != other.title or one.kind != other.kind { return none }
  if one.answer() == other.answer() { return none }
  only_difference(one.assembly, other.assembly)
}

// A title that's on more than two cards makes no pair, so no card is in two of them.
pub fn pairs_in(cards: [Card]) -> List<Pair> {
  var pairs = List<Pair>()
  for one, card in cards {
    if cards.count(it => it.title == card.title) != 2 { continue }
    other = cards.find_last_where(it => it.title == card.title) else continue
    if difference(card, cards[other]) is some(found) {
      pairs.push(Pair { one, other, difference: found })
    }
  }

  pairs
}

fn only_difference(one: Assembly, other: Assembly) -> Difference? {
  if one.shape != other.shape or one.layers.size != other.layers.size { return none }
  if one.layers == other.layers {
    if one.outer == other.outer and is_another_fluid(one.inner, other.inner) {
      return :fluid(:inner)
    }

    if one.inner == other.inner and is_another_fluid(one.outer, other.outer) {
      return :fluid(:outer)
    }

    return none
  }

  if one.inner != other.inner or one.outer != other.outer { return none }
  var found: Difference? = none
  for at, layer in one.layers {
    if layer == other.layers[at] { continue }
    if found is not none { return none }
    found = try layer_difference(at, layer, other.layers[at])
  }

  found
}

fn is_another_fluid(one: Fluid, other: Fluid) -> Bool {
  one.medium != other.medium and one.h != other.h and one.celsius == other.celsius
}

fn layer_difference(at: Int, one: Layer, other: Layer) -> Difference? {
  if one.material == other.material and one.k == other.k { return :thickness(at) }
  if one.material != other.material and one.k != other.k and one.mm == other.mm {
    return :material(at)
  }

  none
}
