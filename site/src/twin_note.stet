// What's said about a pair of twins, once they've been marked.
import ./assembly { Part }
import ./card { Card }
import ./heat
import ./materials { in_sentence }
import ./numbers
import ./twins { Difference, Way }

table heading(way: Way) -> Str {
  :thickness => "Only a thickness differs"
  :material  => "Only a material differs"
  :fluid     => "Only a fluid differs"
}

// `number` is the first card's, and the other's follows it.
pub view TwinNote(number: Int, one: Card, other: Card, difference: Difference) {
  <div class="twin-note">
    <p class="eyebrow">"Twins: cards {number} and {number + 1}"</p>
    <p class="way">{heading(difference.way())}</p>
    <p class="effect">
      "Going from " <mark>{feature(one, difference)}</mark>
      " to " <mark>{feature(other, difference)}</mark>
      " {effect(one, other, changed_part(difference))}, and the answer moves from "
      <b class="part-{one.answer().name}">{one.answer().phrase}</b>
      " to " <b class="part-{other.answer().name}">{other.answer().phrase}</b> "."
    </p>
  </div>
}

// What this card has, and its twin hasn't.
pub fn feature(card: Card, difference: Difference) -> Text {
  (inner, layers, outer) = (card.assembly.inner, card.assembly.layers, card.assembly.outer)
  match difference {
    :thickness(at) => "{layers[at].mm} mm of {in_sentence(layers[at].material.label)}"
    :material(at) => "{in_sentence(layers[at].material.label)} (k = {layers[at].k})"
    :fluid(:inner) => "{in_sentence(inner.medium.label)} inside (h = {inner.h})"
    :fluid(_) => "{in_sentence(outer.medium.label)} outside (h = {outer.h})"
  }
}

fn changed_part(difference: Difference) -> Part {
  if difference is :fluid(side) { side } else { :layers }
}

fn effect(one: Card, other: Card, part: Part) -> Text {
  (was, now) = (heat.resistances(one.assembly), heat.resistances(other.assembly))
  more = if now.at(part) > was.at(part) { "more" } else { "less" }
  shares = "from {numbers.percent(was.share(part))} to {numbers.percent(now.share(part))}"
  "makes {part.phrase} resist {more}: the drop there goes {shares} of the whole"
}
