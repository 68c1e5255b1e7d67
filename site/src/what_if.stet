// Controls that change a copy of a card's numbers, to see how the drops respond.
import ./assembly { Assembly, Layer, Measure }
import ./card
import ./heat
import ./materials { Material }
import ./round_numbers

const coefficients = round_numbers.between(2.0, 12000.0)
const lengths = round_numbers.between(0.1, 1000.0)

pub view WhatIf(edit assembly: Assembly, dealt: Assembly) {
  <div class="what-if">
    <header>
      <h3>"What if?"</h3>
      <button class="small" disabled={@assembly == dealt} on.click={@assembly = dealt}>
        "Back to the card"
      </button>
    </header>
    if @assembly.shape is :pipe(bore_mm) {
      <Dial
        label="Inner diameter"
        stops={lengths}
        number={bore_mm}
        on.turn={@assembly.shape = :pipe(value)}
      >
        <span>"Inner diameter "</span><b>"{bore_mm} mm"</b>
      </Dial>
    }
    <Dial
      class="part-inner"
      label="Inner h"
      stops={coefficients}
      number={@assembly.inner.h}
      on.turn={@assembly.inner.h = value}
    >
      <span>"Inner surface "</span><b>"h = {@assembly.inner.h}"</b>
    </Dial>
    for at in 0..@assembly.layers.size {
      <LayerDial number={at + 1} layer={edit @assembly.layers[at]} dealt={dealt.layers[at]}/>
    }
    <Dial
      class="part-outer"
      label="Outer h"
      stops={coefficients}
      number={@assembly.outer.h}
      on.turn={@assembly.outer.h = value}
    >
      <span>"Outer surface "</span><b>"h = {@assembly.outer.h}"</b>
    </Dial>
    <p role="status">
      if @assembly == dealt {
        "Can you make another part win? Your mark won't change."
      } else {
        {outcome(@assembly)}
      }
    </p>
  </div>
}

fn outcome(assembly: Assembly) -> Text {
  parts = heat.resistances(assembly)
  if not card.is_clear(parts) { return "That's a near tie, so it would never be dealt." }
  "With these numbers, {parts.largest().resists} most."
}

// The card's own material keeps the k that it was dealt with.
fn k_for(material: Material, dealt: Layer) -> Measure {
  if material == dealt.material { dealt.k } else { materials.typical_k(material) }
}

view LayerDial(number: Int, edit layer: Layer, dealt: Layer) {
  <Dial
    class="part-layers"
    label="Thickness of layer {number}"
    stops={lengths}
    number={@layer.mm}
    on.turn={@layer.mm = value}
  >
    <select
      aria-label="Material of layer {number}"
      value={@layer.material}
      on.change={@layer = Layer { ..@layer, material: value, k: k_for(value, dealt) }}
    >
      for material in Material.all {
        <option value={material.name}>"{material.label}, k = {k_for(material, dealt)}"</option>
      }
    </select>
    <b>"{@layer.mm} mm"</b>
  </Dial>
}

// A slider that stops only at round numbers, which makes its scale roughly logarithmic.
view Dial(
  label: Str,
  stops: [Measure],
  number: Measure,
  on.turn: Measure,
  children: view(),
  ...div,
) {
  position: Int = stops.partition_point(stop => stop < number)
  <div class="dial" ...>
    <div class="legend">children()</div>
    <input
      type="range"
      aria-label={label}
      aria-valuetext="{number}"
      min="0"
      max={stops.size - 1}
      value={position}
      on.input={on.turn(stops[value])}
    />
  </div>
}
