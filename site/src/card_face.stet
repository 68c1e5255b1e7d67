// A card as the student sees it, with every number that it's marked from.
import ./assembly { Assembly, Fluid }
import ./card { Card }
import ./twins { Difference }

// `name` is what a screen reader calls it.
pub view CardFace(card: Card, name: Str, children: view(), ...article) {
  <article class="face" aria-label={name} ...>
    <h3>{card.title}</h3>
    children()
  </article>
}

// The fluids and the layers, in the order that they're crossed from the inside. `picked` is what
// sets a marked card apart from its twin.
pub view Givens(assembly: Assembly, picked: Difference? = none) {
  <div class="givens">
    if assembly.shape is :pipe(bore_mm) {
      <p class="bore">"Inner diameter " <b>"{bore_mm} mm"</b></p>
    }
    <FluidLine fluid={assembly.inner} is_picked={picked == :fluid(:inner)} class="part-inner"/>
    for at, layer in assembly.layers key at {
      <p class="given part-layers">
        <span>
          <Pick when={picked == :material(at)}>{layer.material.label}</Pick>
          ", "
          <Pick when={picked == :thickness(at)}><b>"{layer.mm} mm"</b></Pick>
        </span>
        <span>
          " " <Pick when={picked == :material(at)}><i>"k"</i> " = " <b>"{layer.k}"</b></Pick>
        </span>
      </p>
    }
    <FluidLine fluid={assembly.outer} is_picked={picked == :fluid(:outer)} class="part-outer"/>
  </div>
}

view FluidLine(fluid: Fluid, is_picked: Bool, ...p) {
  <p class="given" ...>
    <span><Pick when={is_picked}>{fluid.medium.label}</Pick></span>
    <span>" " <Pick when={is_picked}><i>"h"</i> " = " <b>"{fluid.h}"</b></Pick></span>
  </p>
}

view Pick(when: Bool, children: view()) {
  if when { <mark>children()</mark> } else { children() }
}
