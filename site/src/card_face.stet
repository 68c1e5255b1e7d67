// A card as the student sees it, with every number that it's marked from.
import ./assembly { Assembly, Fluid }
import ./card { Card }

// `name` is what a screen reader calls it.
pub view CardFace(card: Card, name: Str, children: view(), ...article) {
  <article class="face" aria-label={name} ...>
    <h3>{card.title}</h3>
    children()
  </article>
}

// The fluids and the layers, in the order that they're crossed from the inside.
pub view Givens(assembly: Assembly) {
  <div class="givens">
    if assembly.shape is :pipe(bore_mm) {
      <p class="bore">"Inner diameter " <b>"{bore_mm} mm"</b></p>
    }
    <FluidLine fluid={assembly.inner} class="part-inner"/>
    for at, layer in assembly.layers key at {
      <p class="given part-layers">
        <span>"{layer.material.label}, " <b>"{layer.mm} mm"</b></span>
        <span>" " <i>"k"</i> " = " <b>"{layer.k}"</b></span>
      </p>
    }
    <FluidLine fluid={assembly.outer} class="part-outer"/>
  </div>
}

view FluidLine(fluid: Fluid, ...p) {
  <p class="given" ...>
    <span>{fluid.medium.label}</span>
    <span>" " <i>"h"</i> " = " <b>"{fluid.h}"</b></span>
  </p>
}
