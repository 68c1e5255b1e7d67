// What on a card draws a mistaken rule to the wrong pile, in words.
import ./assembly { Assembly, Part }
import ./blame
import ./card { Card }
import ./heat
import ./materials { in_sentence }
import ./mistakes { Mistake }
import ./numbers

// A sentence in three pieces. All of its numbers are in `quote`.
pub data Clue { opening: Text, quote: Text, ending: Text }

pub fn clue(mistake: Mistake, card: Card) -> Clue {
  require mistake.is_tested_by(card)

  (assembly, pile) = (card.assembly, mistake.pick(card))
  match mistake {
    :thickest => thickness(assembly, pile)
    :insulator => conductivity(assembly, pile)
    :only_solids => overlooked_surface(assembly, card.answer())
    :lowest_h if assembly.inner.h == assembly.outer.h => {
      both_h(assembly, "neither is lower, but the rule still picks a surface over the layers")
    }
    :lowest_h => both_h(assembly, "the lower h pointed to {pile.phrase}")
    :highest_h => both_h(assembly, "the bigger h pointed to {pile.phrase}")
    :hot_side => temperatures(assembly, pile)
    :flat_pipe => areas(assembly)
  }
}

fn thickness(assembly: Assembly, pile: Part) -> Clue {
  layer = blame.thickest_layer(assembly)
  quote = "{layer.mm} mm of {in_sentence(layer.material.label)}"
  look = if pile == :layers { "thick enough to resist most" } else { "too thin to matter" }
  if assembly.layers.size == 1 {
    return Clue { opening: "Its ", quote, ending: " looked {look}." }
  }

  Clue { opening: "Its thickest layer, ", quote, ending: ", looked {look}." }
}

fn conductivity(assembly: Assembly, pile: Part) -> Clue {
  layer = blame.poorest_conductor(assembly)
  look = if pile == :layers {
    "a poor enough conductor to resist most"
  } else {
    "too good a conductor to matter"
  }

  Clue {
    opening: "Its {in_sentence(layer.material.label)}, with ",
    quote: "k = {layer.k}",
    ending: ", looked {look}.",
  }
}

fn overlooked_surface(assembly: Assembly, surface: Part) -> Clue {
  (fluid, side) = if surface == :inner {
    (assembly.inner, "inside")
  } else {
    (assembly.outer, "outside")
  }

  Clue {
    opening: "The film with ",
    quote: "h = {fluid.h} {side}",
    ending: " isn't a solid, so it didn't seem to count.",
  }
}

fn both_h(assembly: Assembly, conclusion: Str) -> Clue {
  Clue {
    opening: "With ",
    quote: "h = {assembly.inner.h} inside and {assembly.outer.h} outside",
    ending: ", {conclusion}.",
  }
}

fn temperatures(assembly: Assembly, pile: Part) -> Clue {
  inside = numbers.celsius(assembly.inner.celsius)
  outside = numbers.celsius(assembly.outer.celsius)
  Clue {
    opening: "With ",
    quote: "{inside} inside and {outside} outside",
    ending: ", the heat meets {pile.phrase} first.",
  }
}

// A pipe that would tie isn't dealt, but a saved hand may have one.
fn areas(assembly: Assembly) -> Clue {
  :pipe(bore_mm) = assembly.shape else panic("the mistake about pipes gets every flat card right")
  leaders = heat.resistances_if_flat(assembly).leaders().map(part => part.phrase)
  outcome = if leaders.size == 1 { "resist most" } else { "tie" }
  Clue {
    opening: "If it were flat, {leaders.join(" and ")} would {outcome}. But the outer surface has ",
    quote: numbers.times_the_area(heat.area_ratio(bore_mm, assembly.layers)),
    ending: " the area of the inner.",
  }
}
