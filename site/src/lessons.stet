// What the page says about each mistake, once it has been diagnosed.
import ./mistakes { Mistake }

// The rule, as someone who believes it would put it.
pub table belief(mistake: Mistake) -> Str {
  :thickest    => "The thickest layer matters most"
  :insulator   => "A poor conductor always wins"
  :only_solids => "Only solids resist heat"
  :lowest_h    => "The side with the lowest h always wins"
  :highest_h   => "A bigger h resists more"
  :hot_side    => "Heat is held up on the hot side"
  :flat_pipe   => "A pipe is just a rolled-up wall"
}

pub table flaw(mistake: Mistake) -> Str {
  :thickest    => "This rule blames a layer of 20 mm or more, and lets a thinner one off. But a layer resists by L/k, so thickness is only half of the story. A meter of steel resists less than a millimeter of foam."
  :insulator   => "This rule blames any layer with a k of 0.3 or less, and lets the others off. But a layer resists by L/k, so a low k needs some thickness to work with. A coat of paint stops almost nothing."
  :only_solids => "This rule blames the solid every time. But a film of slow fluid clings to each face, and it resists by 1/h. The film of still air on a window resists about thirty times as much as the glass."
  :lowest_h    => "This rule blames the surface with the lower h, and never weighs it against the solid. That works for a thin sheet of metal. But a centimeter of foam resists more than a film of still air does."
  :highest_h   => "When a surface is to blame, this rule picks the one with the larger h. But h says how easily heat crosses, so the resistance is 1/h. That's why cold water chills you so much faster than cold air."
  :hot_side    => "When a surface is to blame, this rule picks the one that the heat meets first. But temperatures only drive the flow. Swap them, with the same h and k, and every resistance stays as it was."
  :flat_pipe   => "This rule compares 1/h with L/k, which is right for a wall. But a surface resists by 1/hA, and a narrow pipe with a thick wall has several times as much area outside as it has inside."
}

pub table advice(mistake: Mistake) -> Str {
  :thickest or :insulator => "For a flat wall, divide each thickness, in meters, by its k. Then compare the sum with 1/h."
  :only_solids            => "For a flat wall, work out 1/h for each side first, and then see whether the layers' L/k can beat it."
  :lowest_h               => "For a flat wall, find the lower h, and then check its 1/h against the layers' L/k."
  :highest_h              => "For a flat wall, turn each h upside down before you compare them."
  :hot_side               => "Cover up the temperatures. You never need them to file a card."
  :flat_pipe              => "For a pipe, find 1/(hπd) at each surface, with its diameter d in meters. Add up each layer's ln(outer d / inner d)/(2πk), and pick the largest of the three."
}
