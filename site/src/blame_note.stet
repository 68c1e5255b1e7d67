// The lines under a wrong card's mark, one for each misconception that it's down to.
import ./blame
import ./clues
import ./diagnosis
import ./hand { Placement }
import ./lessons

// `sort` is the whole of the marked hand.
pub view BlameNote(placement: Placement, sort: [Placement]) {
  for mistake in blame.culprits(placement, sort) {
    clue = clues.clue(mistake, placement.card)
    <p class="blame">
      if diagnosis.is_hint(sort) { "You may have thought " } else { "You sorted as if " }
      <strong>"“{lessons.belief(mistake)}.”"</strong>
      " {clue.opening}" <b>{clue.quote}</b> {clue.ending}
    </p>
  }
}
