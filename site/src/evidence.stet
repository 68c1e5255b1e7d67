// The student's sort, lined up card by card with where each rule would have filed it.
import ./assembly { Part }
import ./diagnosis
import ./hand { Placement }
import ./lessons
import ./mistakes { Mistake }

pub view Evidence(placements: [Placement], named: [Mistake]) {
  unnamed = Mistake.all.filter(mistake => not named.has(mistake))

  <div class="evidence">
    <h3 class="eyebrow">"How much of your sort each rule explains"</h3>
    <ol class="strip numbers" aria-hidden="true">
      for number in 1..=placements.size { <li>"{number}"</li> }
    </ol>
    <Strip label="Your sort" placements={placements} picks={placements.filter_map(it => it.pile)}/>
    <Strip
      label="The correct rule"
      placements={placements}
      picks={placements.map(it => it.card.answer())}
      count={diagnosis.count_right(placements)}
    />
    for mistake in named {
      <MistakeStrip label="“{lessons.belief(mistake)}”" placements={placements} mistake={mistake}/>
    }
    if unnamed.max_by(it => diagnosis.count_explained(it, placements)) is some(nearest) {
      others = if named.is_empty() { "mistaken rules" } else { "other mistaken rules" }
      <MistakeStrip
        label="The best of {unnamed.size} {others}"
        placements={placements}
        mistake={nearest}
      />
    }
    <p class="key">"A filled tile agrees with where you filed that card."</p>
  </div>
}

view MistakeStrip(label: Str, placements: [Placement], mistake: Mistake) {
  picks = placements.map(it => mistake.pick(it.card))
  count = diagnosis.count_explained(mistake, placements)

  <Strip label={label} placements={placements} picks={picks} count={count}/>
}

table short_name(part: Part) -> Str {
  :inner  => "in"
  :layers => "solid"
  :outer  => "out"
}

view Strip(label: Str, placements: [Placement], picks: [Part], count: Int? = none) {
  <div class="rule">
    <p class="tally">
      <span>"{label} "</span>
      if count is some(explained) { <b>"{explained} of {placements.size}"</b> }
    </p>
    <ol class="strip" aria-label={label}>
      for at, pick in picks key at {
        <li
          class="tile part-{pick.name}"
          class.agrees={placements[at].pile == pick}
          data-tip={placements[at].card.title}
        >
          {short_name(pick)}
        </li>
      }
    </ol>
  </div>
}
