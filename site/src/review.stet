// The cards of a marked hand, each with its mark and its temperature drops.
import icons { Icon }
import ./blame_note { BlameNote }
import ./card_face { CardFace, Givens }
import ./drops { Drops }
import ./groups { Group }
import ./hand { Placement }
import ./heat
import ./numbers
import ./pipe_end { PipeEnd }
import ./twin_note { TwinNote }
import ./twins { Difference }
import ./working { Working }

pub view Review(groups: [Group]) {
  sort = groups.flat_map(group => group.placements)

  <section class="review">
    <h2>"Where the temperature drops"</h2>
    <p class="muted">
      "The same heat crosses every part, so the part that resists most takes the biggest drop. Widths aren't to scale."
    </p>
    <ol>
      for at, group in groups key at {
        number = 1 + groups[..at].sum(it => it.placements.size)
        if group.difference is some(difference) {
          <Twins number={number} placements={group.placements} sort={sort} difference={difference}/>
        } else {
          <MarkedCard number={number} placement={group.placements[0]} sort={sort}/>
        }
      }
    </ol>
  </section>
}

view Twins(number: Int, placements: [Placement], sort: [Placement], difference: Difference) {
  <li class="twins">
    <TwinNote
      number={number}
      one={placements[0].card}
      other={placements[1].card}
      difference={difference}
    />
    <ol>
      for at, placement in placements key at {
        <MarkedCard number={number + at} placement={placement} sort={sort} difference={difference}/>
      }
    </ol>
  </li>
}

// A twin is given the difference between it and the other.
view MarkedCard(
  number: Int,
  placement: Placement,
  sort: [Placement],
  difference: Difference? = none,
) {
  var is_open = false

  card = placement.card
  name = "{card.title}{difference.map(it => ", with {twin_note.feature(card, it)}") else ""}"

  <li class="marked" id="card-{number}" style.animation-delay="{(number - 1) * 70}ms">
    <CardFace card={card} name={name} class={if placement.is_right() { "right" } else { "wrong" }}>
      <span class="card-number">"{number}"</span>
      <div>
        <p class="mark">
          <Icon name={if placement.is_right() { icons.circle_check } else { icons.circle_x }}/>
          {comment(placement)}
        </p>
        <BlameNote placement={placement} sort={sort}/>
      </div>
      <div class="figures">
        <Drops assembly={card.assembly}/>
        <PipeEnd assembly={card.assembly}/>
        <Givens assembly={card.assembly} picked={difference}/>
        <button
          class="ghost open"
          aria-label="See the working for {name}"
          on.click={@is_open = true}
        >
          <Icon name={icons.sliders_horizontal}/>"See the working"
        </button>
      </div>
    </CardFace>
    if @is_open { <Working card={card} on.close={@is_open = false}/> }
  </li>
}

fn comment(placement: Placement) -> Text {
  chosen = placement.pile else panic("a marked card has no pile")
  if placement.is_right() { return "You chose {chosen.phrase}, which is right." }
  (answer, parts) = (placement.card.answer(), heat.resistances(placement.card.assembly))
  times = numbers.resistance_ratio(parts.at(answer) / parts.at(chosen))
  "You chose {chosen.phrase}, but {answer.resists} {times} times as much."
}
