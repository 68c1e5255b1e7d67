// The cards of a marked hand, each with its mark and its temperature drops.
import icons { Icon }
import ./card_face { CardFace, Givens }
import ./drops { Drops }
import ./hand { Placement }
import ./heat
import ./numbers
import ./pipe_end { PipeEnd }
import ./working { Working }

pub view Review(placements: [Placement]) {
  <section class="review">
    <h2>"Where the temperature drops"</h2>
    <p class="muted">
      "The same heat crosses every part, so the part that resists most takes the biggest drop. Widths aren't to scale."
    </p>
    <ol>
      for at, placement in placements key at {
        <li style.animation-delay="{at * 70}ms">
          <MarkedCard number={at + 1} placement={placement}/>
        </li>
      }
    </ol>
  </section>
}

view MarkedCard(number: Int, placement: Placement) {
  var is_open = false

  card = placement.card

  <CardFace
    card={card}
    name={card.title}
    class={if placement.is_right() { "right" } else { "wrong" }}
  >
    <span class="card-number">"{number}"</span>
    <p class="mark">
      <Icon name={if placement.is_right() { icons.circle_check } else { icons.circle_x }}/>
      {comment(placement)}
    </p>
    <Drops assembly={card.assembly}/>
    <PipeEnd assembly={card.assembly}/>
    <Givens assembly={card.assembly}/>
    <button
      class="ghost open"
      aria-label="See the working for {card.title}"
      on.click={@is_open = true}
    >
      <Icon name={icons.sliders_horizontal}/>"See the working"
    </button>
  </CardFace>
  if @is_open { <Working card={card} on.close={@is_open = false}/> }
}

fn comment(placement: Placement) -> Text {
  chosen = placement.pile else panic("a marked card has no pile")
  if placement.is_right() { return "You chose {chosen.phrase}, which is right." }
  (answer, parts) = (placement.card.answer(), heat.resistances(placement.card.assembly))
  times = numbers.resistance_ratio(parts.at(answer) / parts.at(chosen))
  "You chose {chosen.phrase}, but {answer.resists} {times} times as much."
}
