// A marked hand. Each card stays where the student filed it, and shows its temperature drops.
import icons { Icon }
import ./assembly { Part }
import ./card_face { CardFace, Givens }
import ./drops { Drops }
import ./hand { Hand, Placement }
import ./heat
import ./numbers
import ./pile { Pile }

pub view Review(hand: Hand) {
  <div class="review">
    <header>
      <h2>"Where the temperature drops"</h2>
      <p>
        "The same heat crosses every part, so the part that resists most takes the biggest drop."
      </p>
    </header>
    for part in Part.all {
      <Pile part={part}>
        <ul>
          for index in hand.cards_in(part) {
            <li><MarkedCard placement={hand.placements[index]}/></li>
          }
        </ul>
        if hand.cards_in(part).is_empty() { <p class="unused">"You filed nothing here."</p> }
      </Pile>
    }
  </div>
}

view MarkedCard(placement: Placement) {
  card = placement.card

  <CardFace card={card} class={if placement.is_right() { "right" } else { "wrong" }}>
    <p class="mark">
      <Icon name={if placement.is_right() { icons.circle_check } else { icons.circle_x }}/>
      {comment(placement)}
    </p>
    <Drops assembly={card.assembly}/>
    <Givens assembly={card.assembly}/>
  </CardFace>
}

fn comment(placement: Placement) -> Text {
  if placement.is_right() { return "Right." }
  chosen = placement.pile else panic("a marked card has no pile")
  (answer, parts) = (placement.card.answer(), heat.resistances(placement.card.assembly))
  times = numbers.significant(parts.at(answer) / parts.at(chosen), 2)
  "It's {answer.phrase}, with {times} times the resistance of {chosen.phrase}."
}
