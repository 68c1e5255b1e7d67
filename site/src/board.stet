// The deck and the three piles, while a hand is being sorted.
import icons { Icon }
import extra/sortable
import widgets/shortcuts
import ./assembly { Part }
import ./card { Card }
import ./card_face { CardFace, Givens }
import ./hand_in { HandIn }
import ./keys
import ./pile { Pile }
import ./section { Section }
import ./study

// The board's first list is the top of the deck, and the piles follow it.
fn drop_card(move: sortable.Move<Int>) {
  if move.to.list == 0 {
    study.put_back(move.id)
  } else {
    study.file(move.id, Part.all[move.to.list - 1], before: move.before)
  }
}

// Twins share a title, so a screen reader needs more. Every card gets its place in the deal, since
// numbering only the twins would point them out.
fn spoken_name(card: Card, index: Int) -> Text { "{card.title}, card {index + 1}" }

pub view Board() {
  live cards = study.hand.placements.map(placement => placement.card)
  live top_card = study.deck.filter(index => index == study.deck.first())
  live lists = [@top_card] + Part.all.map(part => study.hand.cards_in(part))
  live board = sortable.board(
    @lists,
    index => index,
    index => spoken_name(@cards[index], index),
    on.move: drop_card(value),
  )
  live is_lifted = @board.holding is not none

  // A key that filed a lifted card would leave the board still carrying it.
  fn is_held_back(key: KeyEvent) -> Bool {
    @is_lifted and keys.commands.any(it => it.keys == shortcuts.keys_of(key))
  }

  <div
    class="board"
    class.holding={@is_lifted}
    on.keydown={if is_held_back(event) { event.stop_propagation() }}
  >
    <section class="deck" class.stacked={study.deck.size > 1} class.spent={study.deck.is_empty()}>
      <header>
        <h2>"Hand {study.current.hand_number()}"</h2>
        <p role="status">"{study.deck.size} of {@cards.size} left to file"</p>
      </header>
      <sortable.Column board={@board} index={0} label="Deck" class="cards">
        view row(index) { <LooseCard index={index}/> }
      </sortable.Column>
      if study.deck.is_empty() {
        <HandIn is_lifted={@is_lifted}/>
      } else {
        <FileButtons/>
      }
    </section>
    for at, part in Part.all key part {
      <Pile
        part={part}
        shows_hint={@board.rows(at + 1).is_empty() and @board.planned?.to.list != at + 1}
      >
        <sortable.Column board={@board} index={at + 1} label={part.title} class="cards">
          view row(index) { <LooseCard index={index}/> }
        </sortable.Column>
      </Pile>
    }
  </div>
}

view LooseCard(index: Int) {
  placement = study.hand.placements.get(index) else return
  card = placement.card
  name = spoken_name(card, index)

  <CardFace card={card} name={name}>
    <Section assembly={card.assembly}/>
    <Givens assembly={card.assembly}/>
    if placement.pile is not none {
      <button
        class="put-back ghost icon small"
        aria-label="Put back {name}"
        data-tip="Put back in the deck"
        on.click={study.put_back(index)}
      >
        <Icon name={icons.undo_2}/>
      </button>
    }
  </CardFace>
}

view FileButtons() {
  <div class="file-buttons" role="group" aria-labelledby="file-prompt">
    <p id="file-prompt">"Drag the card to a pile, or choose here."</p>
    for part in Part.all {
      <button
        class="part-{part.name}"
        aria-label="File under {part.title}"
        on.click={study.file_top_card(part)}
      >
        {part.title}
        <kbd>"{Int(part) + 1}"</kbd>
      </button>
    }
  </div>
}
