import ./card_face { CardFace, Givens }
import ./dealer
import ./mistakes { Mistake }
import ./section { Section }
import ./textures { Patterns }

var cards = dealer.deal(Random.below(1_000_000_000), Mistake.all)

view Page() {
  <main class="flow">
    <Patterns/>
    <h1>"What Slows the Heat"</h1>
    <div class="columns">
      for card in @cards key card.title {
        <CardFace card={card}>
          <Section assembly={card.assembly}/>
          <Givens assembly={card.assembly}/>
        </CardFace>
      }
    </div>
  </main>
}
