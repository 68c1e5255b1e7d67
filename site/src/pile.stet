// One of the three piles.
import ./assembly { Part }

table caption(part: Part) -> Str {
  :inner  => "The film of fluid on the inside"
  :layers => "All the layers, added together"
  :outer  => "The film of fluid on the outside"
}

// A sketch of the temperature when this part resists most, and of where that part lies.
table curve(part: Part) -> Literal {
  :inner  => "M6 20H36Q64 20 68 76L112 82Q118 90 144 90H174"
  :layers => "M6 20H36Q62 20 68 27L112 83Q118 90 144 90H174"
  :outer  => "M6 20H36Q62 20 68 28L112 34Q116 90 144 90H174"
}

table zone(part: Part) -> Literal {
  :inner  => "M40 4H68V106H40Z"
  :layers => "M68 4H112V106H68Z"
  :outer  => "M112 4H140V106H112Z"
}

pub view Pile(part: Part, shows_hint: Bool, children: view()) {
  <section class="pile part-{part.name}">
    <header><h2>{part.title}</h2><p>{caption(part)}</p></header>
    if shows_hint {
      <div class="hint">
        <svg viewBox="0 0 180 110" aria-hidden="true">
          <path class="zone" d={zone(part)}/>
          <path class="slab" d={zone(:layers)}/>
          <path class="curve" d={curve(part)}/>
        </svg>
        <p>"Drop a card here if its biggest temperature drop is across {part.phrase}."</p>
      </div>
    }
    children()
  </section>
}
