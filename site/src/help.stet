// The formulas, the page's assumptions and its keys.
import widgets/shortcuts
import ./assembly { Part }
import ./card
import ./keys
import ./titled_dialog { TitledDialog }

pub view Help(on.close) {
  <TitledDialog title="How to work it out" on.close={on.close()}>
    <div class="help">
      <p>
        "The three parts are resistances in series, like resistors in a circuit. The same heat flows through each, so the largest takes the biggest share of the temperature difference."
      </p>
      <h3>"A wall or a window, for each square meter"</h3>
      <div class="formulas">
        <Formula part={:inner} above="1" below="h"/>
        <Formula part={:layers} above="L" below="k"/>
        <Formula part={:outer} above="1" below="h"/>
      </div>
      <h3>"A pipe, for each meter of its length"</h3>
      <div class="formulas">
        <Formula part={:inner} above="1" below="h π d"/>
        <Formula part={:layers} above="ln(D/d)" below="2π k"/>
        <Formula part={:outer} above="1" below="h π D"/>
      </div>
      <p>
        "L is a layer's thickness. d and D are the inner and outer diameters of the pipe, or of one layer. Put them all in meters."
      </p>
      <p>
        "Radiation is left out, so take each h as it's printed. A real surface that's very hot radiates too, and so resists less than it does on its card."
      </p>
      <p class="muted">
        "The flow is steady, and a thin gap of trapped air counts as a layer that only conducts. On every card, one part resists at least {card.clear_margin} times as much as each of the others."
      </p>
      <h3>"Keys"</h3>
      <shortcuts.Sheet commands={keys.commands}/>
    </div>
  </TitledDialog>
}

view Formula(part: Part, above: Str, below: Str) {
  <p class="formula part-{part.name}">
    <b>{part.title}</b>
    if part == :layers { <span class="sigma">"Σ"</span> }
    <span class="fraction"><i>{above}</i><span class="sr-only">" over "</span><i>{below}</i></span>
  </p>
}
