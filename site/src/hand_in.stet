// "Mark my sort", which has one rule: a press that begins or ends while a card is lifted marks
// nothing, and a notice says why. A lifted card can be drawn in one pile while it's filed in
// another, and a hand is marked only once.
import browser
import widgets/toasts
import ./study

// A notice that came up under a finger could be dismissed by the same tap.
const longest_tap = 500ms

pub view HandIn(is_lifted: Bool) {
  // Whether a card was lifted at either end of this press.
  var is_spoiled = false

  fn begin_press() {
    @is_spoiled = is_lifted
    if is_lifted { explain(after: longest_tap) }  // The press may never become a click.
  }

  // The board sends a lifted card back before the button hears a click, so the window has to look.
  fn watch_press_end(button: HTMLElement) {
    window.on_click(
      click => if is_lifted and click.target == button { @is_spoiled = true },
      capture: true,
    )
  }

  fn mark_unless_spoiled() {
    if @is_spoiled {
      @is_spoiled = false
      explain()
    } else {
      explain.stop()
      study.mark()
    }
  }

  // It's a toast since a card that goes back can scroll the button out of sight. Having a button
  // lets it be taken down, so that it isn't left over the marks.
  action explain(after: Duration = 0s) {
    restart if running

    await sleep(after)
    _ = await toasts.show_with_button(
      "Nothing was marked, because a card was still lifted. Check the piles, and press again.",
      "OK",
      kind: :warning,
    )
  }

  // The box takes the focus and not its button, so that one Enter too many doesn't mark the hand.
  <div class="hand-in" tabindex="-1" autofocus>
    <p>"Every card is filed. You can still move them, but a hand is marked only once."</p>
    <button
      class="primary"
      on.mount={watch_press_end(element)}
      on.pointerdown={begin_press()}
      on.keydown={if event.key is " " | "Enter" and not event.repeat { begin_press() }}
      on.click={mark_unless_spoiled()}
    >
      "Mark my sort"
    </button>
  </div>
}
