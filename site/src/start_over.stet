import widgets/dialog
import ./study

// The button that erases everything, once the student has confirmed it.
pub view StartOver(on.done) {
  action ask() {
    skip if running

    detail = "This erases your results and the hand that you're on."
    if await dialog.confirm("Start over?", detail: detail, accept: "Erase", is_destructive: true) {
      study.start_over()
      await on.done()
    }
  }

  <button on.click={ask()}>"Start over"</button>
}
