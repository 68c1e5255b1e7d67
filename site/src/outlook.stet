// The part of the feedback that's about the whole session, and not just this hand.
import icons { Icon }
import ./mistake_list { MistakeList }
import ./standing { Standing, pass_mark }
import ./study

pub view Outlook() {
  <section class="outlook" aria-label="Your progress so far">
    <div class="needs">
      if study.standing.finish is some(finish) {
        <h2><Icon name={icons.award}/>"You finished in {finish.hands} hands"</h2>
        <p>"That stays in Progress, however your later hands go."</p>
      } else {
        <h2><Icon name={icons.flag}/>"On the way to the finish"</h2>
        <p>{still_needed(study.standing)}</p>
        if not study.current.hand_counts {
          <p>"This hand was dealt before there was a finish, so it doesn't count toward one."</p>
        }
      }
    </div>
    <MistakeList standing={study.standing}/>
  </section>
}

fn still_needed(standing: Standing) -> Text {
  hands = if standing.has_passed {
    "another hand with at least {pass_mark} right, straight after this one"
  } else {
    "two hands in a row, each with at least {pass_mark} right"
  }

  match standing.open_mistakes().size {
    0 => "To finish, you need {hands}."
    1 => "To finish, you need to overcome the mistake that's open, and you need {hands}."
    open =>
      "To finish, you need to overcome the {open} mistakes that are open, and you need {hands}."
  }
}
