// The finish, to celebrate and to show to a teacher.
import icons { Icon }
import ./dealer { hand_size }
import ./lessons
import ./standing { Finish, pass_mark }

const sparks = 24

// `is_new` is true in the feedback on the hand that finished.
pub view Certificate(finish: Finish, is_new: Bool = false) {
  <section class="certificate" class.new={is_new} aria-label="Your finish">
    <div class="medal" aria-hidden="true">
      if is_new {
        for at in 0..sparks { <i style.rotate="{at * 360 / sparks}deg"></i> }
      }
      <Icon name={icons.award}/>
    </div>
    <p class="eyebrow">"What Slows the Heat"</p>
    <h2>"You've finished!"</h2>
    <p class="earned">
      "Two hands in a row with at least {pass_mark} right, and no mistake left open."
    </p>
    <dl>
      <div><dt>"Hands taken"</dt><dd>"{finish.hands}"</dd></div>
      <div><dt>"Cards right"</dt><dd>"{finish.right} of {finish.hands * hand_size}"</dd></div>
      <div><dt>"Mistakes overcome"</dt><dd>"{finish.overcome.size}"</dd></div>
    </dl>
    if finish.overcome.is_empty() {
      <p class="earned">"No mistake was named on the way, so there was none to overcome."</p>
    } else {
      <ul aria-label="Mistakes overcome">
        for mistake in finish.overcome {
          <li><Icon name={icons.circle_check}/>"“{lessons.belief(mistake)}”"</li>
        }
      </ul>
    }
    if is_new {
      <p class="keep">"This is kept in Progress, for you to show your teacher."</p>
    }
  </section>
}
