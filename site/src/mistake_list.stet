// Each mistake that has ever been named, and how near it is to being overcome.
import icons { Icon }
import ./lessons
import ./standing { Standing, count_to_overcome }

pub view MistakeList(standing: Standing) {
  if standing.ever_named().is_empty() { return }

  <div class="mistake-list">
    <h3 class="eyebrow">"Mistakes named in all your hands"</h3>
    <ul>
      for mistake in standing.ever_named() {
        status = standing.status(mistake) else continue
        <li>
          <span class="rule-name">"“{lessons.belief(mistake)}” "</span>
          match status {
            :open(count) => <Open count={count}/>
            :overcome(hand) => {
              <b class="overcome"><Icon name={icons.circle_check}/>"Overcome in hand {hand}"</b>
            }
          }
        </li>
      }
    </ul>
    if not standing.open_mistakes().is_empty() {
      <p>
        "A card tests a mistake if that mistake would file it wrongly. Each one that you file right "
        "adds 1, but if you file any the mistake's way, the count goes back to 0."
      </p>
    }
  </div>
}

view Open(count: Int) {
  <b>
    <span class="steps" aria-hidden="true">
      for at in 0..count_to_overcome { <i class.done={at < count}></i> }
    </span>
    "Open, {count} of {count_to_overcome}"
  </b>
}
