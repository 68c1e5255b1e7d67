// What a marked hand says about the student's rule. A mistake's words are drawn only for the
// mistakes that `diagnose` returns.
import icons { Icon }
import ./diagnosis
import ./evidence { Evidence }
import ./hand { Placement }
import ./lessons
import ./mistakes { Mistake }
import ./study

pub view Verdict(placements: [Placement]) {
  named = diagnosis.diagnose(placements)
  right = diagnosis.count_right(placements)
  is_hint = diagnosis.is_hint(placements)

  <section class="verdict" aria-label="Diagnosis">
    <div class="finding">
      <p class="score"><b>"{right} of {placements.size}"</b> " right"</p>
      match named {
        [] => <NoMistake is_perfect={right == placements.size}/>
        [mistake] => {
          <p class="eyebrow">
            if is_hint { "By a single card, your sort hints at" } else { "You sorted as if" }
          </p>
          <Lesson mistake={mistake}/>
        }
        else => {
          <p class="eyebrow">
            if is_hint {
              "By a single card, your sort hints at {named.size} rules that fit equally well"
            } else {
              "{named.size} rules fit your sort equally well"
            }
          </p>
          for mistake in named { <Lesson mistake={mistake} class="tied"/> }
        }
      }
      <div class="next">
        <button class="primary" on.click={study.deal_next()}>
          "Deal the next hand"<Icon name={icons.arrow_right}/>
        </button>
        <p>{next_aim(named.size)}</p>
      </div>
    </div>
    <Evidence placements={placements} named={named}/>
  </section>
}

table next_aim(named: Size) -> Str {
  0    => "It will test the mistakes that are hardest to rule out."
  1    => "It will have cards where this rule leads you astray."
  else => "It will have cards that help to tell these rules apart."
}

view NoMistake(is_perfect: Bool) {
  <div class="lesson">
    if is_perfect {
      <h2>"You sorted by resistance."</h2>
      <p>
        "These cards were chosen to trip up the usual rules of thumb, and none of them caught you."
      </p>
    } else {
      <h2>"No mistaken rule stands out."</h2>
      <p>
        "None of the usual misconceptions is a good account of this sort. "
        "The drawings below show where the temperature really drops."
      </p>
      <Advice text="For a flat wall, compare three numbers: 1/h inside, the sum of L/k, and 1/h outside."/>
    }
  </div>
}

view Lesson(mistake: Mistake, ...div) {
  <div class="lesson" ...>
    <h2 class="belief">"“{lessons.belief(mistake)}.”"</h2>
    <p>{lessons.flaw(mistake)}</p>
    <Advice text={lessons.advice(mistake)}/>
  </div>
}

view Advice(text: Str) {
  <p class="advice"><Icon name={icons.lightbulb}/>{text}</p>
}
