import icons { Icon }
import random
import widgets/dialog
import widgets/shortcuts
import widgets/toasts
import widgets/tooltips
import ./board { Board }
import ./certificate { Certificate }
import ./groups
import ./help { Help }
import ./keys
import ./outlook { Outlook }
import ./progress { Progress }
import ./review { Review }
import ./standing { pass_mark }
import ./start_over { StartOver }
import ./study
import ./textures { Patterns }
import ./verdict { Verdict }

// Once a session is saved, it changes only by a move, unless the student agrees to erase it.
claim never uses Storage.set except [study.make_move, study.start_over, study.keep_first_hand]
claim before study.start_over() { dialog.confirm returned true }

// Every hand is drawn afresh, from one of a billion seeds. A fixed seed brings marked cards back.
claim before random.new(seed) { Random.below(1_000_000_000) returned seed }

// The button that was pressed has gone, so reading starts again from the top.
task start_screen {
  restart on study.hand.is_marked

  await next_draw()
  Window.focus("main")
  Window.scroll_to("top")
}

view Page() {
  var listener = shortcuts.Listener()

  <div
    class="page"
    id="top"
    on.keydown={
      if @listener.press(event, keys.commands) is some(part) and not event.repeat {
        study.file_top_card(part)
      }
    }
  >
    <Masthead/>
    <main id="main" tabindex="-1">
      if study.is_unreadable {
        <Unreadable/>
      } else if study.hand.is_marked {
        <Feedback key={study.hand_key}/>
      } else {
        <Question/><Board key={study.hand_key}/>
      }
    </main>
    <Patterns/>
    <dialog.ConfirmDialog/>
    <toasts.ToastList/>
    <tooltips.Tooltips/>
  </div>
}

view Masthead() {
  var shows_help = false
  var shows_progress = false

  <header class="masthead">
    <h1><img src="/icon.svg" alt=""/>"What Slows the Heat"</h1>
    <button class="ghost" aria-label="Formulas" on.click={@shows_help = true}>
      <Icon name={icons.sigma}/><span class="wide-only">"Formulas"</span>
    </button>
    if not study.is_unreadable {
      <button class="ghost" aria-label="Progress" on.click={@shows_progress = true}>
        <Icon name={icons.chart_column}/><span class="wide-only">"Progress"</span>
      </button>
    }
  </header>
  if @shows_progress { <Progress on.close={@shows_progress = false}/> }
  if @shows_help { <Help on.close={@shows_help = false}/> }
}

view Unreadable() {
  <div class="unreadable" role="alert">
    <h2>"Your saved results can't be read"</h2>
    <p>
      "A newer version of this page may have saved them, so try reloading. "
      "They'll be left as they are unless you start over."
    </p>
    <StartOver/>
  </div>
}

view Feedback() {
  shown = groups.wrong_first(study.hand.placements)

  if study.standing.finish is some(finish) and finish.hands == study.current.hand_number() {
    <Certificate finish={finish} is_new/>
  }
  <Verdict placements={shown.flat_map(group => group.placements)}/>
  <Outlook/>
  <Review groups={shown}/>
  <button class="onward" on.click={study.deal_next()}>
    "On to hand {study.current.hand_number() + 1}"
  </button>
}

view Question() {
  <div class="question">
    <h2>"Which part resists the heat most?"</h2>
    <p>
      "Heat has to cross a surface, then the solid layers, then another surface. File each card "
      "under the one that holds it back most, and find out what rule you've really been using."
    </p>
    <p class="goal">
      if study.standing.finish is some(finish) {
        <Icon name={icons.award}/>"You finished in {finish.hands} hands, so these are for practice."
      } else {
        <Icon name={icons.flag}/>
        "To finish, get at least {pass_mark} right in two hands in a row, and overcome any mistakes that the page finds."
      }
    </p>
    <p class="units">
      <span><i>"h"</i> " is a surface coefficient, in W/m²·K. "</span>
      <span><i>"k"</i> " is a conductivity, in W/m·K."</span>
    </p>
  </div>
}
