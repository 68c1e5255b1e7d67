import widgets/tooltips
import ./board { Board }
import ./review { Review }
import ./study
import ./textures { Patterns }
import ./verdict { Verdict }

view Page() {
  <div class="page">
    <header class="masthead">
      <h1><img src="/icon.svg" alt=""/>"What Slows the Heat"</h1>
    </header>
    <main>
      if study.hand.is_marked { <Feedback/> } else { <Question/><Board/> }
    </main>
    <Patterns/>
    <tooltips.Tooltips/>
  </div>
}

view Feedback() {
  wrong_first = study.hand.placements.sorted_by(placement => placement.is_right())

  <Verdict placements={wrong_first}/>
  <Review placements={wrong_first}/>
}

view Question() {
  <div class="question">
    <h2>"Which part resists the heat most?"</h2>
    <p>
      "Heat has to cross a surface, then the solid layers, then another surface. File each card "
      "under the one that holds it back most, and find out what rule you've really been using."
    </p>
    <p class="units">
      <span><i>"h"</i> " is a surface coefficient, in W/m²·K. "</span>
      <span><i>"k"</i> " is a conductivity, in W/m·K."</span>
    </p>
  </div>
}
