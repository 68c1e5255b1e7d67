// The part of the feedback that's about the whole session, and not just this hand.
import ./mistake_list { MistakeList }
import ./study

pub view Outlook() {
  <section class="outlook" aria-label="Your progress so far">
    <MistakeList standing={study.standing}/>
  </section>
}
