// What a decided case shows in place of the form.
import icons { Icon }
import ../rules/decision { Decision }
import ../state
import ./words

pub view Decided(decision: Decision) {
  <section class="card stack" aria-label="Outcome">
    <div class="row">
      <h2>{words.outcome(decision.outcome)}</h2>
      if state.open_cases.first() is some(next) {
        <a class="button primary end" id="next-case" href="/claims/{next.case.purchase.receipt}">
          "Next case"<Icon name={icons.arrow_right}/>
        </a>
      } else {
        <span class="status success end">"The queue is clear"</span>
      }
    </div>
  </section>
}
