// What a decided case shows in place of the form: the reply to send, and the way to the next case.
import icons { Icon }
import widgets/toasts
import ../rules/case { Case }
import ../rules/decision { Decision }
import ../rules/flight { Flight }
import ../rules/reply
import ../state
import ./words

pub view Decided(flight: Flight, case: Case, decision: Decision) {
  live reply_text = reply.write(flight, case, decision)

  <section class="card stack" aria-label="Outcome">
    <div class="row">
      <h2>{words.outcome(decision.outcome)}</h2>
      if state.open_cases.first() is some(next) {
        <a class="button primary end" id="next-case" href="/claims/{next.case.purchase.receipt}">
          "Next case"<Icon name={icons.arrow_right}/>
        </a>
      } else {
        <span class="status success end">"The queue is clear"</span>
      }
    </div>
    <p class="letter">{@reply_text}</p>
    <div class="row">
      <button on.click={copy_reply(@reply_text)}><Icon name={icons.clipboard}/>"Copy reply"</button>
      <button class="ghost end" on.click={state.enqueue([case.purchase.receipt])}>"Reopen"</button>
    </div>
  </section>
}

action copy_reply(text: Text) {
  skip if running

  if await Clipboard.write(text) {
    toasts.show("The reply is copied.")
  } else {
    toasts.show(
      "This browser wouldn't copy it. Select the reply and copy it by hand.",
      kind: :error,
    )
  }
}
