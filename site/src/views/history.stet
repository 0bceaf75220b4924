// What has happened to a case, with the latest first.
import ../rules/case { Case, Event }
import ../rules/settlement
import ../rules/times
import ./words

pub view History(case: Case) {
  <section class="card stack" aria-label="History">
    <h2>"History"</h2>
    <ol class="history">
      for i, step in reverse case.chronicle() key i {
        <li>
          <small class="muted">"{times.day(step.time())}, {times.clock(step.time())}"</small>
          <div>
            <b>{headline(step)}</b>
            <p class="muted">{detail(step)}</p>
          </div>
        </li>
      }
    </ol>
  </section>
}

fn headline(step: Event) -> Text {
  match step {
    :wrote(complaint) => "Claim {complaint.id} received"
    :outage_found(_, outage) => "Outage {outage.source.name} for {times.range(outage.span)}"
    :queued_by_agent(_) => "Put in the queue by an agent"
    :decided(decision) if decision.settlement is some(number) =>
      "{words.outcome(decision.outcome)} in settlement {settlement.name(number)}"
    :decided(decision) => words.outcome(decision.outcome)
  }
}

fn detail(step: Event) -> Text {
  match step {
    :wrote(complaint) => complaint.message
    :outage_found(_, outage) => outage.cause
    :queued_by_agent(_) => ""
    :decided(decision) => {
      bonus = decision.bonus.map(it => " The credit includes a ${it} bonus.") else ""
      "{decision.lost} min lost on record.{bonus} {decision.grounds()}".trim()
    }
  }
}
