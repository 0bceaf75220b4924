// Everything about one purchase, on one screen.
import avatar { Avatar }
import ../rules/case { Case }
import ../rules/decision { Reason }
import ../rules/flight { Assessment, Flight }
import ../rules/times
import ../state
import ./case_minutes { CaseMinutes }
import ./decided { Decided }
import ./decision_form { DecisionForm }
import ./fellow_buyers { FellowBuyers }
import ./history { History }
import ./shell { NotFound }
import ./status_badge { StatusBadge }
import ./suggestion { Suggestion }
import ./words

pub view CaseFile(receipt: Str) {
  if state.desk.locate(receipt) is some((i, j)) {
    <Details flight={state.desk.flights[i]} case={state.desk.flights[i].cases[j]}/>
  } else {
    <NotFound what="purchase"/>
  }
}

view Details(flight: Flight, case: Case) {
  live assessment = flight.assess(case)

  <div class="case-file">
    <Heading flight={flight} case={case}/>
    <LatestMessage case={case}/>
    <CaseMinutes flight={flight} case={case} minutes={@assessment.minutes}/>
    <div class="verdict" tabindex="-1">
      <Suggestion case={case} assessment={@assessment}/>
      <NextStep flight={flight} case={case} assessment={@assessment}/>
    </div>
    <FellowBuyers flight={flight} case={case}/>
    if not case.history.is_empty() { <History case={case}/> }
  </div>
}

view NextStep(flight: Flight, case: Case, assessment: Assessment) {
  live starting_reason = Reason.from_records(flight, case)

  match case.history.last() {
    none => <NotQueued receipt={case.purchase.receipt}/>
    some(:decided(decision)) => <Decided flight={flight} case={case} decision={decision}/>
    // The form starts over if the facts change under it.
    some(_) => <DecisionForm
      key={(assessment, case.history.size, @starting_reason)}
      case={case}
      assessment={assessment}
      starting_reason={@starting_reason}
    />
  }
}

view NotQueued(receipt: Text) {
  <section class="card stack">
    <h2>"Not in the queue"</h2>
    <p class="muted">"Queue this buyer to refund or credit them without waiting for a claim."</p>
    <div class="row"><button on.click={state.enqueue([receipt])}>"Put in the queue"</button></div>
  </section>
}

view Heading(flight: Flight, case: Case) {
  purchase = case.purchase

  <header>
    <Avatar name={purchase.passenger} class="portrait wide-only"/>
    <hgroup>
      <h1>{purchase.passenger}</h1>
      <p class="muted">
        <a href="/flights/{flight.id}">"{flight.number}, {words.route(flight)}"</a>
        " · Seat {purchase.seat} · {purchase.plan.title}, ${purchase.price} · {purchase.receipt}"
      </p>
    </hgroup>
    <StatusBadge case={case}/>
  </header>
}

view LatestMessage(case: Case) {
  if case.chronicle().last_where(it => it is :wrote(_)) is some(:wrote(complaint)) {
    <blockquote>
      <p>"“{complaint.message}”"</p>
      <small class="muted">"Claim {complaint.id}, received {times.day(complaint.received)}"</small>
    </blockquote>
  } else {
    <p class="muted">"This passenger hasn't written in."</p>
  }
}
