// Everything about one purchase, on one screen.
import avatar { Avatar }
import ../rules/case { Case }
import ../rules/flight { Flight }
import ../rules/times
import ../state
import ./case_minutes { CaseMinutes }
import ./shell { NotFound }
import ./status_badge { StatusBadge }
import ./words

pub view CaseFile(receipt: Str) {
  if state.desk.locate(receipt) is some((i, j)) {
    <Details flight={state.desk.flights[i]} case={state.desk.flights[i].cases[j]}/>
  } else {
    <NotFound what="purchase"/>
  }
}

view Details(flight: Flight, case: Case) {
  live assessment = flight.assess(case)

  <div class="case-file">
    <Heading flight={flight} case={case}/>
    <LatestMessage case={case}/>
    <CaseMinutes flight={flight} case={case} minutes={@assessment.minutes}/>
  </div>
}

view Heading(flight: Flight, case: Case) {
  purchase = case.purchase

  <header>
    <Avatar name={purchase.passenger} class="portrait"/>
    <hgroup>
      <h1>{purchase.passenger}</h1>
      <p class="muted">
        "{flight.number}, {words.route(flight)}"
        " · Seat {purchase.seat} · {purchase.plan.title}, ${purchase.price} · {purchase.receipt}"
      </p>
    </hgroup>
    <StatusBadge case={case}/>
  </header>
}

view LatestMessage(case: Case) {
  if case.complaints().last() is some(complaint) {
    <blockquote>
      <p>"“{complaint.message}”"</p>
      <small class="muted">"Claim {complaint.id}, received {times.day(complaint.received)}"</small>
    </blockquote>
  } else {
    <p class="muted">"This passenger hasn't written in."</p>
  }
}
