// Every flight at a glance.
import icons { Icon }
import ../rules/flight { Flight }
import ../rules/leads
import ../rules/summary
import ../state
import ./shell { Shell }
import ./timeline { Session }
import ./words

view Flights() at "/flights" in Shell {
  <title>"Flights · Lost Minutes"</title>
  <main class="flow">
    <header>
      <hgroup>
        <h1>"Flights"</h1>
        <p>
          "Each strip runs from takeoff to landing. Red was lost, and stripes are an advertised gap."
        </p>
      </hgroup>
    </header>
    <div class="stack">
      for flight in state.desk.flights key flight.id { <FlightCard flight={flight}/> }
    </div>
    if state.desk.flights.is_empty() {
      <div class="empty"><Icon name={icons.plane}/><p>"No flights are loaded."</p></div>
    }
  </main>
}

view FlightCard(flight: Flight) {
  live total = summary.of(flight)

  <a class="card flight" href="/flights/{flight.id}">
    <div class="row">
      <h2>{flight.number}</h2>
      <span class="muted">{words.route(flight)}</span>
      if not leads.find(flight).is_empty() {
        <span class="badge warning end">"Possible missing outage"</span>
      }
    </div>
    <div aria-hidden="true">
      <Session flight={flight} session={flight.airborne} is_in_list={true}/>
    </div>
    <p class="muted">
      "{@total.buyers_who_lost} of {flight.cases.size.with_noun("buyer", "buyers")} lost time"
      " · {@total.open_cases} in the queue · ${@total.given} given back"
    </p>
  </a>
}
