// One flight, with every buyer's session under its outages.
import ../rules/flight { Flight }
import ../rules/summary
import ../state
import ./buyer_lane { BuyerLane, BuyersHeading }
import ./shell { NotFound, Shell }
import ./status_badge { StatusBadge }
import ./timeline { ReportsLane, ServiceLanes, Timeline }
import ./words

view FlightScreen(id: Text) at "/flights/{id}" in Shell {
  <title>"{id} · Lost Minutes"</title>
  <main class="flight-screen">
    if state.desk.flight(id) is some(flight) {
      <Details flight={flight}/>
    } else {
      <NotFound what="flight"/>
    }
  </main>
}

view Details(flight: Flight) {
  <header class="row">
    <hgroup><h1>{flight.number}</h1><p class="muted">{words.route(flight)}</p></hgroup>
    <Totals flight={flight}/>
  </header>
  <section class="card stack" aria-label="Timeline">
    <Timeline airborne={flight.airborne} has_figures={true}>
      <ServiceLanes flight={flight}/>
      <ReportsLane airborne={flight.airborne} marks={flight.cases.flat_map(timeline.report_marks)}/>
      <BuyersHeading/>
      for case in flight.cases key case.purchase.receipt {
        <BuyerLane flight={flight} case={case}><StatusBadge case={case}/></BuyerLane>
      }
    </Timeline>
    if flight.cases.is_empty() {
      <p class="muted">"No purchases are loaded for this flight."</p>
    }
  </section>
}

view Totals(flight: Flight) {
  live total = summary.of(flight)

  <dl class="totals">
    <div>
      <dt>"Buyers who lost time"</dt><dd>"{@total.buyers_who_lost} of {flight.cases.size}"</dd>
    </div>
    <div><dt>"Sold"</dt><dd>"${@total.sales}"</dd></div>
    <div><dt>"Given back"</dt><dd>"${@total.given}"</dd></div>
    <div><dt>"Still to decide"</dt><dd>"${@total.due}"</dd></div>
  </dl>
}
