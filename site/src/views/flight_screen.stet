// One flight, with every buyer's session under its outages. A missing outage is confirmed here.
import router
import widgets/toasts
import ../rules/flight { Flight }
import ../rules/outage_preview
import ../rules/summary
import ../state
import ./buyer_lane { BuyerLane, BuyersHeading }
import ./flight_actions { FlightActions }
import ./outage_form { OutageForm, Sketch, SliderLane, sketch_of }
import ./settlements { Settlements }
import ./shell { NotFound, Shell }
import ./status_badge { StatusBadge }
import ./timeline { ReportsLane, ServiceLanes, Timeline }
import ./words

// A link that has `from` and `to` opens the form with those times.
view FlightScreen(id: Text, from: Text? = none, to: Text = "") at "/flights/{id}" in Shell {
  <title>"{id} · Lost Minutes"</title>
  <main class="flight-screen">
    if state.desk.flight(id) is some(flight) {
      <Details flight={flight} first_sketch={from.map(it => Sketch { from: it, to })}/>
    } else {
      <NotFound what="flight"/>
    }
  </main>
}

view Details(flight: Flight, first_sketch: Sketch?) {
  var sketch = first_sketch
  live trial = @sketch.map(it => outage_preview.try_outage(flight, it.from, it.to))
  live pending = if @trial is some(:ready(preview)) { some(preview) } else { none }

  fn close_form() {
    @sketch = none
    router.replace("/flights/{flight.id}")
    Window.focus("flight-title")
  }

  fn confirm() {
    span = @pending?.span else return
    if not state.confirm_outage(flight.id, span, @sketch?.evidence else "") { return }
    toasts.show("Outage confirmed. The queue is up to date.", kind: :success)
    close_form()
  }

  <Heading flight={flight}/>
  if @sketch is some(typed) and @trial is some(trial) {
    <OutageForm
      sketch={edit typed}
      airborne={flight.airborne}
      trial={trial}
      on.confirm={confirm()}
      on.cancel={close_form()}
    />
  } else {
    <FlightActions flight={flight} on.review={@sketch = sketch_of(value)}/>
    <Settlements flight_id={flight.id}/>
  }
  <section class="card stack" aria-label="Timeline">
    <Timeline airborne={flight.airborne} has_figures={true} band={@pending?.span}>
      <ServiceLanes flight={flight}/>
      <ReportsLane airborne={flight.airborne} marks={flight.cases.flat_map(timeline.report_marks)}/>
      if @sketch is some(typed) {
        <SliderLane sketch={edit typed} airborne={flight.airborne}/>
      }
      <Buyers saved={flight} shown={@pending?.after else flight}/>
    </Timeline>
  </section>
}

view Heading(flight: Flight) {
  <header class="row">
    <hgroup>
      <h1 id="flight-title" tabindex="-1">{flight.number}</h1>
      <p class="muted">{words.route(flight)}</p>
    </hgroup>
    <FlightSummary flight={flight}/>
  </header>
}

view FlightSummary(flight: Flight) {
  live total = summary.of(flight)

  <dl class="totals">
    <div>
      <dt>"Buyers who lost time"</dt><dd>"{@total.buyers_who_lost} of {flight.cases.size}"</dd>
    </div>
    <div><dt>"Sold"</dt><dd>"${@total.sales}"</dd></div>
    <div><dt>"Given back"</dt><dd>"${@total.given}"</dd></div>
    <div><dt>"Still to decide"</dt><dd>"${@total.due}"</dd></div>
  </dl>
}

// While an outage is being marked, the flight is `shown` as it would be with that outage.
view Buyers(saved: Flight, shown: Flight) {
  <BuyersHeading/>
  for i, case in shown.cases key case.purchase.receipt {
    <BuyerLane flight={shown} case={case}>
      match outage_preview.effect(saved.cases[i], case) {
        some(:reopened) => <span class="badge found">"Will reopen"</span>
        some(:queued) => <span class="badge found">"Will be queued"</span>
        none => <StatusBadge case={case}/>
      }
    </BuyerLane>
  }
  if shown.cases.is_empty() {
    <p class="muted">"No purchases are loaded for this flight."</p>
  }
}
