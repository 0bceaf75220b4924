// What an agent can do about a flight, while she isn't marking an outage.
import icons { Icon }
import widgets/dialog
import ../rules/flight { Flight }
import ../rules/leads
import ../rules/service { Outage }
import ../rules/span { Span }
import ../rules/times
import ../state
import ./fellow_buyers { QueueButton }
import ./lead_notice { LeadNotice }
import ./settle_screen { SettleLink }

pub view FlightActions(flight: Flight, on.review: Span) {
  for lead in leads.find(flight) key lead.span.from {
    <LeadNotice lead={lead}>
      <button on.click={on.review(lead.span)}>"Review outage"</button>
    </LeadNotice>
  }
  <div class="row" tabindex="-1">
    <SettleLink flight_id={flight.id}/>
    <button on.click={on.review(first_half_hour(flight.airborne))}>
      <Icon name={icons.plus}/>"Add a missing outage"
    </button>
    <QueueButton receipts={flight.overlooked(flight.cases)}/>
    for outage in flight.service.outages.filter(it => it.source == :confirmed) key outage.span {
      <button class="ghost" on.click={withdraw(flight.id, outage)}>
        <Icon name={icons.x}/>"Withdraw {times.range(outage.span)}"
      </button>
    }
  </div>
}

fn first_half_hour(airborne: Span) -> Span {
  Span { ..airborne, to: min(airborne.from + 30, airborne.to) }
}

action withdraw(flight_id: Text, outage: Outage) {
  skip if running

  question = "Withdraw the {times.range(outage.span)} outage?"
  detail = "Cases that are waiting only because of it leave the queue. What's been paid stays paid."
  if await dialog.confirm(question, detail: detail, accept: "Withdraw", is_destructive: true) {
    state.withdraw_outage(flight_id, outage)
  }
}
