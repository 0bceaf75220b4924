// The phrases that several screens share.
import ../rules/decision { Outcome }
import ../rules/flight { Flight }
import ../rules/times
import ../rules/triage { Totals }

pub fn route(flight: Flight) -> Text {
  "{flight.origin} → {flight.destination}, {times.day(flight.airborne.from)}"
}

pub fn outcome(decided: Outcome) -> Text {
  if decided is :refund(amount) | :credit(amount) {
    "{decided.title()} ${amount}"
  } else {
    decided.title()
  }
}

pub fn counts(totals: Totals) -> Text {
  unticked = if totals.unticked > 0 { ", {totals.unticked} unticked" } else { "" }
  "{totals.paid} paid, {totals.closed} closed, {totals.left} left{unticked}"
}
