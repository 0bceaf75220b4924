// The phrases that several screens share.
import ../rules/decision { Outcome }
import ../rules/flight { Flight }
import ../rules/times

pub fn route(flight: Flight) -> Text {
  "{flight.origin} → {flight.destination}, {times.day(flight.airborne.from)}"
}

pub fn outcome(decided: Outcome) -> Text {
  match decided {
    :refund(amount) => "Refunded ${amount}"
    :credit(amount) => "Credited ${amount}"
    :decline(_) => "Declined"
    :unchanged => "Decision kept"
  }
}
