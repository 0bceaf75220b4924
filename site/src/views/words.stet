// The phrases that several screens share.
import ../rules/decision { Decision, Outcome }
import ../rules/flight { Flight }
import ../rules/times

pub fn route(flight: Flight) -> Text {
  "{flight.origin} → {flight.destination}, {times.day(flight.airborne.from)}"
}

pub fn outcome(decided: Outcome) -> Text {
  match decided {
    :refund(amount) => "Refunded ${amount}"
    :credit(amount) => "Credited ${amount}"
    :decline(_) => "Declined"
    :unchanged => "Decision kept"
  }
}

// A decision's reason, if it has one, and then its note.
pub fn grounds(decision: Decision) -> Text {
  if decision.outcome is :decline(reason) and reason != :other {
    return "{reason.label}. {decision.note}".trim()
  }

  decision.note
}
