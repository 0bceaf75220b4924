// The phrases that several screens share.
import ../rules/decision { Outcome }
import ../rules/flight { Flight }
import ../rules/policy { Price }
import ../rules/times
import ../rules/triage { Totals }

pub fn route(flight: Flight) -> Text {
  "{flight.origin} → {flight.destination}, {times.day(flight.airborne.from)}"
}

pub fn outcome(decided: Outcome) -> Text {
  if decided is :refund(amount) | :credit(amount) {
    "{decided.title()} ${amount}"
  } else {
    decided.title()
  }
}

// What a credit of `amount` will come to, and why its bonus is short if it is.
pub fn credit(amount: Price, bonus: Price) -> Text {
  if bonus == 0 {
    return "${amount} in credit. The price leaves no room for a bonus."
  }

  cut = if bonus < policy.full_bonus(amount) { " The price leaves no room for more." } else { "" }
  "${amount + bonus} in credit, which includes a ${bonus} bonus.{cut}"
}

pub fn counts(totals: Totals) -> Text {
  unticked = if totals.unticked > 0 { ", {totals.unticked} unticked" } else { "" }
  "{totals.paid} paid, {totals.closed} closed, {totals.left} left{unticked}"
}
