// The reply that tells a passenger what was decided.
import ./case { Case }
import ./decision { Decision, Reason }
import ./flight { Flight }

table explain(reason: Reason) -> Str {
  :already_repaid => "You've already been repaid for the time that you lost."
  :advertised_gap => "The break in service was a coverage gap that we showed before you paid."
  :no_outage      => "Our records show no outage during the time that you bought."
  :slow           => "The connection stayed up wherever we have coverage, and we can't promise a speed."
  :charged_back   => "Your card's issuer has already reversed the charge."
  :other          => ""
}

// `decision` is the case's latest.
pub fn write(flight: Flight, case: Case, decision: Decision) -> Text {
  sentences = [opening(flight, case), verdict(decision), in_all(case, decision), decision.note]
  "Dear {case.purchase.passenger},\n{sentences.filter(it => not it.is_empty()).join(" ")}"
}

fn opening(flight: Flight, case: Case) -> Text {
  trip = "the internet on flight {flight.number} from {flight.origin} to {flight.destination}"
  if case.has_complained() {
    "Thank you for writing about {trip}."
  } else {
    "You haven't asked, but we've looked into {trip}."
  }
}

fn verdict(decision: Decision) -> Text {
  apology = if decision.lost == 0 {
    "We're sorry for the trouble"
  } else {
    "We're sorry that you lost {decision.lost.with_noun("minute", "minutes")}"
  }

  match decision.outcome {
    :refund(amount) => "{apology}, and have refunded ${amount} to your card."
    :credit(amount) => {
      included = decision.bonus.map(bonus => ", which includes a ${bonus} bonus") else ""
      "{apology}, and are offering you ${amount} in credit for another flight{included}."
    }
    :decline(reason) => "We can't offer a refund. {explain(reason)}".trim()
    :unchanged => "We've looked again, and our earlier decision stands."
  }
}

fn in_all(case: Case, decision: Decision) -> Text {
  total = case.running_total(decision.outcome) else return ""
  "In all, you've had ${total} back of the ${case.purchase.price} that you paid."
}
