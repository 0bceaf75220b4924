// What an agent can decide about a case.
import unicode
import ./policy { Price, Usd }
import ./span { Minute }

// `sentence` is how the reason is put to the passenger.
pub table Reason | label: Str                     | sentence: Str {
  no_outage      | "No outage during the session" | "Our records show no outage during the time that you bought."
  advertised_gap | "Advertised coverage gap"      | "The break in service was a coverage gap that we showed before you paid."
  slow           | "Slow, but connected"          | "The connection stayed up, and we can't promise a speed."
  already_repaid | "Already repaid"               | "You've already been repaid for the time that you lost."
  other          | "Another reason"               | ""
}

pub type Amount = Price where it > 0

// `unchanged` closes a reopened case, and lets the earlier decision stand.
pub type Outcome = refund(Amount) | credit(Amount) | decline(Reason) | unchanged

// `lost` is how many minutes were known to be lost when the decision was made.
pub data Decision { at: Minute, outcome: Outcome, note: Text = "", lost: Size = 0 }

pub fn Outcome.refunded(self) -> Usd {
  if self is :refund(amount) { amount } else { 0 }
}

pub fn Outcome.credited(self) -> Usd {
  if self is :credit(amount) { amount } else { 0 }
}

pub fn Decision.lacks_reason(self) -> Bool {
  @outcome == :decline(:other) and unicode.trim(@note).is_empty()
}
