// Values that the rules' tests share.
import ./case { Complaint, Purchase }
import ./decision { Decision, Outcome }
import ./flight { Flight }
import ./span { Minute, Span }

pub fn span(from: Minute, to: Minute) -> Span { Span { from, to } }

// A flight pass at $24.00, on which each lost minute is worth ten cents.
pub fn purchase(receipt: Str, session: Span) -> Purchase {
  Purchase { receipt, passenger: receipt, seat: "1A", plan: :flight, price: 24.00, session }
}

pub fn complaint(id: Str, reported: Span? = none) -> Complaint {
  Complaint { id, received: 2000, message: "It didn't work.", reported }
}

pub fn decided(outcome: Outcome, note: Str = "") -> Decision {
  Decision { at: 3000, outcome, note }
}

pub fn empty_flight(id: Str = "F-1") -> Flight {
  Flight { id, number: "ZQ 1", origin: "JFK", destination: "LHR", airborne: span(0, 600) }
}
