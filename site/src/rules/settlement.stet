// A settlement decides a flight's plain cases together, and leaves a record of what it told them.
import ./case { Case }
import ./decision { Decision, Outcome }
import ./flight { Flight }
import ./reply
import ./span { Minute }
import ./triage { Totals }

pub table Method | label: Str {
  refund         | "Refund"
  credit         | "Credit"
}

// What the agent chose in the preview. `unticked` holds receipts.
pub data Terms { method: Method = :refund, note: Text = "", unticked: Set<Text> = Set() }

// The reply is kept word for word, since one that was written again would follow the case.
pub data Letter {
  receipt: Text,
  passenger: Text,
  seat: Text,
  outcome: Outcome,
  lost: Size,
  reply: Text,
}

// Its number is its place among the desk's settlements, counting from 1.
pub data Settlement { flight_id: Text, at: Minute, totals: Totals, letters: List<Letter> }

pub type NothingTicked {}

pub fn name(number: Int) -> Text { "S-{number}" }

// Returns the flight as a settlement leaves it, and that settlement's record.
pub fn carry_out(flight: Flight, terms: Terms, number: Int, now: Minute) -> (Flight, Settlement) {
  totals = triage.totals(triage.rows(flight), terms.unticked)
  if totals.paid + totals.closed == 0 { fail NothingTicked {} }

  var cases = List<Case>(), letters = List<Letter>()
  for case in flight.cases {
    if decision_on(flight, case, terms, number, now) is some(decision) {
      decided = after_deciding(case, decision)
      letters.push(letter_for(flight, decided, decision))
      cases.push(decided)
    } else {
      cases.push(case)
    }
  }

  (Flight { ..flight, cases }, Settlement { flight_id: flight.id, at: now, totals, letters })
}

// Returns none unless the case has a ticked row.
fn decision_on(flight: Flight, case: Case, terms: Terms, number: Int, now: Minute) -> Decision? {
  row = try triage.row_for(flight, case)
  if not row.is_ticked(terms.unticked) { return none }
  outcome: Outcome = match row.verdict {
    :pay(amount) => if terms.method == :refund { :refund(amount) } else { :credit(amount) }
    else => :unchanged
  }

  Decision { at: now, outcome, note: terms.note, lost: row.lost, settlement: number }
}

// A silent buyer is queued first, just as they would be by hand.
fn after_deciding(take case: Case, decision: Decision) -> Case {
  if case.status() == :quiet { case.open(:queued_by_agent(decision.at)) }
  case.decide(decision)
  case
}

fn letter_for(flight: Flight, case: Case, decision: Decision) -> Letter {
  Letter {
    receipt: case.purchase.receipt,
    passenger: case.purchase.passenger,
    seat: case.purchase.seat,
    outcome: decision.outcome,
    lost: decision.lost,
    reply: reply.write(flight, case, decision),
  }
}
