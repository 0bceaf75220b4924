// A settlement decides a flight's plain cases together, and leaves a record of what it told them.
import ./case { Case, Event, has_chargeback, is_quiet, is_told, keeps_record, paid_for_time }
import ./decision { Decision, Outcome, Reason, is_borne_out }
import ./flight { Flight, is_up_to_date }
import ./reply
import ./span { Minute }
import ./triage { Totals, awaits_answer, is_ticked }

pub table Method | label: Str {
  refund         | "Refund"
  credit         | "Credit"
}

// What the agent chose in the preview. `unticked` holds receipts.
pub data Terms { method: Method = :refund, note: Text = "", unticked: Set<Text> = Set() }

// A letter is always ours: a reply, with whom it's for and what it gave. The reply is kept word for
// word, since one that was written again would follow the case.
pub data Letter {
  receipt: Text,
  passenger: Text,
  seat: Text,
  outcome: Outcome,
  lost: Size,
  reply: Text,
}

// Its number is its place among the desk's settlements, counting from 1.
pub data Settlement { flight_id: Text, at: Minute, totals: Totals, letters: List<Letter> }

pub type NothingTicked {}

pub fn name(number: Int) -> Text { "S-{number}" }

// Returns the flight as a settlement leaves it, and that settlement's record.
pub fn carry_out(flight: Flight, terms: Terms, number: Int, now: Minute) -> (Flight, Settlement) {
  claim succeeds == any case in flight.cases { is_ticked(flight, case, terms.unticked) }
  claim if succeeds {
    is_settling(flight, result.0, terms, number, now)
      and is_record(result.1, flight, result.0, terms, now)
  }

  claim if succeeds {
    every j, case in flight.cases {
      is_fair(flight, case, result.0.cases[j]) and keeps_record(case, result.0.cases[j])
    }
  }

  claim if succeeds and is_up_to_date(flight) { is_up_to_date(result.0) }

  var cases = List<Case>(), letters = List<Letter>()
  for at, case in flight.cases {
    invariant cases.size == at
    invariant every j in 0..at {
      is_settled(flight, flight.cases[j], cases[j], terms, number, now)
    }

    invariant every j in 0..at { is_fair(flight, flight.cases[j], cases[j]) }
    invariant every j in 0..at { keeps_record(flight.cases[j], cases[j]) }
    invariant cases.sum(it => it.given()) - flight.cases[..at].sum(it => it.given())
      == flight.cases[..at].sum(it => triage.payment(flight, it, terms.unticked, terms.method))
    invariant letters.map(it => it.receipt)
      == flight.cases[..at]
        .filter(it => is_ticked(flight, it, terms.unticked))
        .map(it => it.purchase.receipt)
    invariant letters.is_empty()
      == every j in 0..at { not is_ticked(flight, flight.cases[j], terms.unticked) }
    invariant every letter in letters {
      any it in cases { is_letter_to(letter, flight, it) }
    }

    (after, letter) = settle_case(flight, case, terms, number, now)
    cases.push(after)
    if letter is some(written) { letters.push(written) }
  }

  if letters.is_empty() { fail NothingTicked {} }
  totals = triage.totals_of(flight, terms.unticked, terms.method)
  (Flight { ..flight, cases }, Settlement { flight_id: flight.id, at: now, totals, letters })
}

// A case that has no ticked row comes back as it was, and gets no letter.
fn settle_case(
  flight: Flight,
  case: Case,
  terms: Terms,
  number: Int,
  now: Minute,
) -> (Case, Letter?) {
  claim succeeds
  claim if succeeds { is_settled(flight, case, result.0, terms, number, now) }
  claim if succeeds {
    is_fair(flight, case, result.0) and keeps_record(case, result.0)
  }

  claim if succeeds {
    result.0.given() == case.given() + triage.payment(flight, case, terms.unticked, terms.method)
  }

  claim if succeeds {
    (result.1 is not none) == is_ticked(flight, case, terms.unticked)
      and if result.1 is some(letter) { is_letter_to(letter, flight, result.0) }
  }

  row = triage.row_for(flight, case) else return (case, none)
  if not row.is_ticked(terms.unticked) { return (case, none) }
  outcome: Outcome = match row.verdict {
    :pay(amount) => if terms.method == :refund { :refund(amount) } else { :credit(amount) }
    else => :unchanged
  }

  // A silent buyer is queued first, just as they would be by hand.
  var after = case
  if after.status() == :quiet { after.open(:queued_by_agent(now)) }
  entered = Decision { at: now, outcome, note: terms.note, lost: row.lost, settlement: number }
  decision = case.with_bonus(entered)
  after.decide(decision)
  letter = letter_for(flight, after, decision)
  (after, letter)
}

fn letter_for(flight: Flight, case: Case, decision: Decision) -> Letter {
  Letter {
    receipt: case.purchase.receipt,
    passenger: case.purchase.passenger,
    seat: case.purchase.seat,
    outcome: decision.outcome,
    lost: decision.lost,
    reply: reply.write(flight, case, decision),
  }
}

// The rest are the terms that the claims use.

// Each ticked case gains one decision, which gives just what's due and a credit's bonus on that.
// Nothing else changes.
pub spec fn is_settling(
  before: Flight,
  after: Flight,
  terms: Terms,
  number: Int,
  now: Minute,
) -> Bool {
  after == Flight { ..before, cases: after.cases }
    and after.cases.size == before.cases.size
    and every j, case in before.cases {
      is_settled(before, case, after.cases[j], terms, number, now)
    }
}

spec fn is_settled(
  flight: Flight,
  before: Case,
  after: Case,
  terms: Terms,
  number: Int,
  now: Minute,
) -> Bool {
  if not is_ticked(flight, before, terms.unticked) { return after == before }
  some(:decided(made)) = after.history.last() else return false
  assessment = flight.assess(before)
  earlier: [Event] = if is_quiet(before) { [Event.queued_by_agent(now)] } else { before.history }
  after.purchase == before.purchase
    and after.history == earlier + [Event.decided(made)]
    and made == Decision {
      at: now,
      outcome: made.outcome,
      note: terms.note,
      lost: assessment.minutes.lost,
      settlement: number,
      bonus: made.bonus,
    }
    and match made.outcome {
      :refund(amount) => terms.method == :refund and amount == assessment.due
      :credit(amount) => {
        bonus = before.bonus_on(assessment.due)
        terms.method == :credit
          and amount == assessment.due + bonus
          and (made.bonus else 0) == bonus
      }
      :unchanged => assessment.due == 0
      :decline(_) => false
    }
}

// The harm: nobody is left short, or paid past their suggestion but for a bonus. No claim is
// answered with "No change", and nobody is told again a reason that has become untrue.
pub spec fn is_fair(flight: Flight, before: Case, after: Case) -> Bool {
  if after == before { return true }
  assessment = flight.assess(before)
  flight.assess(after).due == 0
    and paid_for_time(after) <= max(paid_for_time(before), assessment.suggested)
    and has_chargeback(after) == has_chargeback(before)
    and (after.given() > before.given()
      or (not awaits_answer(before) and every reason: Reason {
        if is_told(before, :unchanged, reason) { is_borne_out(reason, assessment, before) }
      }))
}

// The record has the preview's totals, which are what was given, and a letter for each ticked case.
pub spec fn is_record(
  record: Settlement,
  before: Flight,
  after: Flight,
  terms: Terms,
  now: Minute,
) -> Bool {
  ticked = before.cases.filter(case => is_ticked(before, case, terms.unticked))
  (record.flight_id, record.at) == (before.id, now)
    and record.totals == triage.totals(triage.rows(before), terms.unticked, terms.method)
    and triage.is_summary(record.totals, before, terms.unticked, terms.method)
    and record.totals.amount
      == after.cases.sum(it => it.given()) - before.cases.sum(it => it.given())
    and record.letters.map(it => it.receipt) == ticked.map(it => it.purchase.receipt)
    and every letter in record.letters {
      any case in after.cases { is_letter_to(letter, before, case) }
    }
}

spec fn is_letter_to(letter: Letter, flight: Flight, case: Case) -> Bool {
  some(:decided(made)) = case.history.last() else return false
  (letter.receipt, letter.passenger, letter.seat)
      == (case.purchase.receipt, case.purchase.passenger, case.purchase.seat)
    and (letter.outcome, letter.lost) == (made.outcome, made.lost)
    and letter.reply == reply.write(flight, case, made)
}
