// The only two changes that give money: a decision by hand, and a settlement.
part of desk

// The records contradict the reason that the passenger would be told.
pub type UntrueReason {}

// The flight is no longer as a settlement's preview showed it.
pub type FlightChanged {}

// Whether a case is on the desk just as it was shown, with the same minutes and the same amount
// due.
pub fn Desk.still_has(self, shown: Case, assessment: Assessment) -> Bool {
  claim result == any flight in @flights {
    flight.cases.has(shown) and flight.assess(shown) == assessment
  }

  (i, j) = @locate(shown.purchase.receipt) else return false
  @flights[i].cases[j] == shown and @flights[i].assess(shown) == assessment
}

// A credit's amount is given as the agent entered it, and its bonus is added here.
pub fn Desk.decide(edit self, receipt: Str, outcome: Outcome, note: Str, now: Minute) {
  // A decision touches only its own receipt, and one that's refused touches nothing.
  claim changes_only_cases(old self, self, [receipt])
  claim if fails { identical(self, old self) } else { has_receipt(old @flights, receipt) }

  // That case takes it as it was given, with any bonus, and with the minutes that it has lost on
  // its own flight.
  claim every i, flight in old @flights {
    every j, case in flight.cases {
      made = Decision {
        at: now,
        outcome,
        note,
        lost: flight.service.tally(case.purchase.session).lost,
      }

      if case.purchase.receipt == receipt {
        is_true = every reason: Reason {
          if is_told(case, outcome, reason) { is_borne_out(reason, flight.assess(case), case) }
        }

        succeeds == (is_true and case.refusal(made) is none)
          and (fails or gains_only(case, @flights[i].cases[j], :decided(case.with_bonus(made))))
      }
    }
  }

  // Nobody who's due money is sent away with neither a payment nor a reason.
  claim every flight in old @flights {
    every case in flight.cases {
      if succeeds and case.purchase.receipt == receipt and flight.assess(case).due > 0 {
        gives_or_explains(outcome, note)
      }
    }
  }

  (i, j) = @locate(receipt) else fail Mismatch.unknown_receipt(receipt)
  edit flight = @flights[i]
  assessment = flight.assess(flight.cases[j])
  edit case = flight.cases[j]
  if case.reason_told(outcome) is some(reason) and not reason.fits(assessment, case) {
    fail UntrueReason {}
  }

  case.decide(case.with_bonus(Decision { at: now, outcome, note, lost: assessment.minutes.lost }))
}

// Decides the ticked cases in the preview of the flight that was `shown`, and returns the
// settlement's number.
pub fn Desk.settle(edit self, shown: Flight, terms: Terms, now: Minute) -> Int {
  // It's refused just if the flight has changed or no row is ticked, and then touches nothing.
  claim succeeds
    == ((old @flights).has(shown)
      and any case in shown.cases { is_ticked(shown, case, terms.unticked) })
  claim if fails { identical(self, old self) }
  claim changes_only_flight(old self, self, shown.id)

  claim if succeeds { result == @settlements.size == old @settlements.size + 1 }
  claim every i, flight in old @flights {
    if succeeds and flight.id == shown.id {
      is_settling(shown, @flights[i], terms, result, now)
        and is_record(@settlements[result - 1], shown, @flights[i], terms, now)
        and every j, case in shown.cases { is_fair(shown, case, @flights[i].cases[j]) }
    }
  }

  i = @find_flight(shown.id) else fail FlightChanged {}
  if @flights[i] != shown { fail FlightChanged {} }

  number = @settlements.size + 1
  (settled, record) = settlement.carry_out(@flights[i], terms, number, now)
  @flights[i] = settled
  @settlements.push(record)
  number
}
