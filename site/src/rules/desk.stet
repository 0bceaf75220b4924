// The desk is all that the page saves: every flight, with its cases. It finds things by their ids,
// and sees that nothing is added twice. Each `add_` returns false for a record that it already has,
// so unless it fails, the desk then has that record, just where it was asked to put it.
import json { Json }
import ./case {
  Case, Complaint, Purchase, gains_only, has_chargeback, is_open, is_told, keeps_record,
}
import ./decision { Decision, Outcome, Reason, gives_or_explains, is_borne_out }
import ./flight {
  Assessment, Flight, can_confirm, is_confirmation, is_logging, is_queueing, is_sale, is_up_to_date,
  is_withdrawal,
}
import ./service { Gap, Outage, Service }
import ./settlement { Settlement, Terms, is_fair, is_record, is_settling }
import ./span { Minute, Span }
import ./triage { is_ticked }

pub type Desk {
  pub readonly flights: List<Flight> = [],
  pub readonly settlements: List<Settlement> = [],
}
  // A second case for one receipt would let its price be given back twice.
  claim has_one_case_per_receipt(@flights)
  // So would one in other capitals. A saved desk may have such a pair, but no change adds one.
  claim every method { adds_no_second_purchase(old self, self) }
  claim has_one_flight_per_id(@flights)
  // No change drops a flight or a case, or anything that's been said or decided about one.
  claim every method { keeps_every_record(old self, self) }
  // Only a decision gives money or records a chargeback, whether it's made by hand or in a
  // settlement.
  claim every method except [decide, settle] { gives_nothing(old self, self) }
  // No change alters or drops a settlement, so its number, its totals and its replies all last.
  claim every method { (old @settlements).is_prefix_of(@settlements) }
  // No change leaves a case closed on less lost time than the records now show.
  claim every method {
    every i, flight in @flights {
      if i >= old @flights.size or is_up_to_date((old @flights)[i]) { is_up_to_date(flight) }
    }
  }

pub Desk is Json

// A desk as it's saved, which isn't trusted to keep those claims.
pub data SavedDesk { flights: List<Flight> = [], settlements: List<Settlement> = [] }
pub SavedDesk is Json { omits_defaults = true }

pub Desk is StandIn {
  fn stand_in(self) -> SavedDesk { SavedDesk { flights: @flights, settlements: @settlements } }

  fn from_stand_in(take saved: SavedDesk) -> Desk? {
    if not has_no_repeats(saved.flights) { return none }
    Desk { flights: take saved.flights, settlements: take saved.settlements }
  }
}

pub type Mismatch =
  | unknown_flight(Text)
  | unknown_receipt(Text)
  | id_taken(Text)
  | other_capitals(receipt: Text, loaded: Text)
  | not_in_flight(Text)

pub Mismatch is Shown {
  fn text(self) -> Text {
    match self {
      :unknown_flight(id) => "there's no flight {id}"
      :unknown_receipt(receipt) => "there's no purchase {receipt}"
      :id_taken(id) => "{id} is already loaded, with different details"
      :other_capitals(receipt, loaded) =>
        "{receipt} differs only in capitals from {loaded}, which is already loaded"
      :not_in_flight(id) => "that time isn't during flight {id}"
    }
  }
}

// The records contradict the reason that the passenger would be told.
pub type UntrueReason {}

// The flight is no longer as a settlement's preview showed it.
pub type StalePreview {}

pub fn Desk.new() -> Desk { Desk {} }

pub fn Desk.flight(self, id: Str) -> read Flight? { @flights[try @find_flight(id)] }

fn Desk.find_flight(self, id: Str) -> Int? { @flights.find_where(flight => flight.id == id) }

// Returns the positions of a purchase's flight, and of its case in that flight.
pub fn Desk.locate(self, receipt: Str) -> (Int, Int)? {
  claim match result {
    some((i, j)) => @flights.get(i)?.cases.get(j)?.purchase.receipt == receipt
    none => not has_receipt(@flights, receipt)
  }

  for i, flight in @flights {
    if flight.cases.find_where(it => it.purchase.receipt == receipt) is some(j) { return (i, j) }
  }

  none
}

// Like `locate`, but finds a receipt in any capitals.
pub fn Desk.locate_alike(self, receipt: Str) -> (Int, Int)? {
  claim match result {
    some((i, j)) => @flights.get(i)?.cases.get(j) is some(case)
      and case.purchase.receipt.equals_no_case_ascii(receipt)
    none => not has_receipt_in_any_capitals(@flights, receipt)
  }

  for i, flight in @flights {
    for j, case in flight.cases {
      if are_alike(case.purchase.receipt, receipt) { return (i, j) }
    }
  }

  none
}

// Whether a case is on the desk just as it was shown, with the same minutes and the same amount
// due.
pub fn Desk.still_has(self, shown: Case, assessment: Assessment) -> Bool {
  claim result == any flight in @flights {
    flight.cases.has(shown) and flight.assess(shown) == assessment
  }

  (i, j) = @locate(shown.purchase.receipt) else return false
  @flights[i].cases[j] == shown and @flights[i].assess(shown) == assessment
}

pub fn Desk.add_flight(edit self, flight: Flight) -> Bool {
  proved require flight.cases.is_empty()
  claim if succeeds {
    any known in @flights { is_same_trip(known, flight) }
  }

  if @flight(flight.id) is some(known) {
    if Flight { ..known, service: Service {}, cases: [] } == flight { return false }
    fail Mismatch.id_taken(flight.id)
  }

  @flights.push(flight)
  true
}

pub fn Desk.add_gap(edit self, flight_id: Str, gap: Gap) -> Bool {
  claim changes_only_flight(old self, self, flight_id)
  claim every i, flight in old @flights { @flights[i].cases == flight.cases }
  claim if succeeds {
    any flight in @flights { flight.id == flight_id and flight.service.gaps.has(gap) }
  }

  i = @find_flight(flight_id) else fail Mismatch.unknown_flight(flight_id)
  edit flight = @flights[i]
  if flight.airborne.overlap(gap.span) is none { fail Mismatch.not_in_flight(flight_id) }
  if flight.service.gaps.has(gap) { return false }
  flight.service.gaps.push(gap)
  true
}

pub fn Desk.add_outage(edit self, flight_id: Str, down: Span, cause: Str, now: Minute) -> Bool {
  spec line = Outage { span: down, source: :logged, cause }
  claim changes_only_flight(old self, self, flight_id)
  claim if fails or not result { identical(self, old self) }
  claim if succeeds {
    any flight in @flights { flight.id == flight_id and flight.service.outages.has(line) }
  }

  claim every i, flight in old @flights {
    if flight.id == flight_id {
      is_new = overlaps(down, flight.airborne) and not flight.service.outages.has(line)
      (succeeds and result) == is_new and (not is_new or is_logging(flight, @flights[i], line, now))
    }
  }

  i = @find_flight(flight_id) else fail Mismatch.unknown_flight(flight_id)
  edit flight = @flights[i]
  if flight.airborne.overlap(down) is none { fail Mismatch.not_in_flight(flight_id) }
  if flight.service.outages.has(Outage { span: down, source: :logged, cause }) { return false }
  flight.log_outage(down, cause, now)
  true
}

pub fn Desk.add_purchase(edit self, flight_id: Str, purchase: Purchase, now: Minute) -> Bool {
  claim changes_only_flight(old self, self, flight_id)
  claim if succeeds {
    any flight in @flights {
      flight.id == flight_id and any case in flight.cases { case.purchase == purchase }
    }
  }

  claim if has_receipt_in_any_capitals(old @flights, purchase.receipt) {
    identical(self, old self) and (fails or not result)
  } else {
    every i, flight in old @flights {
      if flight.id == flight_id {
        succeeds and result and is_sale(flight, @flights[i], purchase, now)
      }
    }
  }

  if @locate_alike(purchase.receipt) is some((k, l)) {
    // A saved desk may have the receipt both in these capitals and in others.
    loaded = @flights[k].cases[l].purchase.receipt
    exact = if loaded == purchase.receipt { some((k, l)) } else { @locate(purchase.receipt) }
    (i, j) = exact else fail Mismatch.other_capitals(purchase.receipt, loaded)
    if @flights[i].id == flight_id and @flights[i].cases[j].purchase == purchase { return false }
    fail Mismatch.id_taken(purchase.receipt)
  }

  i = @find_flight(flight_id) else fail Mismatch.unknown_flight(flight_id)
  @flights[i].add_purchase(purchase, now)
  true
}

pub fn Desk.add_complaint(edit self, receipt: Str, complaint: Complaint) -> Bool {
  claim changes_only_cases(old self, self, [receipt])
  claim if fails or not result { identical(self, old self) }
  claim if succeeds {
    any flight in @flights {
      any case in flight.cases {
        case.purchase.receipt == receipt and case.history.has(:wrote(complaint))
      }
    }
  }

  // A new claim opens its case, and one that's loaded again doesn't.
  claim every i, flight in old @flights {
    every j, case in flight.cases {
      if case.purchase.receipt == receipt {
        after = @flights[i].cases[j]
        is_new = (complaint.reported is not some(down) or overlaps(down, flight.airborne))
          and every event in case.history { event is not :wrote(known) or known.id != complaint.id }
        (succeeds and result) == is_new
          and (not is_new or (is_open(after) and gains_only(case, after, :wrote(complaint))))
      }
    }
  }

  (i, j) = @locate(receipt) else fail Mismatch.unknown_receipt(receipt)
  edit flight = @flights[i]
  if complaint.reported is some(down) and flight.airborne.overlap(down) is none {
    fail Mismatch.not_in_flight(flight.id)
  }

  earlier = flight.cases[j].complaints()
  if earlier.has(complaint) { return false }
  if earlier.any(it => it.id == complaint.id) { fail Mismatch.id_taken(complaint.id) }
  flight.cases[j].open(:wrote(complaint))
  true
}

// A credit's amount is given as the agent entered it, and its bonus is added here.
pub fn Desk.decide(edit self, receipt: Str, outcome: Outcome, note: Str, now: Minute) {
  // A decision touches only its own receipt, and one that's refused touches nothing.
  claim changes_only_cases(old self, self, [receipt])
  claim if fails { identical(self, old self) } else { has_receipt(old @flights, receipt) }

  // That case takes it as it was given, with any bonus, and with the minutes that it has lost on
  // its own flight.
  claim every i, flight in old @flights {
    every j, case in flight.cases {
      made = Decision {
        at: now,
        outcome,
        note,
        lost: flight.service.tally(case.purchase.session).lost,
      }

      if case.purchase.receipt == receipt {
        is_true = every reason: Reason {
          if is_told(case, outcome, reason) { is_borne_out(reason, flight.assess(case), case) }
        }

        succeeds == (is_true and case.refusal(made) is none)
          and (fails or gains_only(case, @flights[i].cases[j], :decided(case.with_bonus(made))))
      }
    }
  }

  // Nobody who's due money is sent away with neither a payment nor a reason.
  claim every flight in old @flights {
    every case in flight.cases {
      if succeeds and case.purchase.receipt == receipt and flight.assess(case).due > 0 {
        gives_or_explains(outcome, note)
      }
    }
  }

  (i, j) = @locate(receipt) else fail Mismatch.unknown_receipt(receipt)
  edit flight = @flights[i]
  assessment = flight.assess(flight.cases[j])
  edit case = flight.cases[j]
  if case.reason_told(outcome) is some(reason) and not reason.fits(assessment, case) {
    fail UntrueReason {}
  }

  case.decide(case.with_bonus(Decision { at: now, outcome, note, lost: assessment.minutes.lost }))
}

// Decides the ticked cases in the preview of the flight that was `shown`, and returns the
// settlement's number.
pub fn Desk.settle(edit self, shown: Flight, terms: Terms, now: Minute) -> Int {
  // It's refused just if the flight has changed or no row is ticked, and then touches nothing.
  claim succeeds
    == ((old @flights).has(shown)
      and any case in shown.cases { is_ticked(shown, case, terms.unticked) })
  claim if fails { identical(self, old self) }
  claim changes_only_flight(old self, self, shown.id)

  claim if succeeds { result == @settlements.size == old @settlements.size + 1 }
  claim every i, flight in old @flights {
    if succeeds and flight.id == shown.id {
      is_settling(shown, @flights[i], terms, result, now)
        and is_record(@settlements[result - 1], shown, @flights[i], terms, now)
        and every j, case in shown.cases { is_fair(shown, case, @flights[i].cases[j]) }
    }
  }

  i = @find_flight(shown.id) else fail StalePreview {}
  if @flights[i] != shown { fail StalePreview {} }

  number = @settlements.size + 1
  (settled, record) = settlement.carry_out(@flights[i], terms, number, now)
  @flights[i] = settled
  @settlements.push(record)
  number
}

pub fn Desk.confirm_outage(edit self, flight_id: Str, down: Span, cause: Str, now: Minute) {
  spec outage = Outage { span: down, source: :confirmed, cause }
  claim changes_only_flight(old self, self, flight_id)
  claim if fails { identical(self, old self) }
  claim every i, flight in old @flights {
    if flight.id == flight_id {
      succeeds == can_confirm(flight, down)
        and (fails or is_confirmation(flight, @flights[i], outage, now))
    }
  }

  i = @find_flight(flight_id) else fail Mismatch.unknown_flight(flight_id)
  @flights[i].confirm_outage(down, cause, now)
}

// Puts these cases in the queue, unless they're there already.
pub fn Desk.enqueue(edit self, receipts: [Text], now: Minute) {
  claim changes_only_cases(old self, self, receipts)
  claim every i, flight in old @flights { is_queueing(flight, @flights[i], receipts, now) }

  for edit flight in @flights { flight.enqueue(receipts, now) }
}

pub fn Desk.withdraw_outage(edit self, flight_id: Str, outage: Outage) {
  claim changes_only_flight(old self, self, flight_id)
  claim every i, flight in old @flights {
    if flight.id == flight_id { is_withdrawal(flight, @flights[i], outage) }
  }

  if @find_flight(flight_id) is some(i) { @flights[i].withdraw_outage(outage) }
}

// A load compares each row with every purchase, and most receipts differ in their last character.
fn are_alike(a: Str, b: Str) -> Bool {
  claim result == a.equals_no_case_ascii(b)

  if a.size != b.size { return false }
  if a.size > 0 and a[a.size - 1].lower_ascii() != b[b.size - 1].lower_ascii() { return false }
  a.equals_no_case_ascii(b)
}

// This runs each time that a saved desk is read, so it can't afford to compare every pair.
fn has_no_repeats(flights: [Flight]) -> Bool {
  claim result == (has_one_case_per_receipt(flights) and has_one_flight_per_id(flights))

  var ids = Set<Text>(), receipts = Set<Text>()
  for i, flight in flights {
    invariant has_one_case_per_receipt(flights[..i]) and has_one_flight_per_id(flights[..i])
    invariant every id: Text {
      ids.has(id) == any k in 0..i { flights[k].id == id }
    }

    invariant every receipt: Text { receipts.has(receipt) == has_receipt(flights[..i], receipt) }

    if not ids.add(flight.id) { return false }
    for j, case in flight.cases {
      invariant flight.cases[..j].all_distinct(it => it.purchase.receipt)
      invariant every l in 0..j {
        not has_receipt(flights[..i], flight.cases[l].purchase.receipt)
      }

      invariant every receipt: Text {
        receipts.has(receipt)
          == (has_receipt(flights[..i], receipt)
            or any l in 0..j { flight.cases[l].purchase.receipt == receipt })
      }

      if not receipts.add(case.purchase.receipt) { return false }
    }
  }

  true
}

// The rest are the terms that the claims above use.
spec fn has_one_case_per_receipt(flights: [Flight]) -> Bool {
  every i, flight in flights {
    every j, case in flight.cases {
      every k, other_flight in flights {
        every l, other in other_flight.cases {
          if case.purchase.receipt == other.purchase.receipt { i == k and j == l }
        }
      }
    }
  }
}

spec fn has_one_flight_per_id(flights: [Flight]) -> Bool {
  every i, flight in flights {
    every k, other in flights {
      if flight.id == other.id { i == k }
    }
  }
}

spec fn adds_no_second_purchase(before: Desk, after: Desk) -> Bool {
  every i, flight in after.flights {
    every j, case in flight.cases {
      if i >= before.flights.size or j >= before.flights[i].cases.size {
        every k, other_flight in after.flights {
          every l, other in other_flight.cases {
            if other.purchase.receipt.equals_no_case_ascii(case.purchase.receipt) {
              i == k and j == l
            }
          }
        }
      }
    }
  }
}

spec fn keeps_every_record(before: Desk, after: Desk) -> Bool {
  before.flights.size <= after.flights.size and every i, flight in before.flights {
    is_same_trip(flight, after.flights[i])
      and flight.cases.size <= after.flights[i].cases.size
      and every j, case in flight.cases { keeps_record(case, after.flights[i].cases[j]) }
  }
}

spec fn is_same_trip(a: Flight, b: Flight) -> Bool {
  (a.id, a.number, a.origin, a.destination, a.airborne)
    == (b.id, b.number, b.origin, b.destination, b.airborne)
}

spec fn gives_nothing(before: Desk, after: Desk) -> Bool {
  every i, flight in after.flights {
    every j, case in flight.cases {
      if i < before.flights.size and j < before.flights[i].cases.size {
        was = before.flights[i].cases[j]
        case.given() == was.given() and has_chargeback(case) == has_chargeback(was)
      } else {
        case.given() == 0 and not has_chargeback(case)
      }
    }
  }
}

// All of the desk is as it was, but for the cases of these receipts.
spec fn changes_only_cases(before: Desk, after: Desk, receipts: [Text]) -> Bool {
  after.flights.size == before.flights.size and every i, flight in before.flights {
    is_same_trip(flight, after.flights[i])
      and after.flights[i].service == flight.service
      and after.flights[i].cases.size == flight.cases.size
      and every j, case in flight.cases {
        receipts.has(case.purchase.receipt) or after.flights[i].cases[j] == case
      }
  }
}

spec fn changes_only_flight(before: Desk, after: Desk, id: Str) -> Bool {
  after.flights.size == before.flights.size
    and every i, flight in before.flights { flight.id == id or after.flights[i] == flight }
}

spec fn overlaps(a: Span, b: Span) -> Bool { a.from < b.to and b.from < a.to }

spec fn has_receipt(flights: [Flight], receipt: Str) -> Bool {
  any flight in flights {
    any case in flight.cases { case.purchase.receipt == receipt }
  }
}

spec fn has_receipt_in_any_capitals(flights: [Flight], receipt: Str) -> Bool {
  any flight in flights {
    any case in flight.cases { case.purchase.receipt.equals_no_case_ascii(receipt) }
  }
}
