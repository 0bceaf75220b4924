// The desk is all that the page saves: every flight, with its cases. This file has the rules that
// every change keeps, finds things by their ids, and passes queueing and outages on to a flight.
// The parts in desk/ add records, make decisions and save it.
import json { Json }
import ./case {
  Case, Complaint, Purchase, gains_only, has_chargeback, is_open, is_told, keeps_record,
}
import ./decision { Decision, Outcome, Reason, gives_or_explains, is_borne_out }
import ./flight {
  Assessment, Flight, can_confirm, is_confirmation, is_logging, is_queueing, is_sale, is_up_to_date,
  is_withdrawal,
}
import ./service { Gap, Outage, Service }
import ./settlement { Settlement, Terms, is_fair, is_record, is_settling }
import ./span { Minute, Span }
import ./triage { is_ticked }

part desk/adding, desk/deciding, desk/saving

pub type Desk {
  pub readonly flights: List<Flight> = [],
  pub readonly settlements: List<Settlement> = [],
}
  // A second case for one receipt would let its price be given back twice.
  claim has_one_case_per_receipt(@flights)
  // So would one in other capitals. A saved desk may have such a pair, but no change adds one.
  claim every method { adds_no_second_purchase(old self, self) }
  claim has_one_flight_per_id(@flights)
  // No change drops a flight or a case, or anything that's been said or decided about one.
  claim every method { keeps_every_record(old self, self) }
  // Only a decision gives money or records a chargeback, whether it's made by hand or in a
  // settlement.
  claim every method except [decide, settle] { gives_nothing(old self, self) }
  // No change alters or drops a settlement, so its number, its totals and its replies all last.
  claim every method { (old @settlements).is_prefix_of(@settlements) }
  // No change leaves a case closed on less lost time than the records now show.
  claim every method {
    every i, flight in @flights {
      if i >= old @flights.size or is_up_to_date((old @flights)[i]) { is_up_to_date(flight) }
    }
  }

pub type Mismatch =
  | unknown_flight(Text)
  | unknown_receipt(Text)
  | id_taken(Text)
  | other_capitals(receipt: Text, loaded: Text)
  | not_in_flight(Text)

pub Mismatch is Shown {
  fn text(self) -> Text {
    match self {
      :unknown_flight(id) => "there's no flight {id}"
      :unknown_receipt(receipt) => "there's no purchase {receipt}"
      :id_taken(id) => "{id} is already loaded, with different details"
      :other_capitals(receipt, loaded) =>
        "{receipt} differs only in capitals from {loaded}, which is already loaded"
      :not_in_flight(id) => "that time isn't during flight {id}"
    }
  }
}

pub fn Desk.new() -> Desk { Desk {} }

pub fn Desk.flight(self, id: Str) -> read Flight? { @flights[try @find_flight(id)] }

fn Desk.find_flight(self, id: Str) -> Int? { @flights.find_where(flight => flight.id == id) }

// Returns the positions of a purchase's flight, and of its case in that flight.
pub fn Desk.locate(self, receipt: Str) -> (Int, Int)? {
  claim match result {
    some((i, j)) => @flights.get(i)?.cases.get(j)?.purchase.receipt == receipt
    none => not has_receipt(@flights, receipt)
  }

  for i, flight in @flights {
    if flight.cases.find_where(it => it.purchase.receipt == receipt) is some(j) { return (i, j) }
  }

  none
}

// Puts these cases in the queue, unless they're there already.
pub fn Desk.enqueue(edit self, receipts: [Text], now: Minute) {
  claim changes_only_cases(old self, self, receipts)
  claim every i, flight in old @flights { is_queueing(flight, @flights[i], receipts, now) }

  for edit flight in @flights { flight.enqueue(receipts, now) }
}

pub fn Desk.confirm_outage(edit self, flight_id: Str, down: Span, cause: Str, now: Minute) {
  spec outage = Outage { span: down, source: :confirmed, cause }
  claim changes_only_flight(old self, self, flight_id)
  claim if fails { identical(self, old self) }
  claim every i, flight in old @flights {
    if flight.id == flight_id {
      succeeds == can_confirm(flight, down)
        and (fails or is_confirmation(flight, @flights[i], outage, now))
    }
  }

  i = @find_flight(flight_id) else fail Mismatch.unknown_flight(flight_id)
  @flights[i].confirm_outage(down, cause, now)
}

pub fn Desk.withdraw_outage(edit self, flight_id: Str, outage: Outage) {
  claim changes_only_flight(old self, self, flight_id)
  claim every i, flight in old @flights {
    if flight.id == flight_id { is_withdrawal(flight, @flights[i], outage) }
  }

  if @find_flight(flight_id) is some(i) { @flights[i].withdraw_outage(outage) }
}

// The rest are the terms that the claims use.

spec fn has_one_case_per_receipt(flights: [Flight]) -> Bool {
  every i, flight in flights {
    every j, case in flight.cases {
      every k, other_flight in flights {
        every l, other in other_flight.cases {
          if case.purchase.receipt == other.purchase.receipt { i == k and j == l }
        }
      }
    }
  }
}

spec fn has_one_flight_per_id(flights: [Flight]) -> Bool {
  every i, flight in flights {
    every k, other in flights {
      if flight.id == other.id { i == k }
    }
  }
}

spec fn adds_no_second_purchase(before: Desk, after: Desk) -> Bool {
  every i, flight in after.flights {
    every j, case in flight.cases {
      if i >= before.flights.size or j >= before.flights[i].cases.size {
        every k, other_flight in after.flights {
          every l, other in other_flight.cases {
            if other.purchase.receipt.equals_no_case_ascii(case.purchase.receipt) {
              i == k and j == l
            }
          }
        }
      }
    }
  }
}

spec fn keeps_every_record(before: Desk, after: Desk) -> Bool {
  before.flights.size <= after.flights.size and every i, flight in before.flights {
    is_same_trip(flight, after.flights[i])
      and flight.cases.size <= after.flights[i].cases.size
      and every j, case in flight.cases { keeps_record(case, after.flights[i].cases[j]) }
  }
}

spec fn is_same_trip(a: Flight, b: Flight) -> Bool {
  (a.id, a.number, a.origin, a.destination, a.airborne)
    == (b.id, b.number, b.origin, b.destination, b.airborne)
}

spec fn gives_nothing(before: Desk, after: Desk) -> Bool {
  every i, flight in after.flights {
    every j, case in flight.cases {
      if i < before.flights.size and j < before.flights[i].cases.size {
        was = before.flights[i].cases[j]
        case.given() == was.given() and has_chargeback(case) == has_chargeback(was)
      } else {
        case.given() == 0 and not has_chargeback(case)
      }
    }
  }
}

// All of the desk is as it was, but for the cases of these receipts.
spec fn changes_only_cases(before: Desk, after: Desk, receipts: [Text]) -> Bool {
  after.flights.size == before.flights.size and every i, flight in before.flights {
    is_same_trip(flight, after.flights[i])
      and after.flights[i].service == flight.service
      and after.flights[i].cases.size == flight.cases.size
      and every j, case in flight.cases {
        receipts.has(case.purchase.receipt) or after.flights[i].cases[j] == case
      }
  }
}

spec fn changes_only_flight(before: Desk, after: Desk, id: Str) -> Bool {
  after.flights.size == before.flights.size
    and every i, flight in before.flights { flight.id == id or after.flights[i] == flight }
}

spec fn has_receipt(flights: [Flight], receipt: Str) -> Bool {
  any flight in flights {
    any case in flight.cases { case.purchase.receipt == receipt }
  }
}

pub spec fn has_receipt_in_any_capitals(flights: [Flight], receipt: Str) -> Bool {
  any flight in flights {
    any case in flight.cases { case.purchase.receipt.equals_no_case_ascii(receipt) }
  }
}
