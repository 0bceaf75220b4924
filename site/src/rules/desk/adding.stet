// How loaded records go onto the desk, so that nothing is added twice. Each `add_` returns false
// for a record that the desk already has. So unless it fails, the desk then has that record, just
// where it was asked to put it.
part of desk

pub fn Desk.add_flight(edit self, flight: Flight) -> Bool {
  proved require flight.cases.is_empty()
  claim if succeeds {
    any known in @flights { is_same_trip(known, flight) }
  }

  if @flight(flight.id) is some(known) {
    if Flight { ..known, service: Service {}, cases: [] } == flight { return false }
    fail Mismatch.id_taken(flight.id)
  }

  @flights.push(flight)
  true
}

pub fn Desk.add_gap(edit self, flight_id: Str, gap: Gap) -> Bool {
  claim changes_only_flight(old self, self, flight_id)
  claim every i, flight in old @flights { @flights[i].cases == flight.cases }
  claim if succeeds {
    any flight in @flights { flight.id == flight_id and flight.service.gaps.has(gap) }
  }

  i = @find_flight(flight_id) else fail Mismatch.unknown_flight(flight_id)
  edit flight = @flights[i]
  if flight.airborne.overlap(gap.span) is none { fail Mismatch.not_in_flight(flight_id) }
  if flight.service.gaps.has(gap) { return false }
  flight.service.gaps.push(gap)
  true
}

pub fn Desk.add_outage(edit self, flight_id: Str, down: Span, cause: Str, now: Minute) -> Bool {
  spec line = Outage { span: down, source: :logged, cause }
  claim changes_only_flight(old self, self, flight_id)
  claim if fails or not result { identical(self, old self) }
  claim if succeeds {
    any flight in @flights { flight.id == flight_id and flight.service.outages.has(line) }
  }

  claim every i, flight in old @flights {
    if flight.id == flight_id {
      is_new = overlaps(down, flight.airborne) and not flight.service.outages.has(line)
      (succeeds and result) == is_new and (not is_new or is_logging(flight, @flights[i], line, now))
    }
  }

  i = @find_flight(flight_id) else fail Mismatch.unknown_flight(flight_id)
  edit flight = @flights[i]
  if flight.airborne.overlap(down) is none { fail Mismatch.not_in_flight(flight_id) }
  if flight.service.outages.has(Outage { span: down, source: :logged, cause }) { return false }
  flight.log_outage(down, cause, now)
  true
}

pub fn Desk.add_purchase(edit self, flight_id: Str, purchase: Purchase, now: Minute) -> Bool {
  claim changes_only_flight(old self, self, flight_id)
  claim if succeeds { has_purchase(@flights, flight_id, purchase) }

  claim if has_receipt_in_any_capitals(old @flights, purchase.receipt) {
    identical(self, old self) and (fails or not result)
  } else {
    every i, flight in old @flights {
      if flight.id == flight_id {
        succeeds and result and is_sale(flight, @flights[i], purchase, now)
      }
    }
  }

  if @sale_like(purchase.receipt) is some(known) {
    if known.flight_id == flight_id and known.purchase == purchase { return false }
    if known.purchase.receipt == purchase.receipt { fail Mismatch.id_taken(purchase.receipt) }
    fail Mismatch.other_capitals(purchase.receipt, known.purchase.receipt)
  }

  i = @find_flight(flight_id) else fail Mismatch.unknown_flight(flight_id)
  @flights[i].add_purchase(purchase, now)
  true
}

data Sale { flight_id: Str, purchase: read Purchase }

// Returns the sale that has this very receipt, or else the first that has it in other capitals. A
// desk from an earlier version may have both.
fn Desk.sale_like(self, receipt: Str) -> Sale? {
  claim (result is not none) == has_receipt_in_any_capitals(@flights, receipt)
  claim if result is some(sale) {
    has_purchase(@flights, sale.flight_id, sale.purchase)
      and sale.purchase.receipt.equals_no_case_ascii(receipt)
  }

  var closest: Sale? = none
  for flight in @flights {
    if closest is none {
      alike = flight.cases.first_where(it => are_alike(it.purchase.receipt, receipt)) else continue
      closest = Sale { flight_id: flight.id, purchase: alike.purchase }
      if alike.purchase.receipt == receipt { break }
    }

    if flight.cases.first_where(it => it.purchase.receipt == receipt) is some(exact) {
      return Sale { flight_id: flight.id, purchase: exact.purchase }
    }
  }

  closest
}

// A load compares each row with every purchase, and most receipts differ in their last character.
fn are_alike(a: Str, b: Str) -> Bool {
  claim result == a.equals_no_case_ascii(b)

  if a.size != b.size { return false }
  if a.size > 0 and a[a.size - 1].lower_ascii() != b[b.size - 1].lower_ascii() { return false }
  a.equals_no_case_ascii(b)
}

pub fn Desk.add_complaint(edit self, receipt: Str, complaint: Complaint) -> Bool {
  claim changes_only_cases(old self, self, [receipt])
  claim if fails or not result { identical(self, old self) }
  claim if succeeds {
    any flight in @flights {
      any case in flight.cases {
        case.purchase.receipt == receipt and case.history.has(:wrote(complaint))
      }
    }
  }

  // A new claim opens its case, and one that's loaded again doesn't.
  claim every i, flight in old @flights {
    every j, case in flight.cases {
      if case.purchase.receipt == receipt {
        after = @flights[i].cases[j]
        is_new = (complaint.reported is not some(down) or overlaps(down, flight.airborne))
          and every event in case.history { event is not :wrote(known) or known.id != complaint.id }
        (succeeds and result) == is_new
          and (not is_new or (is_open(after) and gains_only(case, after, :wrote(complaint))))
      }
    }
  }

  (i, j) = @locate(receipt) else fail Mismatch.unknown_receipt(receipt)
  edit flight = @flights[i]
  if complaint.reported is some(down) and flight.airborne.overlap(down) is none {
    fail Mismatch.not_in_flight(flight.id)
  }

  earlier = flight.cases[j].complaints()
  if earlier.has(complaint) { return false }
  if earlier.any(it => it.id == complaint.id) { fail Mismatch.id_taken(complaint.id) }
  flight.cases[j].open(:wrote(complaint))
  true
}

// The rest are the terms that the claims use.

spec fn overlaps(a: Span, b: Span) -> Bool { a.from < b.to and b.from < a.to }

spec fn has_purchase(flights: [Flight], flight_id: Str, purchase: Purchase) -> Bool {
  any flight in flights {
    flight.id == flight_id and any case in flight.cases { case.purchase == purchase }
  }
}
