// The desk's saved form, and the check that it has to pass when it's read.
part of desk

pub Desk is Json

// A desk as it's saved, which isn't trusted to keep a Desk's claims.
pub data SavedDesk { flights: List<Flight> = [], settlements: List<Settlement> = [] }
pub SavedDesk is Json { omits_defaults = true }

pub Desk is StandIn {
  fn stand_in(self) -> SavedDesk { SavedDesk { flights: @flights, settlements: @settlements } }

  fn from_stand_in(take saved: SavedDesk) -> Desk? {
    if not has_no_repeats(saved.flights) { return none }
    Desk { flights: take saved.flights, settlements: take saved.settlements }
  }
}

// This runs each time that a saved desk is read, so it can't afford to compare every pair.
fn has_no_repeats(flights: [Flight]) -> Bool {
  claim result == (has_one_case_per_receipt(flights) and has_one_flight_per_id(flights))

  var ids = Set<Text>(), receipts = Set<Text>()
  for i, flight in flights {
    invariant has_one_case_per_receipt(flights[..i]) and has_one_flight_per_id(flights[..i])
    invariant every id: Text {
      ids.has(id) == any k in 0..i { flights[k].id == id }
    }

    invariant every receipt: Text { receipts.has(receipt) == has_receipt(flights[..i], receipt) }

    if not ids.add(flight.id) { return false }
    for j, case in flight.cases {
      invariant flight.cases[..j].all_distinct(it => it.purchase.receipt)
      invariant every l in 0..j {
        not has_receipt(flights[..i], flight.cases[l].purchase.receipt)
      }

      invariant every receipt: Text {
        receipts.has(receipt)
          == (has_receipt(flights[..i], receipt)
            or any l in 0..j { flight.cases[l].purchase.receipt == receipt })
      }

      if not receipts.add(case.purchase.receipt) { return false }
    }
  }

  true
}
