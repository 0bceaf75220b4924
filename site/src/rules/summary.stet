// What a flight's cases add up to.
import ./flight { Flight }
import ./policy { Usd }

// `due` leaves out the cases that an agent has decided, whatever she gave.
pub data Summary {
  buyers_who_lost: Int = 0,
  open_cases: Int = 0,
  sales: Usd = 0,
  suggested: Usd = 0,
  given: Usd = 0,
  due: Usd = 0,
}

pub fn of(flight: Flight) -> Summary {
  var total = Summary {}
  for case in flight.cases {
    assessment = flight.assess(case)
    total.sales += case.purchase.price
    total.suggested += assessment.suggested
    total.given += case.given()
    if assessment.minutes.lost > 0 { total.buyers_who_lost += 1 }
    if case.status() == :open { total.open_cases += 1 }
    if case.status() != :decided { total.due += assessment.due }
  }

  total
}
