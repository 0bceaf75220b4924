import ./fixtures { complaint, empty_flight, purchase, span }
import ./service { Gap }

// The session is 0 to 300. Two gaps meet at 150, and another comes after the session.
fn starting_reason(reports: [(Minute, Minute)]) -> Reason? {
  var flight = empty_flight(), case = Case(purchase("R-1", span(0, 300)))
  flight.service.gaps =
    [span(150, 200), span(400, 450), span(100, 150)].map(it => Gap { span: it, area: "Ocean" })
  for (from, to) in reports {
    case.open(:wrote(complaint("C-1", reported: span(from, to))))
  }

  Reason.from_records(flight, case)
}

test "a report may run over gaps that meet, or be in one outside the session" {
  expect starting_reason([(100, 200), (400, 450)]) == :advertised_gap
}

test "one reported minute outside the gaps is enough, in whichever claim" {
  (from, to) = each((99, 200), (100, 201), (190, 410))
  expect starting_reason([(110, 120), (from, to)]) is none
  expect starting_reason([(from, to), (110, 120)]) is none
}

test "a bonus doesn't make a passenger \"Already repaid\", unless they've had the whole price" {
  (whole, bonus, lost, is_repaid) = each(
    (Usd.units(1000), Usd.units(200), 80, true),
    (Usd.units(1000), Usd.units(200), 81, false),
    (Usd.units(2399), Usd.units(480), 240, false),
    (Usd.units(2400), Usd.units(480), 240, true),
  )

  var flight = empty_flight(), case = Case(purchase("R-1", span(0, 300)))
  flight.log_outage(span(0, lost), "Modem reset", 0)
  case.open(:wrote(complaint("C-1")))
  case.decide(Decision { at: 3000, outcome: :credit(whole), bonus })
  expect Reason.already_repaid.fits(flight.assess(case), case) == is_repaid
  expect (Reason.from_records(flight, case) == :already_repaid) == is_repaid
}
