test "the suggestion is the lost share of the price, rounded up to a cent" {
  expect suggest(:hour, 8.00, 30) == 4.00
  expect suggest(:hour, 8.00, 1) == 0.14
  expect suggest(:three_hours, 15.00, 70) == 5.84
  expect suggest(:flight, 24.00, 85) == 8.50
  expect suggest(:messaging, 4.00, 120) == 2.00
}

test "it runs from nothing up to the whole price" {
  expect suggest(:flight, 24.00, 0) == 0
  expect suggest(:flight, 24.00, each(240, 241, 900)) == 24.00
  expect suggest(:flight, 0, 100) == 0
}

test "a session stays between takeoff and landing" {
  airborne = Span { from: 100, to: 400 }
  expect Plan.hour.session(40, airborne) == Span { from: 100, to: 160 }
  expect Plan.hour.session(370, airborne) == Span { from: 370, to: 400 }
  expect Plan.flight.session(130, airborne) == Span { from: 130, to: 400 }
  expect Plan.flight.session(400, airborne) is none
}
