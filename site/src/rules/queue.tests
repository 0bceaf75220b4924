import ./fixtures { complaint, decided, purchase, span }

test "a case says what last put it in the queue" {
  var case = Case(purchase("R-1", span(0, 600)))
  case.open(:queued_by_agent(1000))
  expect cause(case) == :never_complained
  case.decide(decided(:credit(1.00)))
  case.open(:wrote(complaint("C-1")))
  expect cause(case) == :new_claim
  case.decide(decided(:unchanged))
  case.open(:queued_by_agent(4000))
  expect cause(case) == :reopened
  case.open(:wrote(complaint("C-2")))
  expect cause(case) == :wrote_again
}
