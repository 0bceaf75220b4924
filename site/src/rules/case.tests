import ./fixtures { complaint, decided, purchase }

fn open_case() -> Case {
  var case = Case(purchase("R-1", fixtures.span(0, 600)))
  case.open(:wrote(complaint("C-1")))
  case
}

test "a refund and a credit share one price, however often the passenger writes" {
  var case = open_case()
  case.decide(decided(:refund(10.00)))
  case.open(:wrote(complaint("C-2")))
  expect case.decide(decided(:credit(14.01))) fails Refusal.over_price
  case.decide(decided(:credit(14.00)))
  expect (case.given(), case.remaining()) == (24.00, 0)
}

test "not a cent is refunded or credited after a chargeback" {
  var case = open_case()
  case.decide(decided(:decline(:charged_back)))
  case.open(:wrote(complaint("C-2")))
  expect case.decide(decided(:refund(0.01))) fails Refusal.charged_back
  expect case.decide(decided(:credit(0.01))) fails Refusal.charged_back
}

test "only a case in the queue can be decided" {
  var quiet = Case(purchase("R-1", fixtures.span(0, 600))), case = open_case()
  expect quiet.decide(decided(:refund(1.00))) fails Refusal.not_open
  case.decide(decided(:refund(1.00)))
  expect case.decide(decided(:refund(1.00))) fails Refusal.not_open
}

test "a decline needs a reason" {
  var case = open_case()
  blank = each("", " \u{a0}", "\u{feff}", "\u{200b}")
  expect case.decide(decided(:decline(:other), note: blank)) fails Refusal.no_reason
  case.decide(decided(:decline(:other), note: "The card was charged back."))
  expect case.status() == :decided and case.given() == 0
}

test "there has to be an earlier decision to keep" {
  var case = open_case()
  expect case.decide(decided(:unchanged)) fails Refusal.nothing_to_keep
}

test "a saved case that was edited to exceed its price isn't read" {
  var case = open_case()
  case.decide(decided(:refund(10.00)))
  saved = json.encode(case)
  expect json.try_decode<Case>(saved) == case
  expect json.try_decode<Case>(saved.replace("10.00", "24.01")) is none
}

// A credit of $8.00 for 85 lost minutes, with its $2.00 bonus.
fn thanked_case() -> Case {
  var case = open_case()
  case.decide(Decision { at: 3000, outcome: :credit(10.00), lost: 85, bonus: 2.00 })
  case
}

test "a bonus isn't payment for lost time, but what's due still fits in the price" {
  case = thanked_case()
  expect (case.given(), case.remaining()) == (10.00, 14.00)
  expect [80, 85, 219, 220, 240].map(lost => case.due(lost)) == [0, 0.50, 13.90, 14.00, 14.00]
}

test "a bonus is saved, and isn't read unless it's part of a credit" {
  saved = json.encode(thanked_case())
  expect json.try_decode<Case>(saved) == thanked_case()
  expect json.try_decode<Case>(saved.replace("credit", "refund")) is none
  expect json.try_decode<Case>(saved.replace("2.00", "10.00")) is none
}
