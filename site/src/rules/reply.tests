import ./decision { Outcome }
import ./fixtures { decided, empty_flight, purchase, span }
import ./policy { Usd }

const outcomes: List<Outcome> = [
  :refund(5.00), :credit(3.00), :decline(:charged_back), :decline(:slow), :unchanged,
]

type Pick = Int where 0 <= it < outcomes.size

test "a total in a reply is all that the passenger has had back, from anyone" (picks: List<Pick>) {
  var case = Case(purchase("R-1", span(0, 600)))
  var from_airline: Usd = 0, from_issuer: Usd = 0
  for pick in picks {
    decision = decided(outcomes[pick])
    case.open(:queued_by_agent(0))
    case.decide(decision) catch _ { continue }
    if decision.outcome is :refund(amount) | :credit(amount) { from_airline += amount }
    if decision.outcome == :decline(:charged_back) { from_issuer = 24.00 }

    (_, some(total)) = write(empty_flight(), case, decision).cut_text("you've had ") else continue
    expect total.starts_with("${from_airline + from_issuer} back")
  }
}

test "every decline tells the passenger why" {
  reason = Reason.all[each(0..Reason.all.size)]
  decision =
    decided(:decline(reason), note: if reason == :other { "It's a duplicate." } else { "" })
  words = match reason {
    :already_repaid => "already been repaid"
    :advertised_gap => "a coverage gap"
    :no_outage => "no outage"
    :slow => "can't promise a speed"
    :charged_back => "reversed the charge"
    :other => "It's a duplicate."
  }

  expect write(empty_flight(), Case(purchase("R-1", span(0, 600))), decision).contains(words)
}

test "a reply names a credit's bonus, if it has one" {
  (flight, case) = (empty_flight(), Case(purchase("R-1", span(0, 600))))
  plain = decided(:credit(10.63))
  expect write(flight, case, plain).contains("$10.63 in credit for another flight.")
  expect write(flight, case, Decision { ..plain, bonus: 2.13 })
    .contains("$10.63 in credit for another flight, which includes a $2.13 bonus.")
}
