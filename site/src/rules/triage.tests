import ./case { Purchase }
import ./decision { Outcome }
import ./desk { Desk }
import ./fixtures { complaint, empty_flight, purchase, span }
import ./service { Gap }
import ./span as spans { Minute, Span }

// R-1 paid for minutes 0 to 300, at ten cents a lost minute, and hasn't written.
fn desk_with(outages: [Span], session: Span = span(0, 300)) -> Desk {
  var desk = Desk()
  _ = desk.add_flight(empty_flight())
  for down in outages { _ = desk.add_outage("F-1", down, "Modem reset", 0) }

  _ = desk.add_purchase("F-1", purchase("R-1", session), 0)
  desk
}

fn write(edit desk: Desk, reported: Span? = none) {
  id = "C-{desk.flights[0].cases[0].history.size}"
  _ = desk.add_complaint("R-1", complaint(id, reported: reported))
}

fn decide(edit desk: Desk, outcome: Outcome) {
  desk.enqueue(["R-1"], 3000)
  desk.decide("R-1", outcome, "We're sorry.", 3000)
}

fn confirm(edit desk: Desk, from: Minute, to: Minute) {
  desk.confirm_outage("F-1", span(from, to), "", 4000)
}

fn verdict(desk: Desk) -> Verdict? { rows(desk.flights[0]).first()?.verdict }

test "a silent buyer is listed only if they're due money, and a decided case never is" {
  expect verdict(desk_with([])) is none
  var desk = desk_with([span(100, 130)])
  expect rows(desk.flights[0]) == [
    Row { receipt: "R-1", passenger: "R-1", lost: 30, due: 3.00, bonus: 0.75, verdict: :pay(3.00) },
  ]
  decide(edit desk, :refund(1.00))
  expect verdict(desk) is none

  var free = desk_with([span(400, 430)])
  _ = free.add_purchase("F-1", Purchase { ..purchase("R-2", span(0, 600)), price: 0 }, 0)
  expect verdict(free) is none
}

test "a case that she reopened is left until its next decision, but one that she queued isn't" {
  var desk = desk_with([span(100, 130)])
  desk.enqueue(["R-1"], 2000)
  expect verdict(desk) == :pay(3.00)
  decide(edit desk, :refund(3.00))
  desk.enqueue(["R-1"], 3500)
  confirm(edit desk, 200, 210)
  expect verdict(desk) == :leave(:reopened)
  decide(edit desk, :refund(1.00))
  confirm(edit desk, 210, 220)
  expect verdict(desk) == :pay(1.00)
}

test "a decision that left a cent due is left, and one that later minutes overtook isn't" {
  (earlier, expected) = each(
    (Outcome.credit(2.99), Verdict.leave(:left_short)),
    (Outcome.decline(:other), Verdict.leave(:left_short)),
    (Outcome.credit(3.00), Verdict.pay(1.00)),
    (Outcome.refund(9.00), Verdict.close),
    (Outcome.decline(:charged_back), Verdict.close),
  )

  var desk = desk_with([span(100, 130)])
  decide(edit desk, earlier)
  confirm(edit desk, 200, 210)
  expect verdict(desk) == expected
}

test "a disputed minute counts once, and only if it's usable and in the session" {
  var desk = desk_with([span(100, 130)])
  _ = desk.add_gap("F-1", Gap { span: span(130, 160), area: "Ocean" })
  for down in [span(96, 163), span(97, 110), span(297, 400)] { write(edit desk, reported: down) }

  expect verdict(desk) == :pay(3.00)
  write(edit desk, reported: span(0, 1))
  expect verdict(desk) == :leave(:disputed)
}

test "a claim that's been answered disputes nothing" {
  var desk = desk_with([span(100, 130)])
  write(edit desk, reported: span(0, 90))
  decide(edit desk, :refund(3.00))
  write(edit desk)
  confirm(edit desk, 200, 210)
  expect verdict(desk) == :pay(1.00)
}

test "a session with nothing usable is left, unless the whole price is due anyway" {
  expect verdict(desk_with([span(0, 600)], session: span(0, 239))) == :leave(:whole_price)
  expect verdict(desk_with([span(0, 600)], session: span(0, 240))) == :pay(24.00)
}

test "with nothing due, a case is left if it has an unanswered claim" {
  var desk = desk_with([])
  write(edit desk)
  expect verdict(desk) == :leave(:needs_answer)
  decide(edit desk, :decline(:no_outage))
  confirm(edit desk, 400, 410)
  expect verdict(desk) == :close
  write(edit desk)
  expect verdict(desk) == :leave(:needs_answer)
}

test "with nothing due, a case is left if it has no decision that can be kept" {
  var undecided = desk_with([])
  undecided.enqueue(["R-1"], 2000)
  expect verdict(undecided) == :leave(:needs_answer)

  // The goodwill covers the outage, but "No change" would say again that there was none.
  var untrue = desk_with([])
  decide(edit untrue, :refund(5.00))
  decide(edit untrue, :decline(:no_outage))
  confirm(edit untrue, 200, 210)
  expect verdict(untrue) == :leave(:needs_answer)
}

test "the first reason that applies is the one that's given" {
  var desk = desk_with([span(0, 100)], session: span(0, 120))
  decide(edit desk, :refund(1.00))
  var reopened = copy desk
  reopened.enqueue(["R-1"], 3500)
  write(edit reopened, reported: span(0, 120))
  expect verdict(reopened) == :leave(:reopened)

  write(edit desk, reported: span(0, 120))
  expect verdict(desk) == :leave(:left_short)
  confirm(edit desk, 100, 120)
  decide(edit desk, :refund(11.00))
  write(edit desk)
  expect verdict(desk) == :leave(:whole_price)

  var unhit = desk_with([])
  write(edit unhit, reported: span(0, 11))
  expect verdict(unhit) == :leave(:disputed)
}

test "the totals follow the ticks, and a row that's left is never ticked or unticked" {
  listed = [
    Row { receipt: "A", passenger: "", lost: 10, due: 1.00, bonus: 0.25, verdict: :pay(1.00) },
    Row { receipt: "B", passenger: "", lost: 20, due: 2.00, bonus: 0.50, verdict: :pay(2.00) },
    Row { receipt: "C", passenger: "", lost: 0, due: 0, bonus: 0, verdict: :close },
    Row {
      receipt: "D",
      passenger: "",
      lost: 40,
      due: 4.00,
      bonus: 1.00,
      verdict: :leave(:disputed),
    },
  ]

  expect totals(listed, Set(), :refund)
    == Totals { paid: 2, closed: 1, left: 1, unticked: 0, amount: 3.00 }
  expect totals(listed, Set.of(["A", "C", "D", "E"]), :refund)
    == Totals { paid: 1, closed: 0, left: 1, unticked: 2, amount: 2.00 }
  expect totals(listed, Set(), :credit).amount == 3.75
  expect totals(listed, Set.of(["A"]), :credit).amount == 2.50
}
