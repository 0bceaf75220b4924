import ./decision { Decision }
import ./fixtures { complaint, decided, purchase }
import ./service { Gap }

// The log has minutes 100 to 130, and 300 to 330 is an advertised gap.
fn flight() -> Flight {
  var made = fixtures.empty_flight()
  made.log_outage(Span { from: 100, to: 130 }, "Modem reset", 0)
  made.service.gaps.push(Gap { span: Span { from: 300, to: 330 }, area: "Ocean" })
  for (name, from, to) in [
    ("refunded", 0, 600),
    ("declined", 0, 60),
    ("silent", 250, 600),
    ("only in the gap", 300, 330),
    ("just before", 220, 280),
  ] {
    made.add_purchase(purchase(name, Span { from, to }), 0)
  }

  made.cases[0].open(:wrote(complaint("C-1")))
  made.cases[0].decide(Decision { ..decided(:refund(3.00)), lost: 30 })
  made.cases[1].open(:wrote(complaint("C-2")))
  made.cases[1].decide(decided(:decline(:no_outage)))
  made
}

fn queued(on: Flight) -> List<Text> {
  on.cases.filter(it => it.status() == :open).map(it => it.purchase.receipt)
}

test "confirming an outage reopens every claim, and queues just the buyers whom it hit" {
  var on = flight()
  on.confirm_outage(Span { from: 280, to: 320 }, "", 4000)
  expect queued(on) == ["refunded", "declined", "silent"]
}

test "a reopened claim is due only the difference" {
  var on = flight()
  on.confirm_outage(Span { from: 120, to: 150 }, "", 4000)
  assessment = on.assess(on.cases[0])
  expect (assessment.minutes.lost, assessment.suggested, assessment.due) == (50, 5.00, 2.00)
}

test "an outage that's already known, or isn't during the flight, is refused" {
  var on = flight()
  expect on.confirm_outage(Span { from: 100, to: 130 }, "", 4000) fails OutageRefusal.nothing_new
  expect on.confirm_outage(Span { from: 305, to: 325 }, "", 4000) fails OutageRefusal.nothing_new
  expect on.confirm_outage(Span { from: 590, to: 601 }, "", 4000) fails OutageRefusal.outside_flight
  on.confirm_outage(Span { from: 0, to: 600 }, "", 4000)
}

test "a late line of the log reopens only the claims that lost more" {
  var on = flight()
  on.log_outage(Span { from: 105, to: 125 }, "Modem reset", 4000)
  expect queued(on) == []
  on.log_outage(Span { from: 400, to: 420 }, "Antenna fault", 4000)
  expect queued(on) == ["refunded"]
}

test "a buyer who's loaded after an outage was confirmed is queued if it hit them" {
  var on = fixtures.empty_flight()
  on.confirm_outage(Span { from: 280, to: 320 }, "", 4000)
  on.add_purchase(purchase("hit", Span { from: 319, to: 600 }), 4001)
  on.add_purchase(purchase("missed", Span { from: 320, to: 600 }), 4001)
  expect queued(on) == ["hit"]
}

test "withdrawing an outage at once leaves the flight as it was" {
  var on = flight()
  on.confirm_outage(Span { from: 280, to: 320 }, "", 4000)
  on.withdraw_outage(copy on.service.outages[1])
  expect on == flight()
}

test "withdrawing an outage keeps what was paid, and whoever another outage has queued" {
  var on = flight()
  on.confirm_outage(Span { from: 230, to: 260 }, "", 4000)
  on.confirm_outage(Span { from: 400, to: 410 }, "", 4001)
  on.cases[0].decide(decided(:refund(4.00)))
  on.withdraw_outage(copy on.service.outages[1])
  expect queued(on) == ["declined", "silent"] and on.cases[0].given() == 7.00
}

test "a reopened claim stays open if its outage is withdrawn after the log has caught up" {
  var on = flight()
  on.confirm_outage(Span { from: 400, to: 410 }, "", 4000)
  on.log_outage(Span { from: 400, to: 410 }, "Antenna fault", 4001)
  on.withdraw_outage(copy on.service.outages[1])
  expect queued(on) == ["refunded"]
}

test "withdrawing two outages, in either order, leaves the flight as it was" {
  spans = [Span { from: 230, to: 260 }, Span { from: each(250, 400), to: 410 }]
  first = each(0, 1)
  var on = flight(), with_one = flight()
  for span in spans { on.confirm_outage(span, "", 4000) }
  with_one.confirm_outage(spans[1 - first], "", 4000)

  on.withdraw_outage(copy on.service.outages[1 + first])
  expect on == with_one
  on.withdraw_outage(copy on.service.outages[1])
  expect on == flight()
}

test "a case doesn't go on waiting for an outage that an earlier version left in its history" {
  var on = flight()
  on.confirm_outage(Span { from: 230, to: 260 }, "", 4000)
  on.confirm_outage(Span { from: 400, to: 410 }, "", 4001)
  _ = on.service.outages.remove(1)
  on.withdraw_outage(copy on.service.outages[1])
  expect on == flight()
}

test "a late log doesn't hold a silent buyer in the queue once their outage is withdrawn" {
  var on = flight(), never_confirmed = flight()
  on.confirm_outage(Span { from: 400, to: 410 }, "", 4000)
  on.log_outage(Span { from: 500, to: 510 }, "Antenna fault", 4001)
  on.withdraw_outage(copy on.service.outages[1])
  expect queued(on) == ["refunded"] and on.overlooked(on.cases) == ["silent"]

  never_confirmed.log_outage(Span { from: 500, to: 510 }, "Antenna fault", 4001)
  expect on == never_confirmed
}

test "a line of the log can't be withdrawn" {
  var on = flight()
  on.withdraw_outage(copy on.service.outages[0])
  expect on == flight()
}

// With so few choices, random steps often overlap and repeat.
type Pick = Int where 0 <= it <= 4
type Step = confirm(Pick) | log(Pick) | withdraw(Pick) | write(Pick) | pay(Pick) | credit(Pick)

fn take_step(edit on: Flight, step: Step) {
  match step {
    :confirm(n) => on.confirm_outage(Span { from: n * 100, to: n * 100 + 150 }, "", 0)
    :log(n) => on.log_outage(Span { from: n * 100, to: n * 100 + 120 }, "", 0)
    :withdraw(n) => {
      confirmed = on.service.outages.filter(it => it.source == :confirmed)
      on.withdraw_outage(confirmed.get(n) else return)
    }
    :write(n) => on.cases[n].open(:wrote(complaint("C-3")))
    :pay(n) | :credit(n) => {
      decision = decided(if step is :pay(_) { :refund(9.00) } else { :credit(13.00) })
      on.cases[n].decide(Decision { ..decision, lost: on.assess(on.cases[n]).minutes.lost })
    }
  }
}

test "in any order of events, no case stays decided on less lost time than is known" (
  steps: List<Step>,
) {
  var on = flight()
  for step in steps {
    take_step(edit on, step) catch _ { continue }
    for case in on.cases {
      expect case.given() <= 24.00
      if case.history.last() is some(:decided(decision)) {
        expect decision.lost >= on.assess(case).minutes.lost
      }
    }
  }
}

test "once every confirmed outage is withdrawn, the queue is as if there had been none" (
  steps: List<Step>,
) {
  var on = flight(), never_confirmed = flight()
  for step in steps.filter(it => it is not :pay(_) | :credit(_)) {
    take_step(edit on, step) catch _ { continue }
    if step is not :confirm(_) | :withdraw(_) { take_step(edit never_confirmed, step) }
  }

  for _ in steps { take_step(edit on, :withdraw(0)) }

  expect on.service == never_confirmed.service
  expect on.cases.map(it => it.status()) == never_confirmed.cases.map(it => it.status())
}
