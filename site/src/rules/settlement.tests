import json
import ../files/sample
import ./desk { Desk, FlightChanged }
import ./fixtures { complaint, purchase, span }
import ./service { Gap }
import ./triage { Row }

const zq104 = "ZQ104-0104"

fn shown(desk: Desk, id: Str = zq104) -> Flight { desk.flight(id) else panic("it's in the sample") }

fn after_takeoff(desk: Desk, minutes: Int) -> Minute { shown(desk).airborne.from + minutes }

// The sample, with 02:45 to 03:40 confirmed on ZQ 104.
fn confirmed() -> Desk {
  var desk = sample.week()
  desk.confirm_outage(zq104, span(after_takeoff(desk, 255), after_takeoff(desk, 310)), "", 0)
  desk
}

test "settlements are numbered across the desk, and are read back as they were saved" {
  var desk = confirmed()
  expect desk.settle(shown(desk, id: "ZQ881-0103"), Terms {}, 7000) == 1
  expect desk.settle(shown(desk), Terms {}, 7001) == 2
  expect desk.settlements.map(it => "{it.flight_id} {it.at} {it.letters.size} {it.totals.amount}")
    == ["ZQ881-0103 7000 5 74.34", "ZQ104-0104 7001 9 62.95"]
  expect json.decode<Desk>(json.encode(desk)) == desk
}

test "with no row ticked, nothing is done" {
  var desk = sample.week()
  terms = Terms { unticked: Set.of(["R-1005", "R-1006", "R-1007"]) }
  expect desk.settle(shown(desk), terms, 7000) fails NothingTicked {}
  expect desk == sample.week()
}

// With so few choices, random steps often meet on one case.
type Pick = Int where 0 <= it <= 5

type Step =
  | confirm(Pick)
  | log(Pick)
  | gap(Pick)
  | withdraw
  | buy
  | write(Pick)
  | report(Pick)
  | enqueue(Pick)
  | pay(Pick)
  | decline(Pick)
  | charge_back(Pick)
  | settle

type Steps = List<Step> where it.size <= 12

fn take_step(edit desk: Desk, step: Step) {
  flight = shown(desk)
  n = match step {
    :confirm(pick) | :log(pick) | :gap(pick) | :write(pick) | :report(pick) => pick
    :enqueue(pick) | :pay(pick) | :decline(pick) | :charge_back(pick) => pick
    :withdraw | :buy | :settle => 0
  }

  receipt = flight.cases[n].purchase.receipt
  down = span(after_takeoff(desk, n * 60), after_takeoff(desk, n * 60 + 70))
  match step {
    :confirm(_) => desk.confirm_outage(zq104, down, "", 0)
    :log(_) => _ = desk.add_outage(zq104, down, "", 0)
    :gap(_) => _ = desk.add_gap(zq104, Gap { span: down, area: "" })
    :withdraw => desk.withdraw_outage(zq104, flight.service.outages.last() else return)
    :buy => _ = desk.add_purchase(zq104, purchase("R-1", flight.airborne), 0)
    :write(_) => _ = desk.add_complaint(receipt, complaint("C-1"))
    :report(_) => _ = desk.add_complaint(receipt, complaint("C-2", reported: down))
    :enqueue(_) => desk.enqueue([receipt], 0)
    :pay(_) => desk.decide(receipt, :credit(8.00), "", 0)
    :decline(_) => desk.decide(receipt, :decline(:other), "No.", 0)
    :charge_back(_) => desk.decide(receipt, :decline(:charged_back), "", 0)
    :settle => _ = desk.settle(flight, Terms {}, 0)
  }
}

fn after(steps: [Step]) -> Desk {
  var desk = confirmed()
  for step in steps {
    take_step(edit desk, step) catch _ { continue }
  }

  desk
}

// Makes the row's decision as the page does by hand, and returns the reply.
fn decide_by_hand(edit desk: Desk, row: Row, terms: Terms) -> Text {
  outcome: Outcome = match terms.method {
    _ if row.due == 0 => :unchanged
    :refund => :refund(row.due)
    :credit => :credit(row.due)
  }

  desk.enqueue([row.receipt], 7000)
  desk.decide(row.receipt, outcome, terms.note, 7000)
  (i, j) = desk.locate(row.receipt) else panic("it was just decided")
  case = desk.flights[i].cases[j]
  reply.write(desk.flights[i], case, case.decisions().last() else panic("it was just decided"))
}

test "after any steps, a settlement leaves the cases and replies that deciding by hand would" (
  steps: Steps,
  method: Method,
  skipped: Pick,
) {
  var desk = after(steps), by_hand = after(steps), replies = List<Text>()
  terms = Terms { method, note: "Sorry.", unticked: Set.of(["R-100{skipped}"]) }
  for row in triage.rows(shown(desk)) {
    if row.verdict is :leave(_) or terms.unticked.has(row.receipt) { continue }
    replies.push(decide_by_hand(edit by_hand, row, terms))
  }

  number = desk.settle(shown(desk), terms, 7000) catch _ { 0 }
  expect (number == 0) == replies.is_empty()
  if number > 0 {
    expect desk.settlements[number - 1].letters.map(it => it.reply) == replies
  }

  // The only difference is that each of its decisions has its number.
  saved = json.encode(desk.flights).split_text(",\"settlement\":{number}").list()
  expect saved.size == replies.size + 1 and saved.join("") == json.encode(by_hand.flights)
}

test "after any steps, a settlement's record is as it was" (steps: Steps) {
  expect after([Step.settle] + steps).settlements[0] == after([:settle]).settlements[0]
}

test "a preview is refused just if its own flight has changed" (steps: Steps) {
  var desk = after(steps)
  desk.decide("R-8801", :refund(1.00), "", 0)
  (before, preview) = (copy desk, shown(confirmed()))
  if shown(desk) == preview {
    expect desk.settle(preview, Terms {}, 7000) == 1
  } else {
    expect desk.settle(preview, Terms {}, 7000) fails FlightChanged {}
    expect desk == before
  }
}
