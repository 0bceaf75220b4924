import ./fixtures { complaint, empty_flight, purchase }

const whole = Span { from: 0, to: 600 }
const down = Span { from: 100, to: 130 }

fn fill(edit desk: Desk) -> List<Bool> {
  var were_new = List<Bool>()
  were_new.push(desk.add_flight(empty_flight()))
  were_new.push(desk.add_gap("F-1", Gap { span: Span { from: 120, to: 140 }, area: "Ocean" }))
  were_new.push(desk.add_outage("F-1", down, "Modem reset", 0))
  were_new.push(desk.add_purchase("F-1", purchase("R-1", whole), 0))
  were_new.push(desk.add_complaint("R-1", complaint("C-1")))
  were_new
}

fn paid_desk() -> Desk {
  var desk = Desk()
  _ = fill(edit desk)
  desk.decide("R-1", :refund(2.00), "", 3000)
  desk
}

test "adding the same records again changes nothing" {
  var desk = paid_desk()
  expect fill(edit desk) == [false; 5]
  expect desk == paid_desk()
}

test "a decision records the lost time that it rested on" {
  expect paid_desk().flights[0].cases[0].decisions().map(it => it.lost) == [20]
}

test "a reason that has become untrue can't be kept, however often it was kept before" {
  var desk = paid_desk()
  for outcome in [Outcome.decline(:already_repaid), :unchanged, :unchanged] {
    desk.enqueue(["R-1"], 4000)
    desk.decide("R-1", outcome, "", 4000)
  }

  desk.confirm_outage("F-1", Span { from: 200, to: 210 }, "", 5000)
  note = each("", "We gave you miles.")
  expect desk.decide("R-1", :unchanged, note, 5000) fails UntrueReason {}
}

test "a second claim reopens the same case" {
  var desk = paid_desk()
  expect desk.add_complaint("R-1", complaint("C-2"))
  expect desk.flights[0].cases.map(it => (it.status().name, it.given().units)) == [("open", 200)]
}

test "one claim id may cover two receipts" {
  var desk = paid_desk()
  _ = desk.add_purchase("F-1", purchase("R-2", whole), 0)
  expect desk.add_complaint("R-2", complaint("C-1"))
  expect desk.flights[0].cases.map(it => it.complaints())
    == [[complaint("C-1")], [complaint("C-1")]]
}

test "an id can't be reused for something else" {
  var desk = paid_desk()
  _ = desk.add_flight(empty_flight(id: "F-2"))
  dearer = Purchase { ..purchase("R-1", whole), price: 99.00 }
  expect desk.add_purchase("F-2", dearer, 0) fails Mismatch.id_taken("R-1")
  expect desk.add_flight(Flight { ..empty_flight(), origin: "BOS" }) fails Mismatch.id_taken("F-1")
  expect desk.add_complaint("R-1", complaint("C-1", reported: down)) fails Mismatch.id_taken("C-1")
}

test "a record has to fit what it refers to" {
  var desk = paid_desk()
  later = Span { from: 600, to: 630 }
  expect desk.add_outage("F-9", down, "", 0) fails Mismatch.unknown_flight("F-9")
  expect desk.add_complaint("R-9", complaint("C-2")) fails Mismatch.unknown_receipt("R-9")
  expect desk.add_outage("F-1", later, "", 0) fails Mismatch.not_in_flight(_)
  expect desk.add_gap("F-1", Gap { span: later, area: "" }) fails Mismatch.not_in_flight(_)
  expect desk.add_complaint("R-1", complaint("C-2", reported: later)) fails Mismatch.not_in_flight(
    _
  )
}

test "a saved desk that was edited to repeat a receipt or a flight isn't read" {
  var desk = paid_desk()
  _ = desk.add_flight(empty_flight(id: "F-2"))
  _ = desk.add_purchase(each("F-1", "F-2"), purchase("R-2", whole), 0)
  saved = json.encode(desk)
  expect json.try_decode<Desk>(saved) == desk
  expect json.try_decode<Desk>(saved.replace("R-2", "R-1")) is none
  expect json.try_decode<Desk>(saved.replace("F-2", "F-1")) is none
}
