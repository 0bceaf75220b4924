import json
import test_tabs { css, open_tab, wait }
import ../rules/case { Complaint }
import ../rules/desk { Desk }
import ../rules/fixtures { complaint, empty_flight, purchase, span }
import ../rules/span as spans { Minute }
import ./helpers { open_saved }

with test_tabs

test "the queue lists the open claims, oldest first, with what each is due" {
  tab = open_tab("/")
  expect tab.texts(css(".entry strong")) == [
    "Amara Okafor", "Mei Tanaka", "Kenji Morimoto", "Walter Brandt", "Daniel Whitfield",
    "Rosa Delgado", "Claire Dubois", "Beatriz Nogueira", "Samuel Ortiz",
  ]
  expect tab.texts(css(".entry .due"))
    == ["$8.50", "$7.34", "$29.00", "$0.00", "$1.25", "$6.50", "$2.84", "$2.00", "$0.00"]
  expect tab.texts(css(".entry small"))[..3]
    == ["ZQ 104 · 85 min lost", "ZQ 104 · 55 min lost", "ZQ 881 · 255 min lost"]
  expect tab.texts(css(".entry .badge"))[5..7] == ["New claim", "Wrote again"]
  expect tab.texts(css("h1")) == ["Amara Okafor"]
}

test "a case joins the back of the queue, and one that's already waiting keeps its place" {
  tab = open_tab("/claims/R-5102")
  waiting = tab.texts(css(".entry strong"))
  tab.click("Reopen")
  wait(1m)
  tab.visit("/flights/ZQ104-0104?from=04:00&to=04:10")
  tab.click("Confirm outage")
  tab.click("Queue")
  expect tab.texts(css(".entry strong"))
    == waiting + [
      "Leilani Kealoha", "Tomas Lindqvist", "Priya Raman", "Gabriel Costa", "Noor Haddad",
      "Jonas Weber", "Sofia Marchetti",
    ]
}

test "decided cases have their own list, with the latest first" {
  tab = open_tab("/")
  tab.click("Decided (3)")
  expect tab.texts(css(".entry strong")) == ["Priya Raman", "Tomas Lindqvist", "Leilani Kealoha"]
  expect tab.texts(css(".entry .badge")) == ["Declined", "Refunded $8.50", "Declined"]
}

test "a search narrows the list, and stays while a case is opened" {
  tab = open_tab("/")
  tab.type("Search cases", "zq 881")
  tab.click(css(".entry strong", text: "Claire Dubois"))
  expect tab.texts(css("h1")) == ["Claire Dubois"]
  expect tab.texts(css(".entry strong")) == ["Kenji Morimoto", "Claire Dubois"]
  tab.type("Search cases", "nobody")
  expect tab.is_visible("No open case matches that.")
}

test "a passenger who wrote twice is quoted from their latest claim" {
  expect open_tab("/claims/R-8802").has_text(css("blockquote"), "Thank you for the credit")
}

fn write(edit desk: Desk, receipt: Str, received: Minute) {
  _ = desk.add_complaint(receipt, Complaint { ..complaint("C-{received}"), received })
}

test "unanswered claims go by when they were received, in whatever order they were loaded" {
  order = each([1, 3, 5], [1, 5, 3], [3, 1, 5], [3, 5, 1], [5, 1, 3], [5, 3, 1])
  is_reopened = each(false, true)
  var desk = Desk()
  _ = desk.add_flight(empty_flight())
  for receipt in ["R-1", "R-2"] {
    _ = desk.add_purchase("F-1", purchase(receipt, span(0, 600)), 0)
  }

  // This claim is the newest of all, but it has had its answer.
  if is_reopened {
    write(edit desk, "R-2", 8)
    desk.decide("R-2", :refund(1.00), "", 9)
  }

  write(edit desk, "R-1", 2)
  for received in order { write(edit desk, "R-2", received) }

  tab = open_saved(json.encode(desk), "/claims/R-2")
  expect tab.texts(css(".entry strong")) == ["R-2", "R-1"]
  expect tab.texts(css("blockquote small")) == ["Claim C-5, received Jan 1"]

  var history = [5, 3, 1].map(it => "Claim C-{it} received")
  if is_reopened { history.extend(["Refunded $1.00", "Claim C-8 received"]) }
  expect tab.texts(css(".history b")) == history
}
