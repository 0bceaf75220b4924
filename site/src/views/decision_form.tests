import json
import test_tabs { css, open_tab, role }
import ../rules/desk { Desk }
import ../rules/case { Purchase }
import ../rules/fixtures { complaint, empty_flight, purchase, span }
import ../rules/service { Gap }
import ./helpers { open_saved }

with test_tabs

test "paying the suggestion closes the case, and that's saved" {
  tab = open_tab("/")
  tab.click("Pay $8.50")
  expect tab.texts(css("h1")) == ["Amara Okafor"]
  expect tab.texts(css(".shares li")) == ["Refunded $8.50", "Rest of the price $15.50"]
  tab.click("Next case")
  expect tab.texts(css("h1")) == ["Mei Tanaka"] and tab.value("Amount in dollars") == "7.34"
  tab.reload()
  expect tab.is_visible("Open (8)") and tab.is_visible("Decided (4)")
}

test "an earlier credit counts against the price" {
  tab = open_tab("/claims/R-8802")
  for typed in ["12.01", "0", "-1", "", "lots", "1.005", "99999999999999999999"] {
    tab.type("Amount in dollars", typed)
    expect tab.texts(role(:alert))
      == ["Enter from $0.01 to $12.00, which is what's left of the price."]
    tab.press_in("Amount in dollars", "enter")
    expect tab.is_visible("Open (9)")
  }

  tab.click("All $12.00")
  tab.click("Pay $12.00")
  expect tab.texts(css(".shares li")) == ["Refunded $12.00", "Credited $3.00"]
}

test "a button puts back what's due, unless that's all that's left of the price" {
  expect open_tab("/claims/R-8801").texts(css(".amount button")) == ["All $29.00"]

  tab = open_tab("/claims/R-8802")
  tab.type("Amount in dollars", "1")
  expect tab.texts(css("form .primary")) == ["Pay $1.00"]
  tab.click("Due $2.84")
  expect tab.texts(css("form .primary")) == ["Pay $2.84"]
}

test "credit can be offered for another amount" {
  tab = open_tab("/")
  tab.click("Credit")
  tab.type("Amount in dollars", " $10 ")
  tab.click("Offer $12.50 credit")
  expect tab.texts(css(".shares li")) == ["Credited $12.50", "Rest of the price $11.50"]
}

test "a decline offers only reasons that fit the records, and another needs a note" {
  tab = open_tab("/")
  tab.click("Decline")
  expect tab.texts(css("option")) == ["Choose…", "Already charged back", "Another reason"]
  tab.type("Reason", "Another reason")
  expect tab.is_disabled("Decline and close")
  tab.type("Note to the passenger", "Your company was refunded.")
  tab.click("Decline and close")
  expect tab.texts(css("article header .badge")) == ["Declined"]
  expect tab.texts(css(".history p"))[0] == "85 min lost on record. Your company was refunded."
  tab.click("Ledger")
  expect tab.has_text(css("tbody tr:nth-child(1)"), "Your company was refunded.")
}

test "a claim about an advertised gap starts out as a decline for that reason" {
  expect open_tab("/claims/R-5101").value("Reason") == "advertised_gap"
}

test "a claim with no outage on record starts out as a decline for that reason" {
  expect open_tab("/claims/R-2602").value("Reason") == "no_outage"
}

test "a decline that the records don't support waits for the agent to pick a reason" {
  tab = open_tab("/claims/R-1005")
  tab.click("Decline")
  expect tab.value("Reason") == ""
  tab.type("Note to the passenger", "Your company was refunded.")
  expect tab.texts(role(:alert)) == ["Choose a reason."] and tab.is_disabled("Decline and close")
  tab.press_in("Note to the passenger", "enter")
  expect tab.is_visible("Open (9)")
  tab.type("Reason", "Another reason")
  tab.press_in("Note to the passenger", "enter")
  expect tab.is_visible("Open (8)")
  expect tab.has_text(css(".letter"), "We can't offer a refund. Your company was refunded.")
}

test "with no reason picked, a case is declined only for one that its records support" {
  set_time_limit(120s)
  price = Usd.units(each(0, 2400))

  // Both start at takeoff, so 100 minutes outside the gap are worth $10.00 of a $24.00 pass.
  (outage, gap) = (each(0, 100), each(0, 40, 600))
  earlier = each(Outcome.credit(9.99), Outcome.refund(10.00), Outcome.decline(:charged_back))

  var desk = Desk()
  _ = desk.add_flight(empty_flight())
  if outage > 0 {
    _ = desk.add_outage("F-1", span(0, outage), "Modem reset", 0)
  }

  if gap > 0 {
    _ = desk.add_gap("F-1", Gap { span: span(0, gap), area: "Ocean" })
  }

  _ = desk.add_purchase("F-1", Purchase { ..purchase("R-1", span(0, 600)), price }, 0)
  _ = desk.add_complaint("R-1", complaint("C-1"))
  if price > 0 {
    desk.decide("R-1", earlier, "", 3000)
    desk.enqueue(["R-1"], 4000)
  }

  tab = open_saved(json.encode(desk), "/claims/R-1")
  tab.click("Decline")
  tab.type("Note to the passenger", "We're sorry.")
  tab.press_in("Note to the passenger", "enter")

  lost = max(outage - gap, 0)
  is_repaid = price > 0 and (earlier.refunded() + earlier.credited()).units >= lost * 10
  expected: Reason? = if lost == 0 {
    if gap > 0 { :advertised_gap } else { :no_outage }
  } else if is_repaid {
    :already_repaid
  } else {
    none
  }

  case = json.decode<Desk>(tab.stored(:local, "desk") else "").flights[0].cases[0]
  made = if case.status() == :decided { case.decisions().last()?.outcome } else { none }
  expect made == expected.map(it => Outcome.decline(it))
}

test "a picked chargeback doesn't carry over to a passenger with the same facts, or past Undo" {
  tab = open_tab("/claims/R-1006")
  tab.click("Put in the queue")
  tab.click("Decline")
  tab.type("Reason", "Already charged back")
  tab.click(css(".entry strong", text: "Amara Okafor"))
  tab.click("Decline")
  expect tab.value("Reason") == ""

  tab.type("Reason", "Already charged back")
  tab.click("Decline and close")
  tab.click("Undo")
  tab.click("Decline")
  expect tab.value("Reason") == ""
}

test "a half-filled form doesn't follow the agent to another passenger" {
  tab = open_tab("/")
  tab.type("Amount in dollars", "5")
  tab.type("Note to the passenger", "For Amara")
  tab.click(css(".entry strong", text: "Mei Tanaka"))
  expect tab.value("Amount in dollars") == "7.34" and tab.value("Note to the passenger") == ""
}
