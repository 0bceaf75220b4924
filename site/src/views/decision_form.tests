import json
import test_tabs { css, open_tab, role }
import ../files/sample
import ../rules/desk { Desk }
import ../rules/case { Purchase }
import ../rules/fixtures { complaint, empty_flight, purchase, span }
import ../rules/service { Gap }
import ./helpers { confirm_missing_outage, open_saved }

with test_tabs

test "paying the suggestion closes the case, and that's saved" {
  tab = open_tab("/")
  tab.click("Pay $8.50")
  expect tab.texts(css("h1")) == ["Amara Okafor"]
  expect tab.texts(css(".shares li")) == ["Refunded $8.50", "Rest of the price $15.50"]
  tab.click("Next case")
  expect tab.texts(css("h1")) == ["Mei Tanaka"] and tab.value("Amount in dollars") == "7.34"
  tab.reload()
  expect tab.is_visible("Open (8)") and tab.is_visible("Decided (4)")
}

test "an earlier credit counts against the price" {
  tab = open_tab("/claims/R-8802")
  for typed in ["12.01", "0", "-1", "", "lots", "1.005", "99999999999999999999"] {
    tab.type("Amount in dollars", typed)
    expect tab.texts(role(:alert))
      == ["Enter from $0.01 to $12.00, which is what's left of the price."]
    tab.press_in("Amount in dollars", "enter")
    expect tab.is_visible("Open (9)")
  }

  tab.click("All $12.00")
  tab.click("Pay $12.00")
  expect tab.texts(css(".shares li")) == ["Refunded $12.00", "Credited $3.00"]
}

test "credit can be offered for another amount" {
  tab = open_tab("/")
  tab.click("Credit")
  tab.type("Amount in dollars", " $10 ")
  tab.click("Offer $12.50 credit")
  expect tab.texts(css(".shares li")) == ["Credited $12.50", "Rest of the price $11.50"]
}

test "a decline offers only reasons that fit the records, and another needs a note" {
  tab = open_tab("/")
  tab.click("Decline")
  expect tab.texts(css("option")) == ["Choose…", "Already charged back", "Another reason"]
  tab.type("Reason", "Another reason")
  expect tab.is_disabled("Decline and close")
  tab.type("Note to the passenger", "Your company was refunded.")
  tab.click("Decline and close")
  expect tab.texts(css("article header .badge")) == ["Declined"]
  expect tab.texts(css(".history p"))[0] == "85 min lost on record. Your company was refunded."
  tab.click("Ledger")
  expect tab.has_text(css("tbody tr:nth-child(1)"), "Your company was refunded.")
}

test "a claim about an advertised gap starts out as a decline for that reason" {
  expect open_tab("/claims/R-5101").value("Reason") == "advertised_gap"
}

test "a claim with no outage on record starts out as a decline for that reason" {
  expect open_tab("/claims/R-2602").value("Reason") == "no_outage"
}

test "a decline that the records don't support waits for the agent to pick a reason" {
  tab = open_tab("/claims/R-1005")
  tab.click("Decline")
  expect tab.value("Reason") == ""
  tab.type("Note to the passenger", "Your company was refunded.")
  expect tab.texts(role(:alert)) == ["Choose a reason."] and tab.is_disabled("Decline and close")
  tab.press_in("Note to the passenger", "enter")
  expect tab.is_visible("Open (9)")
  tab.type("Reason", "Another reason")
  tab.press_in("Note to the passenger", "enter")
  expect tab.is_visible("Open (8)")
  expect tab.has_text(css(".letter"), "We can't offer a refund. Your company was refunded.")
}

test "with no reason picked, a case is declined only for one that its records support" {
  set_time_limit(120s)
  price = Usd.units(each(0, 2400))

  // Both start at takeoff, so 100 minutes outside the gap are worth $10.00 of a $24.00 pass.
  (outage, gap) = (each(0, 100), each(0, 40, 600))
  earlier = each(Outcome.credit(9.99), Outcome.refund(10.00), Outcome.decline(:charged_back))

  var desk = Desk()
  _ = desk.add_flight(empty_flight())
  if outage > 0 {
    _ = desk.add_outage("F-1", span(0, outage), "Modem reset", 0)
  }

  if gap > 0 {
    _ = desk.add_gap("F-1", Gap { span: span(0, gap), area: "Ocean" })
  }

  _ = desk.add_purchase("F-1", Purchase { ..purchase("R-1", span(0, 600)), price }, 0)
  _ = desk.add_complaint("R-1", complaint("C-1"))
  if price > 0 {
    desk.decide("R-1", earlier, "", 3000)
    desk.enqueue(["R-1"], 4000)
  }

  tab = open_saved(json.encode(desk), "/claims/R-1")
  tab.click("Decline")
  tab.type("Note to the passenger", "We're sorry.")
  tab.press_in("Note to the passenger", "enter")

  lost = max(outage - gap, 0)
  is_repaid = price > 0 and (earlier.refunded() + earlier.credited()).units >= lost * 10
  expected: Reason? = if lost == 0 {
    if gap > 0 { :advertised_gap } else { :no_outage }
  } else if is_repaid {
    :already_repaid
  } else {
    none
  }

  case = json.decode<Desk>(tab.stored(:local, "desk") else "").flights[0].cases[0]
  made = if case.status() == :decided { case.decisions().last()?.outcome } else { none }
  expect made == expected.map(it => Outcome.decline(it))
}

test "a picked chargeback doesn't carry over to a passenger with the same facts, or past Undo" {
  tab = open_tab("/claims/R-1006")
  tab.click("Put in the queue")
  tab.click("Decline")
  tab.type("Reason", "Already charged back")
  tab.click(css(".entry strong", text: "Amara Okafor"))
  tab.click("Decline")
  expect tab.value("Reason") == ""

  tab.type("Reason", "Already charged back")
  tab.click("Decline and close")
  tab.click("Undo")
  tab.click("Decline")
  expect tab.value("Reason") == ""
}

test "a half-filled form doesn't follow the agent to another passenger" {
  tab = open_tab("/")
  tab.type("Amount in dollars", "5")
  tab.type("Note to the passenger", "For Amara")
  tab.click(css(".entry strong", text: "Mei Tanaka"))
  expect tab.value("Amount in dollars") == "7.34" and tab.value("Note to the passenger") == ""
}

test "Undo takes decisions back, latest first" {
  tab = open_tab("/")
  tab.click("Pay $8.50")
  tab.click("Next case")
  tab.click("Pay $7.34")
  tab.click("Undo")
  expect tab.is_visible("Undid the decision on R-1005.") and tab.is_visible("Open (8)")
  tab.click("Undo")
  expect tab.is_visible("Undid the decision on R-1001.") and tab.is_visible("Open (9)")
  expect tab.is_disabled("Undo")
}

test "Undo goes back 20 changes, and no further" {
  set_time_limit(120s)
  tab = open_tab("/claims/R-1002")
  for change in 0..21 {
    tab.click(if change % 2 == 0 { "Reopen" } else { "Keep the decision" })
  }

  for _ in 0..20 { tab.click("Undo") }

  expect tab.is_disabled("Undo")
  expect tab.texts(css(".history b"))
    == ["Put in the queue by an agent", "Refunded $8.50", "Claim C-203 received"]
}

test "a tab that hasn't heard of a payment can't make it again" {
  (first, second) = (open_tab("/", browser: "other"), open_tab("/"))
  first.click("Pay $8.50")
  second.store(:local, "desk", first.stored(:local, "desk"), is_heard: false)
  second.click("Pay $8.50")
  expect second.is_visible("This case was just changed in another tab, so nothing was done.")
  expect second.texts(css(".shares li"))[0] == "Refunded $8.50"
}

test "a tab that hasn't heard of a payment can't make it again once the case is reopened" {
  (first, second) = (open_tab("/", browser: "other"), open_tab("/"))
  first.click("Pay $8.50")
  confirm_missing_outage(first)
  second.store(:local, "desk", first.stored(:local, "desk"), is_heard: false)
  second.click("Pay $8.50")
  expect second.texts(css(".shares li"))[0] == "Refunded $8.50"
  expect second.is_visible("This case was just changed in another tab, so nothing was done.")
  expect second.value("Amount in dollars") == "5.50"
}

test "a tab that hasn't heard of an outage can't tell the passenger that there was none" {
  first = open_tab("/flights/ZQ260-0106?from=07:05&to=08:10", browser: "other")
  second = open_tab("/claims/R-2602")
  first.click("Confirm outage")
  second.store(:local, "desk", first.stored(:local, "desk"), is_heard: false)
  expect second.value("Reason") == "no_outage"
  second.click("Decline and close")
  expect second.is_visible("This case was just changed in another tab, so nothing was done.")
  expect second.stored(:local, "desk") == first.stored(:local, "desk")
}

type News = payment | letter | logged_outage | confirmed_outage | gap | other_case

// Returns the sample as another tab has changed it. R-8802 is open afterward, whatever the news.
fn sample_after(news: News) -> Desk {
  var desk = sample.week()
  (i, j) = desk.locate("R-8802") else panic("it's in the sample")
  (flight_id, session) = copy (desk.flights[i].id, desk.flights[i].cases[j].purchase.session)
  usable = span(session.from + 80, session.from + 90)
  match news {
    :payment => {
      desk.decide("R-8802", :refund(1.00), "", 0)
      desk.enqueue(["R-8802"], 0)
    }
    :letter => _ = desk.add_complaint("R-8802", complaint("C-1"))
    :logged_outage => _ = desk.add_outage(flight_id, usable, "Modem reset", 0)
    :confirmed_outage => desk.confirm_outage(flight_id, usable, "", 0)
    :gap => _ = desk.add_gap(flight_id, Gap { span: session, area: "Ocean" })
    :other_case => desk.decide("R-8801", :refund(1.00), "", 0)
  }

  desk
}

test "a decision is saved only if its case is still as the agent saw it" {
  set_time_limit(120s)
  (news, choice) = (News.all[each(0..News.all.size)], each("Refund", "Decline", "No change"))
  tab = open_tab("/claims/R-8802")
  tab.click(choice)
  if choice == "Decline" { tab.type("Reason", "Another reason") }
  tab.type("Note to the passenger", "We're sorry.")

  elsewhere = json.encode(sample_after(news))
  tab.store(:local, "desk", elsewhere, is_heard: false)
  tab.press_in("Note to the passenger", "enter")

  is_refused = tab.is_visible("This case was just changed in another tab, so nothing was done.")
  expect is_refused == (news != :other_case)
  expect is_refused == (tab.stored(:local, "desk") == elsewhere)
}

test "Undo can't erase another tab's work" {
  (first, second) = (open_tab("/claims/R-1005", browser: "other"), open_tab("/"))
  first.click("Pay $7.34")
  second.click("Pay $8.50")
  second.store(:local, "desk", first.stored(:local, "desk"), is_heard: false)
  second.click("Undo")
  expect second.stored(:local, "desk") == first.stored(:local, "desk")
  expect second.is_disabled("Undo")
}

test "the form follows an outage that's confirmed in another tab" {
  (first, second) = (open_tab("/"), open_tab("/"))
  confirm_missing_outage(second)
  expect first.value("Amount in dollars") == "14.00"
}
