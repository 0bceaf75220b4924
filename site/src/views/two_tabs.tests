// Two tabs share one desk, and one may act before it has heard of the other's change.
import json
import test_tabs { css, open_tab }
import ../files/sample
import ../rules/desk { Desk }
import ../rules/fixtures { complaint, span }
import ../rules/service { Gap }
import ./helpers { case_changed, confirm_missing_outage, overtake }

with test_tabs

test "a tab that hasn't heard of a payment can't make it again" {
  (first, second) = (open_tab("/", browser: "other"), open_tab("/"))
  first.click("Pay $8.50")
  overtake(second, first)
  second.click("Pay $8.50")
  expect second.is_visible(case_changed) and second.is_focused("Next case")
  expect second.texts(css(".shares li"))[0] == "Refunded $8.50"
}

test "a tab that hasn't heard of a payment can't make it again once the case is reopened" {
  (first, second) = (open_tab("/", browser: "other"), open_tab("/"))
  first.click("Pay $8.50")
  confirm_missing_outage(first)
  overtake(second, first)
  second.click("Pay $8.50")
  expect second.texts(css(".shares li"))[0] == "Refunded $8.50"
  expect second.is_visible(case_changed)
  expect second.value("Amount in dollars") == "5.50"
}

test "a tab that hasn't heard of an outage can't tell the passenger that there was none" {
  first = open_tab("/flights/ZQ260-0106?from=07:05&to=08:10", browser: "other")
  second = open_tab("/claims/R-2602")
  first.click("Confirm outage")
  overtake(second, first)
  expect second.value("Reason") == "no_outage"
  second.click("Decline and close")
  expect second.is_visible(case_changed)
  expect second.stored(:local, "desk") == first.stored(:local, "desk")
}

type News = payment | new_claim | logged_outage | confirmed_outage | gap | other_case

// Returns the sample as another tab has changed it. R-8802 is open afterward, whatever the news.
fn sample_after(news: News) -> Desk {
  var desk = sample.week()
  (i, j) = desk.locate("R-8802") else panic("it's in the sample")
  (flight_id, session) = copy (desk.flights[i].id, desk.flights[i].cases[j].purchase.session)
  usable = span(session.from + 80, session.from + 90)
  match news {
    :payment => {
      desk.decide("R-8802", :refund(1.00), "", 0)
      desk.enqueue(["R-8802"], 0)
    }
    :new_claim => _ = desk.add_complaint("R-8802", complaint("C-1"))
    :logged_outage => _ = desk.add_outage(flight_id, usable, "Modem reset", 0)
    :confirmed_outage => desk.confirm_outage(flight_id, usable, "", 0)
    :gap => _ = desk.add_gap(flight_id, Gap { span: session, area: "Ocean" })
    :other_case => desk.decide("R-8801", :refund(1.00), "", 0)
  }

  desk
}

test "a decision is saved only if its case is still as the agent saw it" {
  set_time_limit(120s)
  (news, choice) = (News.all[each(0..News.all.size)], each("Refund", "Decline", "No change"))
  tab = open_tab("/claims/R-8802")
  tab.click(choice)
  if choice == "Decline" { tab.type("Reason", "Another reason") }
  tab.type("Note to the passenger", "We're sorry.")

  elsewhere = json.encode(sample_after(news))
  tab.store(:local, "desk", elsewhere, is_heard: false)
  tab.press_in("Note to the passenger", "enter")

  is_refused = tab.is_visible(case_changed)
  expect is_refused == (news != :other_case)
  expect is_refused == (tab.stored(:local, "desk") == elsewhere)
}

test "Undo can't erase another tab's work" {
  (first, second) = (open_tab("/claims/R-1005", browser: "other"), open_tab("/"))
  first.click("Pay $7.34")
  second.click("Pay $8.50")
  overtake(second, first)
  second.click("Undo")
  expect second.stored(:local, "desk") == first.stored(:local, "desk")
  expect second.is_disabled("Undo")
}

test "the form follows an outage that's confirmed in another tab" {
  (first, second) = (open_tab("/"), open_tab("/"))
  confirm_missing_outage(second)
  expect first.value("Amount in dollars") == "14.00"
}

test "a tab that hasn't heard of an outage can't confirm it again" {
  form = "/flights/ZQ104-0104?from=02:45&to=03:40"
  (first, second) = (open_tab(form, browser: "other"), open_tab(form))
  first.click("Confirm outage")
  overtake(second, first)
  second.click("Confirm outage")
  expect second.is_visible("This flight was just changed in another tab.")
  expect second.count(css(".toast")) == 1
  expect second.stored(:local, "desk") == first.stored(:local, "desk")
  expect second.texts(css(".impact"))
    == ["Every minute of that is already an outage or an advertised gap."]
  second.click("Queue")
  expect second.is_visible("Open (15)")
}
