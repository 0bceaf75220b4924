// When "No change" needs a note, and where the note goes.
import csv
import test_tabs { BrowserTab, css, open_blank_tab, open_tab, role }
import ./helpers { charge_back, confirm_missing_outage, download, ledger_totals }

with test_tabs

// R-1002 was refunded $8.50, and is now due $5.50 more.
fn keeping_a_short_refund() -> BrowserTab {
  tab = open_tab("/")
  confirm_missing_outage(tab)
  tab.visit("/claims/R-1002")
  tab.click("No change")
  tab
}

test "while money is due, \"No change\" doesn't close a case without a note" {
  tab = keeping_a_short_refund()
  for blank in ["", "   ", "\u{200b}"] {
    tab.type("Note to the passenger", blank)
    tab.press_in("Note to the passenger", "enter")
    expect tab.is_visible("Open (15)") and tab.is_disabled("Keep the decision")
    expect tab.texts(role(:alert)) == ["$5.50 is still due, so say in the note why it isn't given."]
  }
}

test "the note goes into the reply, the history and the ledger" {
  note = "We gave you miles for the rest."
  tab = keeping_a_short_refund()
  tab.type("Note to the passenger", note)
  tab.click("Keep the decision")
  expect tab.is_visible("Open (14)")
  expect tab.texts(css(".letter"))[0].ends_with(
    "our earlier decision stands. In all, you've had $8.50 back of the $24.00 that you paid. {note}"
  )
  expect tab.texts(css(".history p"))[0] == "140 min lost on record. {note}"

  expect ledger_totals(tab) == ["5", "$8.50", "$3.00"]
  expect tab.texts(css("tbody tr:nth-child(1) > *"))[3] == "Decision kept {note}"
  expect csv.rows(download(tab, "Download all as CSV"), ',')[1][10..] == [note, ""]
}

test "\"No change\" needs a note until the last cent that's due is paid" {
  tab = open_tab("/claims/R-8802")
  for (due, payment) in [("2.84", "2.83"), ("0.01", "0.01")] {
    tab.click("No change")
    expect tab.is_disabled("Keep the decision")
    expect tab.texts(role(:alert))
      == ["${due} is still due, so say in the note why it isn't given."]
    tab.click("Refund")
    tab.type("Amount in dollars", payment)
    tab.click("Pay ${payment}")
    tab.click("Reopen")
  }

  tab.click("Keep the decision")
  expect tab.texts(css(".history b"))[0] == "Decision kept"
}

test "\"No change\" needs no note after a chargeback, and can't keep an untrue decline" {
  tab = open_blank_tab()
  charge_back(tab, "R-1001")
  confirm_missing_outage(tab)
  tab.visit("/claims/R-1001")
  tab.click("Keep the decision")
  expect tab.texts(css(".history b"))[0] == "Decision kept"

  tab.visit("/claims/R-1003")
  tab.type("Note to the passenger", "We gave you miles.")
  expect tab.texts(css(".segmented button")) == ["Refund", "Credit", "Decline"]
}
