// What every screen does once a purchase is charged back.
import test_tabs { BrowserTab, css, open_blank_tab, open_tab }
import ./helpers {
  case_changed, charge_back, confirm_missing_outage, drop, expect_no_payment, ledger_totals,
  overtake,
}

with test_tabs

fn charged_back(receipt: Str) -> BrowserTab {
  tab = open_blank_tab()
  charge_back(tab, receipt)
  tab
}

fn reopened_by_outage() -> BrowserTab {
  tab = charged_back("R-1001")
  confirm_missing_outage(tab)
  tab.visit("/claims/R-1001")
  tab.reload()
  tab
}

test "a charged-back case that an outage reopens keeps its suggestion, and is due nothing" {
  tab = reopened_by_outage()
  expect tab.texts(css("article header .badge")) == ["Reopened"]
  expect tab.texts(css(".minutes dd")).last() == "140 min"
  expect tab.texts(css(".suggested")) == ["$14.00"]
  expect_no_payment(tab)
  expect tab.texts(css(".shares li")) == ["Charged back $24.00"]
  tab.visit("/flights/ZQ104-0104")
  expect tab.texts(css(".totals dd"))[2..] == ["$8.50", "$48.95"]
  tab.click("Ledger")
  expect tab.texts(css(".stats dd")) == ["5", "$8.50", "$3.00", "$89.29"]
}

test "an outage's preview counts a charged-back buyer in what it adds to the suggestions" {
  tab = charged_back("R-1001")
  tab.visit("/flights/ZQ104-0104?from=02:45&to=03:40")
  expect tab.texts(css(".impact"))[0].ends_with("adds $35.94 to the suggested refunds.")
}

test "a chargeback outlasts a later decision, and another kind of decline can still be paid" {
  tab = reopened_by_outage()
  tab.click("Keep the decision")
  tab.click("Reopen")
  expect_no_payment(tab)
  tab.visit("/claims/R-1003")
  tab.click("Pay $6.67")
  expect tab.texts(css("article header .badge")) == ["Refunded $6.67"]
}

test "an earlier credit isn't topped up, or called all that the passenger has had back" {
  greeting = "Dear Claire Dubois,\n"
    + "Thank you for writing about the internet on flight ZQ 881 from SFO to NRT."

  tab = charged_back("R-8802")
  tab.click("Copy reply")
  expect tab.copied()
    == "{greeting} We can't offer a refund. Your card's issuer has already reversed the charge."
  tab.click("Reopen")
  expect tab.texts(css(".suggested")) == ["$5.84"]
  expect_no_payment(tab)
  expect tab.texts(css(".shares li")) == ["Credited $3.00", "Charged back $15.00"]
  tab.click("Keep the decision")
  tab.click("Copy reply")
  expect tab.copied() == "{greeting} We've looked again, and our earlier decision stands."
  expect ledger_totals(tab) == ["6", "$8.50", "$3.00"]
}

test "a charged-back case's badge gives its latest decision, and no total" {
  tab = charged_back("R-8802")
  expect tab.texts(css("article header .badge")) == ["Declined"]
  tab.click("Reopen")
  tab.click("Keep the decision")
  expect tab.texts(css("article header .badge")) == ["Decision kept"]
}

test "a new claim about a charged-back purchase doesn't prompt the agent to give more" {
  tab = charged_back("R-3701")
  tab.click("Files")
  claims = """
    claim,receipt,received,down_from,down_to,message
    C-214,R-3701,2027-01-07 12:00,,,Please look again.
    """

  drop(tab, "claims.csv", claims)
  tab.visit("/claims/R-3701")
  expect tab.texts(css("article header .badge")) == ["Wrote again"]
  expect not tab.is_visible("Not one minute was usable. Consider giving back the whole price.")
  expect_no_payment(tab)
}

test "a case that's due nothing only because of a chargeback can't be declined as repaid" {
  tab = reopened_by_outage()
  tab.click("Decline")
  expect tab.texts(css("option")) == ["Choose…", "Already charged back", "Another reason"]
}

test "Undo takes a chargeback back" {
  tab = charged_back("R-1001")
  tab.click("Undo")
  tab.click("Pay $8.50")
  expect tab.texts(css(".shares li")) == ["Refunded $8.50", "Rest of the price $15.50"]
}

test "a tab that hasn't heard of a chargeback can't pay on top of it" {
  (first, second) = (reopened_by_outage(), open_tab("/claims/R-1001", browser: "other"))
  overtake(second, first)
  second.click("Pay $8.50")
  expect second.is_visible(case_changed)
  expect second.stored(:local, "desk") == first.stored(:local, "desk")
}
