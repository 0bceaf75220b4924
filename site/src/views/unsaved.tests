// A change that can't be saved isn't made.
import test_tabs { BrowserTab, css, open_tab, wait }
import ./helpers { drop }

with test_tabs

const not_saved = "Nothing was changed, because it couldn't be saved. "
  + "This browser's storage is full or blocked, or the page needs a reload."

const new_claim = "claim,receipt,received,message\nC-301,R-5103,2027-01-07 10:00,Down"

// Expects the refusal and no other notice, and then waits for it to go.
fn expect_refusal(tab: BrowserTab) {
  expect tab.count(css(".toast")) == 1 and tab.is_visible(not_saved)
  wait(10s)
  expect tab.count(css(".toast")) == 0
}

// The number of decisions, and "Refunded". It gets there by a link, so Undo still works.
fn ledger_totals(tab: BrowserTab) -> List<Text> {
  tab.click("Ledger")
  tab.texts(css(".stats dd"))[..2]
}

test "a settlement that can't be saved isn't made, and can be tried again" {
  tab = open_tab("/flights/ZQ260-0106/settle")
  tab.set_storage_full(true)
  tab.type("Note for all the replies", "Sorry.")
  tab.click("Settle 2 cases")
  expect not tab.is_visible("Settled as S-1.")
  expect_refusal(tab)
  expect tab.texts(css(".counts b")) == ["$4.67 in all"]
  expect tab.value("Note for all the replies") == "Sorry."

  tab.click("Back to the flight")
  expect tab.texts(css(".settlements b")) == [] and tab.is_disabled("Undo")
  expect ledger_totals(tab) == ["4", "$8.50"]

  tab.set_storage_full(false)
  for _ in 0..2 { tab.back() }

  expect tab.value("Note for all the replies") == "Sorry."
  tab.click("Settle 2 cases")
  expect tab.is_visible("Settled as S-1.")
  expect tab.texts(css(".settlements b")) == ["S-1, $4.67 in all"]
  expect ledger_totals(tab) == ["6", "$13.17"]
  tab.reload()
  expect ledger_totals(tab) == ["6", "$13.17"]
}

test "an Undo, a payment, an outage and a load are each refused, and the ledger still downloads" {
  set_time_limit(120s)
  tab = open_tab("/claims/R-1001")
  tab.click("Pay $8.50")
  tab.set_storage_full(true)
  tab.click("Undo")
  expect_refusal(tab)

  tab.click(css(".entry[href='/claims/R-1005']"))
  tab.click("Pay $7.34")
  expect_refusal(tab)
  expect tab.is_visible("Pay $7.34") and not tab.is_visible("Copy reply")

  tab.click(css(".case-file a[href='/flights/ZQ104-0104']"))
  tab.click("Add a missing outage")
  tab.type("From (UTC)", "02:45")
  tab.type("To (UTC)", "03:40")
  tab.click("Confirm outage")
  expect_refusal(tab)

  tab.click("Files")
  drop(tab, "claims.csv", new_claim)
  expect_refusal(tab)
  expect tab.texts(css(".reports b")) == []

  expect ledger_totals(tab) == ["5", "$17.00"]
  tab.click("Download all as CSV")
  expect tab.downloads().map(it => it.body.utf8_lossy().lines().size) == [6]
  tab.click("Amara Okafor")
  expect tab.is_visible("Copy reply") and tab.texts(css(".minutes dd")).last() == "85 min"

  tab.set_storage_full(false)
  tab.click("Undo")
  expect tab.is_visible("Undid the decision on R-1001.") and tab.is_visible("Pay $8.50")
  expect tab.is_disabled("Undo") and ledger_totals(tab) == ["4", "$8.50"]
}
