// A change that can't be saved isn't made.
import json
import test_tabs { BrowserTab, css, open_tab, wait }
import ../files/sample
import ./helpers { blank_tab_with, confirm_missing_outage, drop, empty_the_desk, ledger_totals }

with test_tabs

const not_saved = "Nothing was changed, because it couldn't be saved. "
  + "This browser's storage is full or blocked, or the page needs a reload."

const new_claim = "claim,receipt,received,message\nC-301,R-5103,2027-01-07 10:00,Down"

// Expects the refusal and no other notice, and then dismisses it.
fn expect_refusal(tab: BrowserTab) {
  expect tab.count(css(".toast")) == 1 and tab.is_visible(not_saved)
  tab.click(css(".toast button"))
  expect tab.count(css(".toast")) == 0
}

test "a settlement that can't be saved isn't made, and can be tried again" {
  tab = open_tab("/flights/ZQ260-0106/settle")
  tab.set_storage_full(true)
  tab.type("Note for all the replies", "Sorry.")
  tab.click("Settle 2 cases")
  expect not tab.is_visible("Settled as S-1.")
  expect_refusal(tab)
  expect tab.texts(css(".counts b")) == ["$4.67 in all"]
  expect tab.value("Note for all the replies") == "Sorry."

  tab.click("Back to the flight")
  expect tab.texts(css(".settlements b")) == [] and tab.is_disabled("Undo")
  expect ledger_totals(tab) == ["4", "$8.50", "$3.00"]

  tab.set_storage_full(false)
  for _ in 0..2 { tab.back() }

  expect tab.value("Note for all the replies") == "Sorry."
  tab.click("Settle 2 cases")
  expect tab.is_visible("Settled as S-1.")
  expect tab.texts(css(".settlements b")) == ["S-1, $4.67 in all"]
  expect ledger_totals(tab) == ["6", "$13.17", "$3.00"]
  tab.reload()
  expect ledger_totals(tab) == ["6", "$13.17", "$3.00"]
}

test "an Undo, a payment, an outage and a load are each refused, and the ledger still downloads" {
  set_time_limit(120s)
  tab = open_tab("/claims/R-1001")
  tab.click("Pay $8.50")
  tab.set_storage_full(true)
  tab.click("Undo")
  expect_refusal(tab)

  tab.click(css(".entry[href='/claims/R-1005']"))
  tab.click("Pay $7.34")
  expect_refusal(tab)
  expect tab.is_visible("Pay $7.34") and not tab.is_visible("Copy reply")

  tab.click(css(".case-file a[href='/flights/ZQ104-0104']"))
  tab.click("Add a missing outage")
  tab.type("From (UTC)", "02:45")
  tab.type("To (UTC)", "03:40")
  tab.click("Confirm outage")
  expect_refusal(tab)

  tab.click("Files")
  drop(tab, "claims.csv", new_claim)
  expect_refusal(tab)
  expect tab.texts(css(".reports b")) == []

  expect ledger_totals(tab) == ["5", "$17.00", "$3.00"]
  tab.click("Download all as CSV")
  expect tab.downloads().map(it => it.body.utf8_lossy().lines().size) == [6]
  tab.click("Amara Okafor")
  expect tab.is_visible("Copy reply") and tab.texts(css(".minutes dd")).last() == "85 min"

  tab.set_storage_full(false)
  tab.click("Undo")
  expect tab.is_visible("Undid the decision on R-1001.") and tab.is_visible("Pay $8.50")
  expect tab.is_disabled("Undo") and ledger_totals(tab) == ["4", "$8.50", "$3.00"]
}

// Every control that changes the desk.
type Change =
  | refund
  | credit
  | decline
  | no_change
  | reopen
  | queue_one
  | queue_many
  | settle
  | confirm
  | withdraw
  | load
  | empty
  | restore
  | undo

// Goes as far as the last press, having typed and ticked what can be. On the sample, the changes
// that need an earlier one make it here.
fn prepare(tab: BrowserTab, change: Change) {
  match change {
    :refund | :credit | :decline | :no_change => {
      tab.visit("/claims/R-8802")
      if change == :credit { tab.click("Credit") }
      if change == :no_change { tab.click("No change") }
      if change is :refund | :credit { tab.type("Amount in dollars", "1.25") }
      if change == :decline {
        tab.click("Decline")
        tab.type("Reason", "Another reason")
      }

      tab.type("Note to the passenger", "Sorry.")
    }
    :reopen => tab.visit("/claims/R-1002")
    :queue_one => tab.visit("/claims/R-2603")
    :queue_many => tab.visit("/flights/ZQ260-0106")
    :settle => {
      tab.visit("/flights/ZQ37-0105/settle")
      tab.click("Settle R-3702, Henry Abbott")
      tab.click("Credit")
      tab.type("Note for all the replies", "Sorry.")
    }
    :confirm => {
      tab.visit("/flights/ZQ104-0104?from=02:45&to=03:40")
      tab.type("Evidence", "Crew report")
    }
    :load | :empty => tab.visit("/files")
    :withdraw | :undo => confirm_missing_outage(tab)
    :restore => {
      confirm_missing_outage(tab)
      tab.click("Files")
    }
  }

  wait(10s)
}

fn make(tab: BrowserTab, change: Change) {
  match change {
    :refund | :credit | :decline | :no_change => tab.press_in("Note to the passenger", "enter")
    :reopen => tab.click("Reopen")
    :queue_one => tab.click("Put in the queue")
    :queue_many => tab.click("Queue 2 buyers who never complained")
    :settle => tab.click("Settle 1 case")
    :confirm => tab.click("Confirm outage")
    :withdraw => for label in ["Withdraw 02:45–03:40", "Withdraw"] { tab.click(label) }
    :load => drop(tab, "claims.csv", new_claim)
    :empty => empty_the_desk(tab)
    :restore => for label in ["Restore the sample", "Restore"] { tab.click(label) }
    :undo => tab.click("Undo")
  }
}

// What the browser holds before the page opens.
type Start = nothing | a_desk | unreadable

fn open_on(start: Start, browser: Str) -> BrowserTab {
  saved: Text? = match start {
    :nothing => none
    :a_desk => json.encode(sample.week())
    :unreadable => "cut short"
  }

  blank_tab_with(saved, browser: browser)
}

fn all_stored(tab: BrowserTab) -> List<(Text, Text?)> {
  tab.stored_keys(:local).map(key => (key, tab.stored(:local, key)))
}

fn all_shown(tab: BrowserTab) -> (Text, List<Text>, Text?) {
  parts = css("h1, h2, .shell button, dd, .alert, .badge, .counts, .entry, .history b, .loaded")
  (tab.address(), tab.texts(parts), tab.attribute("Undo", "data-tip"))
}

test "any change that's refused alters nothing, and its second try does what its first would have" {
  set_time_limit(120s)
  (change, start) = (Change.all[each(0..Change.all.size)], Start.all[each(0..Start.all.size)])
  (tab, with_room) = (open_on(start, "full"), open_on(start, "roomy"))
  prepare(tab, change)
  prepare(with_room, change)
  (stored, shown) = (all_stored(tab), all_shown(tab))

  tab.set_storage_full(true)
  for _ in 0..2 {
    make(tab, change)
    expect all_shown(tab) == shown and all_stored(tab) == stored
    expect_refusal(tab)
  }

  tab.set_storage_full(false)
  make(tab, change)
  make(with_room, change)
  expect not tab.is_visible(not_saved) and all_stored(tab) != stored
  expect all_shown(tab) == all_shown(with_room) and all_stored(tab) == all_stored(with_room)
}

test "after a refusal, a tab still follows another one, and adds to its work" {
  set_time_limit(120s)
  (tab, other) = (open_on(Start.all[each(0..Start.all.size)], "full"), open_on(:a_desk, "other"))
  tab.visit("/claims/R-1001")
  tab.set_storage_full(true)
  tab.click("Pay $8.50")
  expect_refusal(tab)
  tab.set_storage_full(false)

  other.visit("/claims/R-1005")
  other.click("Pay $7.34")
  is_heard = each(true, false)
  tab.store(:local, "desk", other.stored(:local, "desk"), is_heard: is_heard)
  expect tab.is_visible("Decided (4)") == is_heard
  tab.click("Pay $8.50")
  tab.reload()
  expect ledger_totals(tab) == ["6", "$24.34", "$3.00"]
}
