// What Undo takes back, and how far it goes.
import test_tabs { css, open_tab }
import ./helpers { drop, empty_the_desk }

with test_tabs

test "Undo takes decisions back, latest first" {
  tab = open_tab("/")
  tab.click("Pay $8.50")
  tab.click("Next case")
  tab.click("Pay $7.34")
  tab.click("Undo")
  expect tab.is_visible("Undid the decision on R-1005.") and tab.is_visible("Open (8)")
  tab.click("Undo")
  expect tab.is_visible("Undid the decision on R-1001.") and tab.is_visible("Open (9)")
  expect tab.is_disabled("Undo")
}

test "Undo goes back 20 changes, and no further" {
  set_time_limit(120s)
  tab = open_tab("/claims/R-1002")
  for change in 0..21 {
    tab.click(if change % 2 == 0 { "Reopen" } else { "Keep the decision" })
  }

  for _ in 0..20 { tab.click("Undo") }

  expect tab.is_disabled("Undo")
  expect tab.texts(css(".history b"))
    == ["Put in the queue by an agent", "Refunded $8.50", "Claim C-203 received"]
}

test "Undo takes back starting over, a load and queueing, and names each" {
  tab = open_tab("/flights/ZQ260-0106")
  tab.click("Queue 2 buyers who never complained")
  tab.click("Files")
  drop(tab, "claims.csv", "claim,receipt,received,message\nC-301,R-5103,2027-01-07 10:00,Down")
  empty_the_desk(tab)

  for (change, claims) in [
    ("starting over", 14), ("loading 1 file", 13), ("queueing 2 cases", 13),
  ] {
    tab.click("Undo")
    expect tab.is_visible("Undid {change}.")
    expect tab.texts(css(".loaded")).last() == "{claims} loaded"
  }

  tab.click("Queue")
  expect tab.is_visible("Open (9)") and tab.is_disabled("Undo")
}
