// When a decline starts on the advertised gap. ZQ 512's gap is 19:30–21:00, and it had no outage.
import test_tabs { BrowserTab, css, open_tab, role }
import ./helpers { drop, load_report }

with test_tabs

fn owen_reports(tab: BrowserTab, id: Str, from: Str, to: Str) {
  load_report(tab, id, "R-5103", "2027-01-02 {from}", "2027-01-02 {to}")
}

fn starting_reason(tab: BrowserTab, receipt: Str) -> Text {
  tab.visit("/claims/{receipt}")
  tab.value("Reason")
}

test "a passenger who reported another time isn't declined for the gap unless the agent picks it" {
  set_time_limit(120s)
  tab = open_tab("/")
  owen_reports(tab, "C-301", "18:15", "19:00")
  expect starting_reason(tab, "R-5103") == ""
  expect tab.texts(role(:alert)) == ["Choose a reason."] and tab.is_disabled("Decline and close")
  tab.press_in("Note to the passenger", "enter")
  expect tab.is_visible("Open (10)")

  tab.type("Reason", "Advertised coverage gap")
  tab.click("Decline and close")
  expect tab.is_visible("Open (9)") and tab.has_text(css(".letter"), "was a coverage gap")
  expect starting_reason(tab, "R-5101") == "advertised_gap"
  expect starting_reason(tab, "R-2602") == "no_outage"
}

test "a decline starts on the gap until a claim reports one minute outside it" {
  set_time_limit(120s)
  tab = open_tab("/files")
  load_report(tab, "C-302", "R-5104", "", "")
  owen_reports(tab, "C-301", "19:30", "21:00")
  expect starting_reason(tab, "R-5103") == "advertised_gap"
  expect starting_reason(tab, "R-5104") == "advertised_gap"

  owen_reports(tab, "C-303", "19:29", "21:00")
  expect starting_reason(tab, "R-5103") == ""
}

// This gap is after R-5103's session, so it changes neither the case nor its minutes.
test "an open form leaves the gap when the one that covered the report is undone" {
  set_time_limit(120s)
  tab = open_tab("/")
  owen_reports(tab, "C-301", "21:10", "21:30")
  drop(tab, "gaps.csv", "flight,from,to,area\nZQ512-0102,2027-01-02 21:10,2027-01-02 21:30,Ocean")
  tab.click("Queue")
  tab.click(css(".entry strong", text: "Owen Pritchard"))
  expect tab.value("Reason") == "advertised_gap"
  tab.click("Undo")
  expect tab.value("Reason") == ""
}
