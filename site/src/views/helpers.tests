// Steps and questions that the page's tests share.
import test_tabs { BrowserTab, css, open_blank_tab }

pub const case_changed = "This case was just changed in another tab, so nothing was done."

// A tab that has no page yet, in a browser that holds this text as its desk.
pub fn blank_tab_with(saved: Text?, browser: Str = "tab") -> BrowserTab {
  tab = open_blank_tab(browser: browser)
  tab.store(:local, "desk", saved)
  tab
}

pub fn open_saved(saved: Text, address: Str) -> BrowserTab {
  tab = blank_tab_with(saved)
  tab.visit(address)
  tab
}

// Returns what each bar of the session inside `scope` tells a screen reader, from left to right.
pub fn session_bars(tab: BrowserTab, scope: Str = ".one-session") -> List<Text> {
  bars = "{scope} .session .bar"
  var labels = List<Text>()
  for n in 1..=tab.count(css(bars)) {
    labels.push(tab.attribute(css("{bars}:nth-child({n})"), "aria-label") else "")
  }

  labels
}

// Loads a file, in a tab that shows the Files screen.
pub fn drop(tab: BrowserTab, name: Str, contents: [u8]) {
  tab.add_file(name, "text/csv", contents)
  tab.drop_files(css(".drop-zone"), [name])
}

// Empties the desk, in a tab that shows the Files screen.
pub fn empty_the_desk(tab: BrowserTab) {
  tab.click("Empty the desk")
  tab.click("Empty it")
}

// Loads a claim that reports when the internet was down, and stays on the Files screen.
pub fn load_report(tab: BrowserTab, id: Str, receipt: Str, from: Str, to: Str) {
  tab.visit("/files")
  claims = """
    claim,receipt,received,message,down_from,down_to
    {id},{receipt},2027-01-07 10:00,It was down.,{from},{to}
    """

  drop(tab, "{id}.csv", claims)
}

// Confirms the outage that ZQ 104's log lacks, and stays on that flight's screen.
pub fn confirm_missing_outage(tab: BrowserTab) {
  tab.visit("/flights/ZQ104-0104?from=02:45&to=03:40")
  tab.click("Confirm outage")
}

// Declines a case as already charged back, and stays on its screen.
pub fn charge_back(tab: BrowserTab, receipt: Str) {
  tab.visit("/claims/{receipt}")
  tab.click("Decline")
  tab.type("Reason", "Already charged back")
  tab.click("Decline and close")
}

// The number of decisions, "Refunded" and "Credited". It gets there by a link, so Undo still works.
pub fn ledger_totals(tab: BrowserTab) -> List<Text> {
  tab.click("Ledger")
  tab.texts(css(".stats dd"))[..3]
}

// Presses a button, and returns the file that it gives.
pub fn download(tab: BrowserTab, button: Str) -> Text {
  earlier = tab.downloads().size
  tab.click(button)
  tab.downloads()[earlier].text()
}

// The open form is a charged-back case's, and offers no refund or credit.
pub fn expect_no_payment(tab: BrowserTab) {
  expect tab.texts(css(".entry[aria-current] .due")) == ["$0.00"]
  expect tab.texts(css("form [aria-pressed=true]")) == ["No change"]
  expect tab.is_disabled("Refund") and tab.is_disabled("Credit")
  expect tab.is_visible("The whole price was charged back, so no refund or credit can be given.")
}

// Gives a tab the desk that another browser's tab has saved, without the news that it has changed.
pub fn overtake(tab: BrowserTab, other: BrowserTab) {
  tab.store(:local, "desk", other.stored(:local, "desk"), is_heard: false)
}
