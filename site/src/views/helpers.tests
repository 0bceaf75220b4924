// Steps and questions that the page's tests share.
import test_tabs { BrowserTab, css }

// Returns what each bar of the session inside `scope` tells a screen reader, from left to right.
pub fn session_bars(tab: BrowserTab, scope: Str = ".one-session") -> List<Text> {
  bars = "{scope} .session .bar"
  var labels = List<Text>()
  for n in 1..=tab.count(css(bars)) {
    labels.push(tab.attribute(css("{bars}:nth-child({n})"), "aria-label") else "")
  }

  labels
}

// Loads a file, in a tab that shows the Files screen.
pub fn drop(tab: BrowserTab, name: Str, contents: [u8]) {
  tab.add_file(name, "text/csv", contents)
  tab.drop_files(css(".drop-zone"), [name])
}

// Confirms the outage that ZQ 104's log lacks, and stays on that flight's screen.
pub fn confirm_missing_outage(tab: BrowserTab) {
  tab.visit("/flights/ZQ104-0104?from=02:45&to=03:40")
  tab.click("Confirm outage")
}
