import test_tabs { BrowserTab, css, open_tab }
import ./helpers { session_bars }

with test_tabs

fn reviewing() -> BrowserTab {
  tab = open_tab("/")
  tab.click("Review outage")
  tab
}

test "a claim points out an outage that others report and the log lacks" {
  expect open_tab("/").texts(css(".lead p")) == [
    "The log has nothing for 02:45–03:40. Amara Okafor, Priya Raman, and Daniel Whitfield say that it was down.",
  ]
  expect open_tab("/claims/R-1005").count(css(".lead")) == 0
}

test "the preview says what confirming will do, and confirming does that" {
  tab = reviewing()
  expect tab.texts(css(".impact")) == [
    "This reopens 2 claims, queues 4 buyers who never complained, and adds $35.94 to the suggested refunds.",
  ]
  lost = [140, 140, 50, 70, 55, 140, 140, 0, 55, 20, 0].map(it => "{it} min lost")
  expect tab.texts(css(".lost-time")) == lost
  expect tab.count(css(".badge", text: "Will reopen")) == 2
  expect tab.count(css(".badge", text: "Will be queued")) == 4

  tab.click("Confirm outage")
  expect tab.texts(css(".lost-time")) == lost and tab.count(css(".lead")) == 0
  expect tab.texts(css(".buyer:has(.warning) a")) == ["Tomas Lindqvist", "Priya Raman"]
  expect tab.texts(css(".buyer:has(.found) a"))
    == ["Gabriel Costa", "Noor Haddad", "Jonas Weber", "Sofia Marchetti"]
  tab.reload()
  expect not tab.is_visible("Confirm outage")
  tab.click("Queue")
  expect tab.is_visible("Open (15)") and tab.is_visible("Decided (1)")
}

test "a reopened claim is paid just the difference" {
  tab = reviewing()
  tab.click("Confirm outage")
  tab.click(css(".buyer a", text: "Tomas Lindqvist"))
  expect tab.texts(css(".suggested")) == ["$14.00"]
  expect tab.texts(css(".history b"))[0] == "Outage confirmed for 02:45–03:40"
  expect tab.texts(css(".history p"))[0] == "Passenger reports"
  tab.click("Pay $5.50")
  expect tab.texts(css(".shares li")) == ["Refunded $14.00", "Rest of the price $10.00"]
  expect tab.texts(css("article header .badge")) == ["$14.00 in all"]
}

test "a reopened claim that lost nothing more is closed in one press" {
  tab = open_tab("/flights/ZQ104-0104?from=04:00&to=04:10")
  tab.click("Confirm outage")
  tab.click(css(".buyer a", text: "Priya Raman"))
  tab.click("Keep the decision")
  expect tab.has_text(css(".letter"), "our earlier decision stands")
}

test "a decline for no outage can't be kept once an outage is confirmed" {
  tab = reviewing()
  tab.click("Confirm outage")
  tab.click(css(".buyer a", text: "Priya Raman"))
  expect tab.texts(css(".history p"))[1] == "0 min lost on record. No outage during the session."
  expect tab.texts(css(".segmented button")) == ["Refund", "Credit", "Decline"]
}

test "a buyer who never complained gets a reply that says so" {
  tab = reviewing()
  tab.click("Confirm outage")
  tab.click("Sofia Marchetti")
  expect session_bars(tab) == ["Lost 03:20–03:40 (20 min)", "Usable 03:40–04:20 (40 min)"]
  tab.click("Pay $2.67")
  expect tab.has_text(css(".letter"), "You haven't asked, but")
}

test "times that can't be confirmed are explained, and Enter does nothing" {
  tab = reviewing()
  for (from, to, message) in [
    ("", "03:00", "Write both times as on a 24-hour clock, such as 02:45."),
    ("22:29", "23:00", "Both times have to be during the flight, 22:30–05:20."),
    ("05:00", "05:21", "Both times have to be during the flight, 22:30–05:20."),
    ("03:00", "03:00", "The outage has to end after it starts."),
    ("00:10", "23:50", "The outage has to end after it starts."),
    ("01:15", "01:50", "Every minute of that is already an outage or an advertised gap."),
  ] {
    tab.type("From (UTC)", from)
    tab.type("To (UTC)", to)
    tab.press_in("To (UTC)", "enter")
    expect tab.texts(css(".impact")) == [message] and tab.stored(:local, "desk") is none
  }
}

test "the slider and the typed times follow each other" {
  tab = reviewing()
  tab.type("Start", "240")
  expect tab.value("From (UTC)") == "02:30"
  tab.type("To (UTC)", "4:00")
  expect tab.value("End") == "330" and tab.value("To (UTC)") == "4:00"
}

test "canceling leaves the flight as it was" {
  tab = open_tab("/flights/ZQ512-0102")
  tab.click("Add a missing outage")
  expect tab.count(css(".bar.lost")) > 0
  tab.click("Cancel")
  expect tab.count(css(".bar.lost")) == 0 and tab.stored(:local, "desk") is none
}

test "an outage that was confirmed by mistake can be withdrawn, even after a reload" {
  tab = reviewing()
  tab.click("Confirm outage")
  tab.reload()
  tab.click("Withdraw 02:45–03:40")
  tab.click("Withdraw")
  expect tab.texts(css(".lost-time"))[0] == "85 min lost"
  tab.click("Queue")
  expect tab.is_visible("Open (9)") and tab.is_visible("Decided (3)")
}

test "withdrawing both of two outages puts the queue back as it was" {
  tab = open_tab("/")
  waiting = tab.texts(css(".entry"))
  for query in ["from=02:45&to=03:10", "from=03:20&to=03:40"] {
    tab.visit("/flights/ZQ104-0104?{query}")
    tab.click("Confirm outage")
  }

  for range in each(["02:45–03:10", "03:20–03:40"], ["03:20–03:40", "02:45–03:10"]) {
    tab.click("Withdraw {range}")
    tab.click("Withdraw")
  }

  tab.click("Queue")
  expect tab.is_visible("Open (9)") and tab.is_visible("Decided (3)")
  expect tab.texts(css(".entry")) == waiting
}

test "dragging a thumb past landing ends the outage at landing" {
  tab = reviewing()
  tab.resize(1440, 1000)
  slider = tab.bounding_box(css(".thumbs"))
  track = slider.width - 32.0
  tab.point_at(css(".thumbs"), 24.0 + track * 310.0 / 410.0, slider.height / 2.0)
  tab.pointer_down()
  tab.point_at(css(".thumbs"), slider.width + 40.0, slider.height / 2.0)
  tab.pointer_up()
  expect tab.value("From (UTC)") == "02:45" and tab.value("To (UTC)") == "05:20"
  expect tab.texts(css(".lost-time")).last() == "50 min lost"
}

test "the band across the lanes covers the typed times" {
  tab = reviewing()
  tab.type("From (UTC)", "23:11")
  tab.type("To (UTC)", "01:55")

  // Those are 41 and 205 minutes into a flight of 410.
  style = tab.attribute(css(".has-band"), "style") else ""
  expect style.contains("--band-from: 10") and style.contains("--band-to: 50")
}
