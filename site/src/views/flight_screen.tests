import test_tabs { css, open_tab }
import ./helpers { session_bars }

with test_tabs

test "the list of flights has their totals, and marks those with a lead" {
  tab = open_tab("/")
  tab.click("Flights")
  expect tab.texts(css(".flight p")) == [
    "0 of 4 buyers lost time · 1 in the queue · $0.00 given back",
    "6 of 7 buyers lost time · 2 in the queue · $3.00 given back",
    "6 of 11 buyers lost time · 3 in the queue · $8.50 given back",
    "4 of 4 buyers lost time · 1 in the queue · $0.00 given back",
    "3 of 6 buyers lost time · 2 in the queue · $0.00 given back",
  ]
  expect tab.texts(css(".flight:has(.warning) h2")) == ["ZQ 104", "ZQ 260"]
}

test "a flight shows every buyer's session, loss and suggestion" {
  tab = open_tab("/claims/R-8802")
  tab.click("ZQ 881, SFO → NRT, Jan 3")
  expect tab.texts(css(".lost-time")) == [255, 70, 255, 30, 255, 0, 100].map(it => "{it} min lost")
  expect tab.texts(css(".buyer b"))
    == ["$29.00", "$5.84", "$29.00", "$4.00", "$4.00", "$0.00", "$8.34"]
  expect tab.texts(css(".totals dd")) == ["6 of 7", "$108.00", "$3.00", "$77.18"]
  expect session_bars(tab, scope: "[data-receipt=R-8804]")
    == ["Lost 03:00–03:30 (30 min)", "Usable 03:30–04:00 (30 min)"]
}

test "a declined case no longer counts as still to decide" {
  tab = open_tab("/claims/R-8801")
  tab.click("Decline")
  tab.type("Reason", "Another reason")
  tab.type("Note to the passenger", "Your company was refunded.")
  tab.click("Decline and close")
  tab.click("ZQ 881, SFO → NRT, Jan 3")
  expect tab.texts(css(".totals dd")).last() == "$48.18"
}

test "each kind of record is drawn in its own lane" {
  tab = open_tab("/flights/ZQ260-0106")
  tab.click("Review outage")
  tab.type("Evidence", "Purser's note")
  tab.click("Confirm outage")
  expect tab.name_of(css(".bars:not(.session) .advertised"))
    == "Advertised gap 05:00–05:50 (Amazon basin)"
  expect tab.name_of(css(".bar.logged")) == "Logged outage 03:05–03:25 (Modem reset)"
  expect tab.name_of(css(".bar.confirmed")) == "Confirmed outage 07:05–08:10 (Purser's note)"
  expect tab.count(css(".bar.reported")) == 2
}
