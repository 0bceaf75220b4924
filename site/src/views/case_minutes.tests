import test_tabs { css, open_tab, role }
import ./helpers { session_bars }

with test_tabs

test "a session is cut by two overlapping outages, a gap, and an outage that outlasts the gap" {
  tab = open_tab("/claims/R-1001")
  expect session_bars(tab) == [
    "Usable 22:45–23:40 (55 min)",
    "Lost 23:40–00:50 (70 min)",
    "Usable 00:50–01:10 (20 min)",
    "Advertised gap 01:10–01:40 (30 min)",
    "Lost 01:40–01:55 (15 min)",
    "Usable 01:55–05:20 (205 min)",
  ]
  expect tab.texts(css(".minutes dt"))
    == ["Bought, 22:45–05:20", "Usable", "Advertised gap", "Lost"]
  expect tab.texts(css(".minutes dd")) == ["395 min", "280 min", "30 min", "85 min"]
}

test "an hour's pass loses only the part of an outage that it covers" {
  tab = open_tab("/claims/R-1005")
  expect session_bars(tab) == ["Lost 23:55–00:50 (55 min)", "Usable 00:50–00:55 (5 min)"]
}

test "a bar is drawn where its times are" {
  tab = open_tab("/claims/R-1005")
  track = tab.bounding_box(css(".one-session .session"))
  bar = tab.bounding_box(css(each(".one-session .session .lost", ".bar.reported")))

  // The flight lasts 410 minutes, and these 55 begin 85 minutes in.
  expect ((bar.x - track.x) / track.width * 410.0).round() == 85.0
  expect (bar.width / track.width * 410.0).round() == 55.0
}

test "an outage that began on the ground is cut off at takeoff and landing" {
  tab = open_tab("/claims/R-3701")
  expect tab.bounding_box(css(".bar.logged")).width
    == tab.bounding_box(css(".one-session .session")).width
}

test "the keyboard can find out when a logged outage was" {
  tab = open_tab("/claims/R-3701")
  tab.focus(css("hgroup a"))
  tab.press("tab")
  expect tab.texts(role(:tooltip)) == ["Logged outage 14:00–16:35 (Cabin router never started)"]
}
