import test_tabs { css, open_tab }
import ./helpers { load_report }

with test_tabs

test "a time that only one passenger reports is pointed out on his case alone" {
  tab = open_tab("/")
  load_report(tab, "C-301", "R-5103", "2027-01-02 18:15", "2027-01-02 19:00")
  tab.visit("/claims/R-5103")
  expect tab.texts(css(".lead p"))
    == ["The log has nothing for 18:15–19:00. Only Owen Pritchard says that it was down."]

  tab.visit("/flights/ZQ512-0102")
  expect tab.texts(css("h1")) == ["ZQ 512"] and tab.texts(css(".lead p")) == []
  tab.click("Flights")
  expect tab.texts(css(".flight:has(.warning) h2")) == ["ZQ 104", "ZQ 260"]
}

test "four passengers who agree are named, and five are counted" {
  tab = open_tab("/")
  for (id, receipt, who) in [
    ("C-301", "R-1006", "Amara Okafor, Priya Raman, Daniel Whitfield, and Gabriel Costa"),
    ("C-302", "R-1007", "5 passengers"),
  ] {
    load_report(tab, id, receipt, "2027-01-05 02:45", "2027-01-05 03:40")
    tab.visit("/flights/ZQ104-0104")
    expect tab.texts(css(".lead p"))
      == ["The log has nothing for 02:45–03:40. {who} say that it was down."]
  }
}
