// The examples in README.md, step by step.
import test_tabs { css, open_tab }
import ./views/helpers { drop, ledger_totals }

with test_tabs

test "the tour goes from a claim to a settled flight" {
  tab = open_tab("/")
  expect tab.texts(css("h1")) == ["Amara Okafor"]
  expect tab.texts(css(".minutes dd")) == ["395 min", "280 min", "30 min", "85 min"]
  tab.click("Pay $8.50")
  expect tab.is_visible("Copy reply")

  tab.click("Review outage")
  expect tab.texts(css(".impact")) == [
    "This reopens 3 claims, queues 4 buyers who never complained, and adds $35.94 to the suggested refunds.",
  ]
  tab.click("Confirm outage")

  tab.click("Settle this flight")
  expect tab.texts(css(".counts b")) == ["$54.45 in all"]
  expect tab.texts(css("tbody tr"))[0] == "Amara Okafor R-1001 140 $5.50 To pay"
  tab.click("Settle 9 cases")
  expect tab.is_visible("Download replies of S-1")
  expect ledger_totals(tab) == ["14", "$71.45", "$3.00"]
}

test "the small file loads" {
  tab = open_tab("/files")
  claims = """
    claim,receipt,received,down_from,down_to,message
    C-301,R-5103,2027-01-07 10:00,2027-01-02 18:15,2027-01-02 19:00,"It was down, so I slept."
    """

  drop(tab, "claims.csv", claims)
  expect tab.texts(css(".reports .success b")) == ["claims.csv: 1 added, 0 already loaded"]
  tab.click("Queue")
  expect tab.texts(css(".entry strong")).has("Owen Pritchard")
}
