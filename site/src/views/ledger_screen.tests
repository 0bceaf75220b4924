import csv
import test_tabs { css, open_tab }
import ./helpers { confirm_missing_outage, download }

with test_tabs

test "the ledger lists each decision" {
  tab = open_tab("/ledger")
  expect tab.texts(css("tbody a"))
    == ["Priya Raman", "Tomas Lindqvist", "Claire Dubois", "Leilani Kealoha"]
  expect tab.texts(css("tbody tr:nth-child(2) > *")) == [
    "Tomas Lindqvist R-1002",
    "2027-01-05 09:10",
    "ZQ104-0104",
    "Refunded",
    "85",
    "$24.00",
    "$8.50",
    "–",
    "–",
  ]
  expect tab.has_text(css("tbody tr:nth-child(1)"), "No outage during the session.")
}

test "the totals follow a payment" {
  tab = open_tab("/claims/R-8802")
  tab.click("Pay $2.84")
  tab.click("Ledger")
  expect tab.texts(css(".stats dd")) == ["5", "$11.34", "$3.00", "$54.59"]
}

test "the download has a row for each decision" {
  tab = open_tab("/ledger")
  rows = csv.rows(download(tab, "Download all as CSV"), ',')
  expect rows.size == 5
  expect tab.downloads()[0].body.starts_with("\u{feff}")
  expect rows[3].join("|")
    == "R-8802/1|2027-01-04 14:20|Claire Dubois|R-8802|ZQ881-0103|Credited|70|15.00|0.00|3.00||"
}

test "a receipt's decisions are numbered in order, whatever else is in its history" {
  tab = open_tab("/claims/R-8802")
  tab.click("Pay $2.84")
  tab.click("Ledger")
  expect csv.rows(download(tab, "Download all as CSV"), ',')[1..].map(row => row[0])
    == ["R-8802/2", "R-1003/1", "R-1002/1", "R-8802/1", "R-5102/1"]
}

test "a settlement's decisions have its number in the ledger, its download and their histories" {
  tab = open_tab("/files")
  confirm_missing_outage(tab)
  tab.click("Settle this flight")
  tab.click("Settle 9 cases")
  tab.click("Ledger")
  expect tab.texts(css("tbody tr > :last-child"))
    == List<Text>.filled(9, "S-1") + List<Text>.filled(4, "–")

  rows = csv.rows(download(tab, "Download all as CSV"), ',')
  expect rows.map(row => row[row.size - 1])
    == ["settlement"] + List<Text>.filled(9, "S-1") + List<Text>.filled(4, "")
  expect rows[8][2..].join("|")
    == "Tomas Lindqvist|R-1002|ZQ104-0104|Refunded|140|24.00|5.50|0.00||S-1"

  tab.visit("/claims/R-1002")
  expect tab.texts(css(".history b"))[..3]
    == ["Refunded $5.50 in settlement S-1", "Outage confirmed for 02:45–03:40", "Refunded $8.50"]
}
