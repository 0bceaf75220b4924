import csv
import test_tabs { BrowserTab, css, open_tab, wait }
import ./helpers { confirm_missing_outage, download, drop }

with test_tabs

fn settle(tab: BrowserTab, button: Str) {
  tab.click("Settle this flight")
  tab.click(button)
}

// Each row of the file, but for its reply.
fn figures(file: Str) -> List<Text> { csv.rows(file, ',')[1..].map(row => row[..7].join(",")) }

test "a settlement's replies stay as they were, whatever happens later" {
  tab = open_tab("/flights/ZQ104-0104")
  settle(tab, "Settle 3 cases")
  first = download(tab, "Download replies of S-1")
  expect csv.rows(first, ',')[0].join(",")
    == "settlement,receipt,passenger,seat,outcome,minutes_lost,amount,reply"
  expect tab.downloads()[0].body.starts_with("\u{feff}")
  expect figures(first) == [
    "S-1,R-1005,Mei Tanaka,27B,Refunded,55,7.34",
    "S-1,R-1006,Gabriel Costa,18A,Refunded,85,8.50",
    "S-1,R-1007,Noor Haddad,35E,Refunded,85,1.42",
  ]
  expect csv.rows(first, ',')[2][7]
    == "Dear Gabriel Costa,\n"
      + "You haven't asked, but we've looked into the internet on flight ZQ 104 from JFK to LHR. "
      + "We're sorry that you lost 85 minutes, and have refunded $8.50 to your card."

  wait(5m)
  confirm_missing_outage(tab)
  settle(tab, "Settle 9 cases")
  second = download(tab, "Download replies of S-2")
  expect figures(second).size == 9
    and figures(second)[4..6] == [
      "S-2,R-1005,Mei Tanaka,27B,Decision kept,55,0.00",
      "S-2,R-1006,Gabriel Costa,18A,Refunded,140,5.50",
    ]

  tab.click("Withdraw 02:45–03:40")
  tab.click("Withdraw")
  tab.click("Files")
  drop(tab, "claims.csv", "claim,receipt,received,message\nC-301,R-1006,2027-01-07 10:00,Hello.")
  tab.visit("/claims/R-1006")
  tab.click("Keep the decision")
  tab.visit("/flights/ZQ104-0104")
  tab.reload()
  expect download(tab, "Download replies of S-1") == first
  expect download(tab, "Download replies of S-2") == second
  expect tab.texts(css(".settlements li > div")) == [
    "S-2, $45.69 in all Mar 1, 09:05 UTC · 8 paid, 1 closed, 0 left",
    "S-1, $17.26 in all Mar 1, 09:00 UTC · 3 paid, 0 closed, 2 left",
  ]
}

test "a flight lists only its own settlements, and Undo removes one" {
  tab = open_tab("/flights/ZQ37-0105")
  settle(tab, "Settle 2 cases")
  tab.visit("/flights/ZQ881-0103")
  expect not tab.is_visible("Settlements")
  settle(tab, "Settle 5 cases")
  expect tab.is_visible("Settlements")
    and tab.texts(css(".settlements b")) == ["S-2, $74.34 in all"]
  tab.click("Undo")
  expect tab.is_visible("Undid the settlement of ZQ881-0103.") and not tab.is_visible("Settlements")
}

test "every reply in the file ends with her note, and an unticked buyer has none" {
  tab = open_tab("/flights/ZQ881-0103/settle")
  tab.click("Credit")
  tab.click("Settle R-8803, Marcus Bell")
  tab.type("Note for all the replies", "Sorry about your flight.")
  tab.click("Settle 4 cases")
  rows = csv.rows(download(tab, "Download replies of S-1"), ',')[1..]
  expect rows.map(row => row[1]) == ["R-8801", "R-8804", "R-8805", "R-8807"]
  expect rows.all(row => row[7].ends_with(" Sorry about your flight."))
  expect tab.texts(css(".settlements small"))[0].ends_with("4 paid, 0 closed, 1 left, 1 unticked")
}
