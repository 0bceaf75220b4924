// The bonus for taking credit, by hand and in a settlement.
import csv
import test_tabs { BrowserTab, css, open_tab }
import ./helpers { case_changed, confirm_missing_outage, download, ledger_totals, overtake }

with test_tabs

const no_room = "The price leaves no room for"

fn crediting(receipt: Str) -> BrowserTab {
  tab = open_tab("/claims/{receipt}")
  tab.click("Credit")
  tab
}

// Each receipt in a settlement's download, with its amount.
fn amounts(file: Str) -> List<Text> { csv.rows(file, ',')[1..].map(row => "{row[1]} {row[6]}") }

fn fates(tab: BrowserTab) -> List<Text> { tab.texts(css(".fate:has(.success)")) }

fn total(tab: BrowserTab) -> Text { tab.texts(css(".counts b"))[0] }

test "a credit is offered with its bonus, and one Undo takes both back" {
  tab = crediting("R-1001")
  expect tab.value("Amount in dollars") == "8.50"
  expect tab.texts(css(".bonus")) == ["$10.63 in credit, which includes a $2.13 bonus."]
  tab.click("Offer $10.63 credit")
  expect tab.texts(css(".letter"))[0].ends_with(
    "We're sorry that you lost 85 minutes, and are offering you $10.63 in credit for another "
      + "flight, which includes a $2.13 bonus."
  )
  expect tab.texts(css("article header .badge")) == ["Credited $10.63"]
  expect tab.texts(css(".history b"))[0] == "Credited $10.63"
  expect tab.texts(css(".history p"))[0]
    == "85 min lost on record. The credit includes a $2.13 bonus."

  expect ledger_totals(tab) == ["5", "$8.50", "$13.63"]
  expect tab.has_text(css("tbody tr:nth-child(1)"), "$10.63")
  expect csv.rows(download(tab, "Download all as CSV"), ',')[1][3..].join("|")
    == "R-1001|ZQ104-0104|Credited|85|24.00|0.00|10.63||"
  tab.click("Undo")
  expect ledger_totals(tab) == ["4", "$8.50", "$3.00"]
}

test "more lost time is due from the amount before the bonus, and a refund earns none" {
  tab = crediting("R-1001")
  tab.click("Offer $10.63 credit")
  tab.reload()
  confirm_missing_outage(tab)
  expect tab.texts(css(".totals dd"))[2] == "$19.13"
  tab.visit("/claims/R-1001")
  expect tab.texts(css(".suggested")) == ["$14.00"] and tab.count(css(".bonus")) == 0
  tab.click("Pay $5.50")
  expect tab.texts(css(".letter"))[0].ends_with(
    "refunded $5.50 to your card. In all, you've had $16.13 back of the $24.00 that you paid."
  )
  expect tab.texts(css("article header .badge")) == ["$16.13 in all"]
}

test "a top-up earns a bonus, and the credit from before doesn't" {
  tab = crediting("R-8802")
  expect tab.texts(css(".bonus")) == ["$3.55 in credit, which includes a $0.71 bonus."]
  tab.click("Offer $3.55 credit")
  expect ledger_totals(tab) == ["5", "$8.50", "$6.55"]
  expect tab.texts(css("tbody tr:has(a[href$='R-8802']) > :nth-child(8)")) == ["$3.55", "$3.00"]
}

test "a bonus doesn't cover what's due, and a cent earns a cent" {
  tab = crediting("R-1001")
  tab.type("Amount in dollars", "8.00")
  tab.click("Offer $10.00 credit")
  tab.click("Reopen")
  tab.click("No change")
  expect tab.is_visible("$0.50 is still due, so say in the note why it isn't given.")
  expect tab.is_disabled("Keep the decision")
  tab.click("Decline")
  expect tab.texts(css("option")) == ["Choose…", "Already charged back", "Another reason"]

  tab.click("Credit")
  tab.type("Amount in dollars", "0.01")
  tab.click("Offer $0.02 credit")
  expect tab.texts(css(".shares li"))
    == ["Credited $10.02", "Suggested, not given $0.49", "Rest of the price $13.49"]
}

test "a preview has the bonuses for as long as credit is chosen" {
  tab = open_tab("/flights/ZQ260-0106/settle")
  expect total(tab) == "$4.67 in all"
  tab.click("Credit")
  expect total(tab) == "$5.84 in all"
  expect fates(tab) == [
    "To pay $2.50 in credit, which includes a $0.50 bonus.",
    "To pay $3.34 in credit, which includes a $0.67 bonus.",
  ]
  tab.click("Refund")
  expect total(tab) == "$4.67 in all" and fates(tab) == ["To pay", "To pay"]

  tab.click("Credit")
  tab.click("Settle 2 cases")
  file = download(tab, "Download replies of S-1")
  expect amounts(file) == ["R-2603 2.50", "R-2604 3.34"]
  expect csv.rows(file, ',')[1][7].ends_with("which includes a $0.50 bonus.")
  expect csv.rows(file, ',')[2][7].ends_with("which includes a $0.67 bonus.")
  expect ledger_totals(tab) == ["6", "$8.50", "$8.84"]
}

test "a second settlement pays what's due before the first one's bonuses" {
  tab = open_tab("/claims/R-1005")
  tab.click("Pay $7.34")
  tab.visit("/flights/ZQ104-0104/settle")
  tab.click("Credit")
  tab.click("Settle 2 cases")
  first = download(tab, "Download replies of S-1")
  expect amounts(first) == ["R-1006 10.63", "R-1007 1.78"]

  confirm_missing_outage(tab)
  tab.click("Settle this flight")
  expect tab.texts(css(".counts")) == ["$45.69 in all 8 paid, 1 closed, 0 left"]
  tab.click("Settle 9 cases")
  expect amounts(download(tab, "Download replies of S-2"))[4..7]
    == ["R-1005 0.00", "R-1006 5.50", "R-1007 0.92"]
  expect tab.texts(css(".settlements b")) == ["S-2, $45.69 in all", "S-1, $12.41 in all"]
  expect download(tab, "Download replies of S-1") == first
}

test "a bonus is cut to fit the price, and the form says so" {
  (typed, whole, shown, reply_ends) = each(
    ("19.19", "23.99", ", which includes a $4.80 bonus.", "a $4.80 bonus."),
    ("19.20", "24.00", ", which includes a $4.80 bonus.", "a $4.80 bonus."),
    ("19.21", "24.00", ", which includes a $4.79 bonus. {no_room} more.", "a $4.79 bonus."),
    ("24.00", "24.00", ". {no_room} a bonus.", "$24.00 in credit for another flight."),
  )

  tab = crediting("R-1001")
  tab.type("Amount in dollars", typed)
  expect tab.texts(css(".bonus")) == ["${whole} in credit{shown}"]
  tab.click("Offer ${whole} credit")
  expect tab.texts(css(".shares li"))[0] == "Credited ${whole}"
  expect tab.texts(css(".letter"))[0].ends_with(reply_ends)
}

test "an earlier credit leaves less room for a bonus, and an amount that's refused shows none" {
  tab = crediting("R-8802")
  tab.type("Amount in dollars", "12.01")
  expect tab.is_disabled("Offer $12.01 credit") and tab.count(css(".bonus")) == 0
  tab.type("Amount in dollars", "10.00")
  tab.click("Offer $12.00 credit")
  expect tab.texts(css(".letter"))[0]
    .ends_with("a $2.00 bonus. In all, you've had $15.00 back of the $15.00 that you paid.")
}

test "a preview shows which bonuses don't fit, and gives just what it showed" {
  tab = open_tab("/flights/ZQ881-0103/settle")
  tab.click("Credit")
  expect total(tab) == "$77.43 in all"
  expect fates(tab) == [
    "To pay $29.00 in credit. {no_room} a bonus.",
    "To pay $29.00 in credit. {no_room} a bonus.",
    "To pay $5.00 in credit, which includes a $1.00 bonus.",
    "To pay $4.00 in credit. {no_room} a bonus.",
    "To pay $10.43 in credit, which includes a $2.09 bonus.",
  ]
  tab.click("Settle 5 cases")
  expect amounts(download(tab, "Download replies of S-1"))
    == ["R-8801 29.00", "R-8803 29.00", "R-8804 5.00", "R-8805 4.00", "R-8807 10.43"]
}

test "after a bonus, a later settlement tops up only as far as the price" {
  tab = crediting("R-1001")
  tab.click("Offer $10.63 credit")
  tab.visit("/flights/ZQ104-0104?from=02:20&to=05:20")
  tab.click("Confirm outage")
  tab.click("Settle this flight")
  expect tab.texts(css("tbody tr"))[0] == "Amara Okafor R-1001 265 $13.37 To pay"
  tab.press_in("Note for all the replies", "enter")
  tab.visit("/claims/R-1001")
  expect tab.texts(css(".suggested")) == ["$24.00"]
  expect tab.texts(css(".shares li")) == ["Refunded $13.37", "Credited $10.63"]
}

test "a credit isn't offered once another tab has changed the room for its bonus" {
  (tab, other) = (crediting("R-1001"), open_tab("/claims/R-1001", browser: "other"))
  other.type("Amount in dollars", "15.00")
  other.click("Pay $15.00")
  other.click("Reopen")
  overtake(tab, other)
  tab.click("Offer $10.63 credit")
  expect tab.is_visible(case_changed)
  expect tab.stored(:local, "desk") == other.stored(:local, "desk")
}
