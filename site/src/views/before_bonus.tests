// Credits that were given before there was a bonus stay as they were.
import json
import test_tabs { BrowserTab, css, open_blank_tab }
import ../files/sample
import ../rules/desk { Desk }
import ./helpers { download, ledger_totals, open_saved }

// The sample week with ZQ 260 settled on credit, as the last version without a bonus saved it.
const saved: Str = embed "credit_before_bonus.json"

fn old_reply(passenger: Str, amount: Str) -> Text {
  "Dear {passenger},\n"
    + "You haven't asked, but we've looked into the internet on flight ZQ 260 from MIA to GRU. "
    + "We're sorry that you lost 20 minutes, and are offering you ${amount} in credit for another "
    + "flight."
}

test "that desk is written back to the byte, and the sample's decisions are as they were" {
  desk = json.decode<Desk>(saved)
  expect json.encode(desk) == saved.trim()
  expect desk.flights[..4] == sample.week().flights[..4]
}

test "its settlement keeps its total and its download" with test_tabs {
  tab = open_saved(saved, "/flights/ZQ260-0106")
  expect tab.texts(css(".settlements b")) == ["S-1, $4.67 in all"]
  expect download(tab, "Download replies of S-1")
    == "\u{feff}settlement,receipt,passenger,seat,outcome,minutes_lost,amount,reply\r\n"
      + `"S-1","R-2603","Lucia Ferreira","13C","Credited","20","2.00",`
      + "\"{old_reply("Lucia Ferreira", "2.00")}\"\r\n"
      + `"S-1","R-2604","Andre Baptiste","26D","Credited","20","2.67",`
      + "\"{old_reply("Andre Baptiste", "2.67")}\"\r\n"
  expect ledger_totals(tab) == ["6", "$8.50", "$7.67"]
}

test "nothing is due on its credits, and no reply or history names a bonus" with test_tabs {
  (receipt, passenger, amount, rest) = each(
    ("R-2603", "Lucia Ferreira", "2.00", "22.00"),
    ("R-2604", "Andre Baptiste", "2.67", "5.33"),
  )

  tab = open_saved(saved, "/claims/{receipt}")
  expect tab.texts(css(".shares li")) == ["Credited ${amount}", "Rest of the price ${rest}"]
  expect not tab.screen().contains("bonus")
  tab.click("Copy reply")
  expect tab.copied() == old_reply(passenger, amount)
}
