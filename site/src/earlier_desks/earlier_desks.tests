// A desk that an earlier version saved still opens as it was, even if it has what would now be
// refused. The JSON files here are what those versions wrote, so they're never brought up to date.
import json
import test_tabs { css }
import ../files/loading { Sheet }
import ../files/sample
import ../rules/desk { Desk }
import ../views/helpers { download, drop, expect_no_payment, ledger_totals, open_saved }

// The sample week as an earlier version saved it, with $14.00 refunded after R-1001's chargeback.
const paid_after_chargeback: Str = embed "paid_after_chargeback.json"

test "a desk with a refund after a chargeback is read, and written back to the byte" {
  expect json.encode(json.decode<Desk>(paid_after_chargeback)) == paid_after_chargeback.trim()
}

test "that desk opens whole, and takes nothing more" with test_tabs {
  tab = open_saved(paid_after_chargeback, "/ledger")
  expect ledger_totals(tab) == ["6", "$22.50", "$3.00"]
  expect tab.count(css("tbody a", text: "Amara Okafor")) == 2
  expect tab.has_text(css("tbody"), "Already charged back.")
  tab.visit("/claims/R-1001")
  tab.click("Reopen")
  expect_no_payment(tab)
  expect tab.texts(css(".shares li")) == ["Refunded $14.00", "Charged back $24.00"]
}

// The sample week, with R-1002 closed by "No change" with $5.50 due and no note, and with R-1101,
// which was dated 22 and a half hours before takeoff.
const early_pass: Str = embed "early_pass_and_no_note.json"

test "a desk with an early purchase and an unexplained \"No change\" is read whole" {
  expect json.encode(json.decode<Desk>(early_pass)) == early_pass.trim()
}

test "that desk opens with the purchase, and with the case still decided" with test_tabs {
  tab = open_saved(early_pass, "/claims/R-1101")
  expect tab.texts(css("h1")) == ["Ada Boyle"] and tab.texts(css(".suggested")) == ["$0.00"]
  tab.visit("/claims/R-1002")
  expect tab.texts(css(".history b"))[0] == "Decision kept" and tab.is_visible("Reopen")
  expect tab.texts(css(".shares li"))[..2] == ["Refunded $8.50", "Suggested, not given $5.50"]
}

test "the early row is refused if it's loaded again, and its purchase stays" {
  var desk = json.decode<Desk>(early_pass)
  text = """
    receipt,flight,passenger,seat,plan,price,bought
    R-1101,ZQ104-0104,Ada Boyle,20C,hour,8.00,2027-01-04 00:00
    """

  report = loading.load(edit desk, [Sheet { name: "again.csv", text }], 0)[0]
  expect report.problems.size == 1 and report.problems[0].contains("6 hours before takeoff")
  expect desk == json.decode<Desk>(early_pass)
}

test "none of that desk's decisions is in a settlement, and its first is S-1" with test_tabs {
  tab = open_saved(early_pass, "/ledger")
  expect tab.texts(css("tbody tr > :last-child")) == List<Text>.filled(5, "–")
  tab.visit("/flights/ZQ37-0105/settle")
  tab.click("Settle 2 cases")
  tab.visit("/ledger")
  expect tab.texts(css("tbody tr > :last-child")).sorted()
    == List<Text>.filled(2, "S-1") + List<Text>.filled(5, "–")
}

// The sample week with ZQ 260 settled on credit, as the last version without a bonus saved it.
const before_bonus: Str = embed "credit_before_bonus.json"

fn old_reply(passenger: Str, amount: Str) -> Text {
  "Dear {passenger},\n"
    + "You haven't asked, but we've looked into the internet on flight ZQ 260 from MIA to GRU. "
    + "We're sorry that you lost 20 minutes, and are offering you ${amount} in credit for another "
    + "flight."
}

test "a desk from before the bonus is written back to the byte, and matches the sample" {
  desk = json.decode<Desk>(before_bonus)
  expect json.encode(desk) == before_bonus.trim()
  expect desk.flights[..4] == sample.week().flights[..4]
}

test "its settlement keeps its total and its download" with test_tabs {
  tab = open_saved(before_bonus, "/flights/ZQ260-0106")
  expect tab.texts(css(".settlements b")) == ["S-1, $4.67 in all"]
  expect download(tab, "Download replies of S-1")
    == "\u{feff}settlement,receipt,passenger,seat,outcome,minutes_lost,amount,reply\r\n"
      + `"S-1","R-2603","Lucia Ferreira","13C","Credited","20","2.00",`
      + "\"{old_reply("Lucia Ferreira", "2.00")}\"\r\n"
      + `"S-1","R-2604","Andre Baptiste","26D","Credited","20","2.67",`
      + "\"{old_reply("Andre Baptiste", "2.67")}\"\r\n"
  expect ledger_totals(tab) == ["6", "$8.50", "$7.67"]
}

test "nothing is due on its credits, and no reply or history names a bonus" with test_tabs {
  (receipt, passenger, amount, rest) = each(
    ("R-2603", "Lucia Ferreira", "2.00", "22.00"),
    ("R-2604", "Andre Baptiste", "2.67", "5.33"),
  )

  tab = open_saved(before_bonus, "/claims/{receipt}")
  expect tab.texts(css(".shares li")) == ["Credited ${amount}", "Rest of the price ${rest}"]
  expect not tab.screen().contains("bonus")
  tab.click("Copy reply")
  expect tab.copied() == old_reply(passenger, amount)
}

const tomas_again = """
  receipt,flight,passenger,seat,plan,price,bought
  r-1002,ZQ104-0104,Tomas Lindqvist,31A,flight,24.00,2027-01-04 22:12
  """

// The sample as an earlier version saved it, once that had loaded r-1002.
fn saved_with_both() -> Text {
  var desk = sample.week()
  _ = loading.load(edit desk, [Sheet { name: "", text: tomas_again.replace("r-1002", "X-0") }], 0)
  json.encode(desk).replace("X-0", "r-1002")
}

test "a desk with r-1002 and R-1002 keeps both, and each is already loaded" with test_tabs {
  tab = open_saved(saved_with_both(), "/files")
  expect tab.texts(css(".loaded"))[3] == "33 loaded"
  drop(tab, "again.csv", tomas_again.replace("r-1002", each("r-1002", "R-1002")))
  expect tab.texts(css(".reports b")) == ["again.csv: 0 added, 1 already loaded"]
  expect tab.texts(css(".reports p")) == []
}

test "on that desk, a refused row names its very receipt, or else the first that's like it" {
  (receipt, why) = each(
    ("rx-1", "rx-1 is already loaded, with different details"),
    ("RX-1", "RX-1 is already loaded, with different details"),
    ("Rx-1", "Rx-1 differs only in capitals from RX-1, which is already loaded"),
  )

  var desk =
    json.decode<Desk>(saved_with_both().replace("R-1002", "RX-1").replace("r-1002", "rx-1"))
  text = tomas_again.replace("r-1002", receipt).replace("31A", "31B")
  expect loading.load(edit desk, [Sheet { name: "", text }], 0)[0].problems == ["Line 2: {why}."]
}
