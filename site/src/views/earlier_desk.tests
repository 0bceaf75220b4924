// A desk that an earlier version saved still opens, though it has what would now be refused.
import json
import test_tabs { css, open_blank_tab }
import ../files/loading { Sheet }
import ../rules/desk { Desk }
import ./helpers { open_saved }

// The sample week, with R-1002 closed by "No change" with $5.50 due and no note, and with R-1101,
// which was dated 22 and a half hours before takeoff.
const saved: Str = embed "early_pass_and_no_note.json"

test "a desk with an early purchase and an unexplained \"No change\" is read whole" {
  expect json.encode(json.decode<Desk>(saved)) == saved.trim()
}

test "that desk opens with the purchase, and with the case still decided" with test_tabs {
  tab = open_saved(saved, "/claims/R-1101")
  expect tab.texts(css("h1")) == ["Ada Boyle"] and tab.texts(css(".suggested")) == ["$0.00"]
  tab.visit("/claims/R-1002")
  expect tab.texts(css(".history b"))[0] == "Decision kept" and tab.is_visible("Reopen")
  expect tab.texts(css(".shares li"))[..2] == ["Refunded $8.50", "Suggested, not given $5.50"]
}

test "the early row is refused if it's loaded again, and its purchase stays" {
  var desk = json.decode<Desk>(saved)
  text = """
    receipt,flight,passenger,seat,plan,price,bought
    R-1101,ZQ104-0104,Ada Boyle,20C,hour,8.00,2027-01-04 00:00
    """

  report = loading.load(edit desk, [Sheet { name: "again.csv", text }], 0)[0]
  expect report.problems.size == 1 and report.problems[0].contains("6 hours before takeoff")
  expect desk == json.decode<Desk>(saved)
}

test "none of that desk's decisions is in a settlement, and its first is S-1" with test_tabs {
  tab = open_saved(saved, "/ledger")
  expect tab.texts(css("tbody tr > :last-child")) == List<Text>.filled(5, "–")
  tab.visit("/flights/ZQ37-0105/settle")
  tab.click("Settle 2 cases")
  tab.visit("/ledger")
  expect tab.texts(css("tbody tr > :last-child")).sorted()
    == List<Text>.filled(2, "S-1") + List<Text>.filled(5, "–")
}
