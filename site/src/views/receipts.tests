// A receipt in other capitals is the same purchase.
import json
import test_tabs { css, open_blank_tab, open_tab }
import ../files/loading { Sheet }
import ../files/sample
import ./helpers { drop, open_saved }

with test_tabs

const header = "receipt,flight,passenger,seat,plan,price,bought"
const tomas_again = "{header}\nr-1002,ZQ104-0104,Tomas Lindqvist,31A,flight,24.00,2027-01-04 22:12"

test "a receipt that differs only in capitals is refused, even from the same file" {
  tab = open_tab("/files")
  purchases = """
    {tomas_again}
    R-1020,ZQ104-0104,Ann Lee,2A,hour,8.00,2027-01-04 23:10
    r-1020,ZQ260-0106,Ann Lee,2A,hour,8.00,2027-01-06 02:50
    """

  drop(tab, "again.csv", purchases)
  expect tab.texts(css(".reports b")) == ["again.csv: 1 added, 0 already loaded"]
  expect tab.texts(css(".reports p")) == [
    "Line 2: r-1002 differs only in capitals from R-1002, which is already loaded.",
    "Line 4: r-1020 differs only in capitals from R-1020, which is already loaded.",
  ]

  tab.visit("/flights/ZQ104-0104/settle")
  expect tab.texts(css(".counts")) == ["$21.26 in all 4 paid, 0 closed, 2 left"]
}

test "a claim has to give its receipt exactly" {
  tab = open_tab("/files")
  drop(tab, "claims.csv", "claim,receipt,received,message\nC-301,r-5103,2027-01-07 10:00,Down")
  expect tab.texts(css(".reports p")) == ["Line 2: there's no purchase r-5103."]
}

// The sample as an earlier version saved it, once that had loaded r-1002.
fn saved_with_both() -> Text {
  var desk = sample.week()
  _ = loading.load(edit desk, [Sheet { name: "", text: tomas_again.replace("r-1002", "X-0") }], 0)
  json.encode(desk).replace("X-0", "r-1002")
}

test "a saved desk that has both keeps both, and each is already loaded" {
  tab = open_saved(saved_with_both(), "/files")
  expect tab.texts(css(".loaded"))[3] == "33 loaded"
  drop(tab, "again.csv", tomas_again.replace("r-1002", each("r-1002", "R-1002")))
  expect tab.texts(css(".reports b")) == ["again.csv: 0 added, 1 already loaded"]
  expect tab.texts(css(".reports p")) == []
}
