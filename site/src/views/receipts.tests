// A receipt in other capitals is the same purchase.
import test_tabs { css, open_tab }
import ./helpers { drop }

with test_tabs

test "a receipt that differs only in capitals is refused, even from the same file" {
  tab = open_tab("/files")
  purchases = """
    receipt,flight,passenger,seat,plan,price,bought
    r-1002,ZQ104-0104,Tomas Lindqvist,31A,flight,24.00,2027-01-04 22:12
    R-1020,ZQ104-0104,Ann Lee,2A,hour,8.00,2027-01-04 23:10
    r-1020,ZQ260-0106,Ann Lee,2A,hour,8.00,2027-01-06 02:50
    """

  drop(tab, "again.csv", purchases)
  expect tab.texts(css(".reports b")) == ["again.csv: 1 added, 0 already loaded"]
  expect tab.texts(css(".reports p")) == [
    "Line 2: r-1002 differs only in capitals from R-1002, which is already loaded.",
    "Line 4: r-1020 differs only in capitals from R-1020, which is already loaded.",
  ]

  tab.visit("/flights/ZQ104-0104/settle")
  expect tab.texts(css(".counts")) == ["$21.26 in all 4 paid, 0 closed, 2 left"]
}

test "a claim has to give its receipt exactly" {
  tab = open_tab("/files")
  drop(tab, "claims.csv", "claim,receipt,received,message\nC-301,r-5103,2027-01-07 10:00,Down")
  expect tab.texts(css(".reports p")) == ["Line 2: there's no purchase r-5103."]
}
