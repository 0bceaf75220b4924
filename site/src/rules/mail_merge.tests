import ./case { Purchase }
import ./desk { Desk }
import ./fixtures { empty_flight, purchase, span }
import ./settlement { Terms }

// Settles a flight on which each of these buyers lost 30 minutes, and reads the file back.
fn merged(buyers: [Purchase], terms: Terms = Terms {}) -> List<List<Text>> {
  var desk = Desk()
  _ = desk.add_flight(empty_flight())
  _ = desk.add_outage("F-1", span(100, 130), "Modem reset", 0)
  for buyer in buyers { _ = desk.add_purchase("F-1", buyer, 0) }

  number = desk.settle(copy desk.flights[0], terms, 3000)
  csv.rows(to_csv(number, desk.settlements[0]), ',')
}

test "the rows are sorted by receipt, whatever order the purchases were loaded in" {
  rows = merged(["R-3", "R-1", "R-2"].map(it => purchase(it, span(0, 600))), terms: Terms {
    method: :credit,
  })

  expect rows.map(row => row[..7].join(",")) == [
    "settlement,receipt,passenger,seat,outcome,minutes_lost,amount",
    "S-1,R-1,R-1,1A,Credited,30,3.75",
    "S-1,R-2,R-2,1A,Credited,30,3.75",
    "S-1,R-3,R-3,1A,Credited,30,3.75",
  ]
}

test "no name, seat, receipt or note is run as a formula or read as a number" {
  buyer = Purchase { ..purchase("007", span(0, 600)), passenger: "=SUM(A1)", seat: "@1A" }
  row = merged([buyer], terms: Terms { note: "Say \"hi\",=1+1" })[1]
  expect row[1..4] == ["'007", "'=SUM(A1)", "'@1A"]
  expect row[7].starts_with("Dear =SUM(A1),\n") and row[7].ends_with("Say \"hi\",'=1+1")
}
