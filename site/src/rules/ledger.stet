// Every decision on the desk, as rows for a table or a spreadsheet.
import csv
import fields
import ./case { Case, Purchase, credit_in, refund_in }
import ./decision { Decision }
import ./desk { Desk }
import ./policy { Usd }
import ./settlement
import ./spreadsheet
import ./times { Stamp }

pub data Line {
  id: Text,
  decided: Stamp,
  passenger: Text,
  receipt: Text,
  flight: Text,
  outcome: Text,
  minutes_lost: Int,
  price: Usd,
  refunded: Usd,
  credited: Usd,
  reason: Text,
  settlement: Text,
}

pub Line is fields.Fields
Line is csv.Csv

// The latest comes first.
pub fn lines(desk: Desk) -> List<Line> {
  // There are as many lines as decisions, and they add up to all that was refunded and credited.
  claim result.size == desk.flights.sum(
    flight => flight.cases.sum(case => case.history.count(it => it is :decided(_)))
  )
  claim result.sum(line => line.refunded) == desk.flights.sum(it => refunds(it.cases))
  claim result.sum(line => line.credited) == desk.flights.sum(it => credits(it.cases))

  var found = List<Line>()
  for flight in desk.flights {
    for case in flight.cases { found.append(lines_for(flight.id, case)) }
  }

  found.sorted_by(line => line.decided.minute).reversed()
}

fn lines_for(flight: Str, case: Case) -> List<Line> {
  claim result.size == case.history.count(it => it is :decided(_))
  claim result.sum(line => line.refunded) == case.history.sum(refund_in)
  claim result.sum(line => line.credited) == case.history.sum(credit_in)

  var found = List<Line>()
  for event in case.history {
    if event is :decided(decision) {
      found.push(line_for(flight, case.purchase, found.size + 1, decision))
    }
  }

  found
}

fn line_for(flight: Str, purchase: Purchase, number: Int, decision: Decision) -> Line {
  Line {
    id: "{purchase.receipt}/{number}",
    decided: Stamp { minute: decision.at },
    passenger: purchase.passenger,
    receipt: purchase.receipt,
    flight,
    outcome: decision.outcome.title(),
    minutes_lost: decision.lost,
    price: purchase.price,
    refunded: decision.outcome.refunded(),
    credited: decision.outcome.credited(),
    reason: decision.grounds(),
    settlement: decision.settlement.map(settlement.name) else "",
  }
}

pub fn to_csv(rows: [Line]) -> Text {
  // The second column is left unmarked, so that a spreadsheet reads it as a time.
  spreadsheet.write(rows, [:words, :general])
}

// The rest are the terms that the claims use.

spec fn refunds(cases: [Case]) -> Usd { cases.sum(case => case.history.sum(refund_in)) }

spec fn credits(cases: [Case]) -> Usd { cases.sum(case => case.history.sum(credit_in)) }
