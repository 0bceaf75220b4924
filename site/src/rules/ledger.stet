// Every decision on the desk, as rows for a table or a spreadsheet.
import csv
import fields
import ./case { Purchase }
import ./decision { Decision }
import ./desk { Desk }
import ./policy { Usd }
import ./times { Stamp }

pub data Line {
  id: Text,
  decided: Stamp,
  passenger: Text,
  receipt: Text,
  flight: Text,
  outcome: Text,
  minutes_lost: Int,
  price: Usd,
  refunded: Usd,
  credited: Usd,
  reason: Text,
}

pub Line is fields.Fields
Line is csv.Csv

// The latest comes first.
pub fn lines(desk: Desk) -> List<Line> {
  var found = List<Line>()
  for flight in desk.flights {
    for case in flight.cases {
      for i, decision in case.decisions() {
        found.push(line_for(flight.id, case.purchase, i + 1, decision))
      }
    }
  }

  found.sorted_by(line => line.decided.minute).reversed()
}

fn line_for(flight: Str, purchase: Purchase, number: Int, decision: Decision) -> Line {
  Line {
    id: "{purchase.receipt}/{number}",
    decided: Stamp { minute: decision.at },
    passenger: purchase.passenger,
    receipt: purchase.receipt,
    flight,
    outcome: decision.outcome.title(),
    minutes_lost: decision.lost,
    price: purchase.price,
    refunded: decision.outcome.refunded(),
    credited: decision.outcome.credited(),
    reason: decision.grounds(),
  }
}

pub fn to_csv(rows: [Line]) -> Text {
  // The second column is left unmarked, so that a spreadsheet reads it as a time.
  var writer = csv.Writer.for_people(',', [:words, :general])
  writer.write_header<Line>()
  for row in rows {
    writer.write_record(row) catch _ { panic("a line fits its own header") }
  }

  // Excel needs this mark to read the names as UTF-8.
  "\u{feff}{writer.take_text()}"
}
