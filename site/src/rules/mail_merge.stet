// A settlement's replies, as a file. It's made from the record alone, so nothing later can change
// it.
import csv
import ./policy { Usd }
import ./settlement { Settlement }
import ./spreadsheet

data Line {
  settlement: Text,
  receipt: Text,
  passenger: Text,
  seat: Text,
  outcome: Text,
  minutes_lost: Int,
  amount: Usd,
  reply: Text,
}

Line is csv.Csv

pub fn to_csv(number: Int, record: Settlement) -> Text {
  lines = record.letters.map(letter => Line {
    settlement: settlement.name(number),
    receipt: letter.receipt,
    passenger: letter.passenger,
    seat: letter.seat,
    outcome: letter.outcome.title(),
    minutes_lost: letter.lost,
    amount: letter.outcome.given(),
    reply: letter.reply,
  })

  // A seat is marked only if it's a formula, or a mail merge would give 35E as '35E.
  spreadsheet.write(lines.sorted_by(line => line.receipt[..]), [:words, :words, :words, :general])
}
