// A made-up week at a made-up airline. It's loaded just as an agent's own files are.
import ../rules/decision { Decision, Outcome }
import ../rules/desk { Desk }
import ../rules/times { Stamp }
import ./loading { Sheet }
import ./rows { Kind }

const flights: Str = embed "sample/flights.csv"
const gaps: Str = embed "sample/gaps.csv"
const outages: Str = embed "sample/outages.csv"
const purchases: Str = embed "sample/purchases.csv"
const claims: Str = embed "sample/claims.csv"

table text_of(kind: Kind) -> Str {
  :flights   => flights
  :gaps      => gaps
  :outages   => outages
  :purchases => purchases
  :claims    => claims
}

pub fn sheet(kind: Kind) -> Sheet { Sheet { name: "{kind.name}.csv", text: text_of(kind) } }

// These claims have been decided, so that confirming an outage has something to reopen.
const early_decisions: List<(Text, Text, Outcome, Text)> = [
  ("C-201", "R-5102", :decline(:slow), "2027-01-04 09:05"),
  ("C-202", "R-8802", :credit(3.00), "2027-01-04 14:20"),
  ("C-203", "R-1002", :refund(8.50), "2027-01-05 09:10"),
  ("C-204", "R-1003", :decline(:no_outage), "2027-01-05 09:25"),
]

// The claims file with just the rows that those decisions answer, wherever in it they are.
fn early_claims() -> Sheet {
  lines = claims.lines()
  answered = lines.filter(line => early_decisions.any(((id, _, _, _)) => line.starts_with("{id},")))
  Sheet { ..sheet(:claims), text: "{lines[0]}\n{answered.join("\n")}" }
}

pub fn week() -> Desk {
  var desk = Desk()
  sheets = Kind.all.map(kind => if kind == :claims { early_claims() } else { sheet(kind) })
  _ = loading.load(edit desk, sheets, 0)

  // These were made before a credit earned a bonus, so they come in as a saved desk's would.
  var saved = desk.stand_in()
  for (_, receipt, outcome, when) in early_decisions {
    stamp = Stamp.read(when) else panic("the sample's times are valid")
    (i, j) = desk.locate(receipt) else panic("the early claims have purchases")
    edit flight = saved.flights[i]
    lost = flight.assess(flight.cases[j]).minutes.lost
    flight.cases[j].decide(Decision { at: stamp.minute, outcome, lost }) catch _ {
      panic("the early claims are open")
    }
  }

  desk = Desk.from_stand_in(saved) else panic("no receipt or flight was added")

  // The other claims come after those decisions, so a second one reopens its case.
  _ = loading.load(edit desk, [sheet(:claims)], 0)
  desk
}
