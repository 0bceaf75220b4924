// The five kinds of CSV file, and how a row of each goes onto the desk.
import csv
import ../rules/case { Complaint, Purchase }
import ../rules/desk { Desk, Mismatch, has_receipt_in_any_capitals }
import ../rules/flight { Flight }
import ../rules/policy { Plan, Price }
import ../rules/service { Gap }
import ../rules/span { Minute, Span }
import ../rules/times { Stamp }

// A kind comes after those that its rows refer to.
pub table Kind | title: Str {
  flights      | "Flights"
  gaps         | "Coverage gaps"
  outages      | "Outage log"
  purchases    | "Purchases"
  claims       | "Claims"
}

// A file's kind is told from these.
pub table Kind.needed_columns(self) -> [Str] {
  :flights   => ["flight", "number", "origin", "destination", "takeoff", "landing"]
  :gaps      => ["flight", "from", "to", "area"]
  :outages   => ["flight", "from", "to", "cause"]
  :purchases => ["receipt", "flight", "passenger", "seat", "plan", "price", "bought"]
  :claims    => ["claim", "receipt", "received", "message"]
}

table Kind.optional_columns(self) -> [Str] {
  :claims => ["down_from", "down_to"]
  else    => []
}

pub fn Kind.used_columns(self) -> List<Str> { @needed_columns() + @optional_columns() }

// A pass with the wrong date would start at takeoff, and be judged on the wrong minutes.
const max_hours_before_takeoff = 6

pub type RowProblem = backwards | too_long | half_a_time | too_early

pub RowProblem is Shown {
  fn text(self) -> Text {
    match self {
      :backwards => "the end has to be at least a minute after the start"
      :too_long => "that lasts a day or more, so a date must be wrong"
      :half_a_time => "give both down_from and down_to, or neither"
      :too_early =>
        "that's more than {max_hours_before_takeoff} hours before takeoff, so check the date, "
          + "or give the takeoff time if the pass really was bought in advance"
    }
  }
}

// An id goes into the page's addresses, so it's kept to characters that are safe there.
const id_characters = ascii_set_where(c => c is 'a'..='z' | 'A'..='Z' | '0'..='9' | '-' | '_')

type Id = Text
  where not it.is_empty() and it.bytes.all(c => id_characters.has(c)),
    "must be letters, digits and dashes"

type Name = Text where not it.is_blank(), "can't be blank"

data FlightRow {
  flight: Id,
  number: Name,
  origin: Name,
  destination: Name,
  takeoff: Stamp,
  landing: Stamp,
}

data GapRow { flight: Id, from: Stamp, to: Stamp, area: Text }
data OutageRow { flight: Id, from: Stamp, to: Stamp, cause: Text }

data PurchaseRow {
  receipt: Id,
  flight: Id,
  passenger: Name,
  seat: Text,
  plan: Plan,
  price: Price,
  bought: Stamp,
}

data ClaimRow {
  id: Id,
  receipt: Id,
  received: Stamp,
  message: Text,
  down_from: Stamp?,
  down_to: Stamp?,
}

FlightRow is csv.Csv
GapRow is csv.Csv
OutageRow is csv.Csv
PurchaseRow is csv.Csv
ClaimRow is csv.Csv { id as "claim" }

// Adds the reader's current row. Returns false if the desk already had it.
pub fn add(edit desk: Desk, kind: Kind, reader: csv.Reader, now: Minute) -> Bool {
  options = csv.RecordOptions { allow_missing: kind.optional_columns(), trim_cells: true }
  match kind {
    :flights => add_flight(edit desk, reader.decode<FlightRow>(options))
    :gaps => {
      row = reader.decode<GapRow>(options)
      desk.add_gap(row.flight, Gap { span: span_of(row.from, row.to), area: row.area })
    }
    :outages => {
      row = reader.decode<OutageRow>(options)
      desk.add_outage(row.flight, span_of(row.from, row.to), row.cause, now)
    }
    :purchases => add_purchase(edit desk, reader.decode<PurchaseRow>(options), now)
    :claims => add_claim(edit desk, reader.decode<ClaimRow>(options))
  }
}

fn span_of(from: Stamp, to: Stamp) -> Span {
  between = Span.between(from.minute, to.minute) else fail RowProblem.backwards
  if between.length() >= times.minutes_a_day { fail RowProblem.too_long }
  between
}

fn add_flight(edit desk: Desk, row: FlightRow) -> Bool {
  desk.add_flight(Flight {
    id: row.flight,
    number: row.number,
    origin: row.origin,
    destination: row.destination,
    airborne: span_of(row.takeoff, row.landing),
  })
}

fn add_purchase(edit desk: Desk, row: PurchaseRow, now: Minute) -> Bool {
  // A row that's dated more than six hours before its flight's takeoff is refused.
  claim every flight in old desk.flights {
    if flight.id == row.flight and flight.airborne.from - row.bought.minute > 6 * 60 {
      fails and identical(desk, old desk)
    }
  }

  // A new receipt is added if it's dated from six hours before takeoff until landing.
  claim every flight in old desk.flights {
    is_in_time = flight.airborne.from - 6 * 60 <= row.bought.minute < flight.airborne.to
    is_new = not has_receipt_in_any_capitals(old desk.flights, row.receipt)
    if flight.id == row.flight and is_in_time and is_new { succeeds and result }
  }

  PurchaseRow { receipt, passenger, seat, plan, price, .. } = row
  airborne = desk.flight(row.flight)?.airborne else fail Mismatch.unknown_flight(row.flight)
  if airborne.from - row.bought.minute > max_hours_before_takeoff * 60 { fail RowProblem.too_early }
  session = plan.session(row.bought.minute, airborne) else fail Mismatch.not_in_flight(row.flight)
  desk.add_purchase(row.flight, Purchase { receipt, passenger, seat, plan, price, session }, now)
}

fn add_claim(edit desk: Desk, row: ClaimRow) -> Bool {
  reported: Span? = match (row.down_from, row.down_to) {
    (some(from), some(to)) => span_of(from, to)
    (none, none) => none
    else => fail RowProblem.half_a_time
  }

  complaint = Complaint {
    id: row.id,
    received: row.received.minute,
    message: row.message,
    reported,
  }

  desk.add_complaint(row.receipt, complaint)
}
