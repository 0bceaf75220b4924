// Finds the outages that the log may have missed, from what passengers report.
import unicode
import ./case { Case }
import ./flight { Flight }
import ./span { Span }

// One passenger's trouble may be their own device's.
const min_witnesses = 2

// A time that the records call usable, and the passengers who say that it wasn't.
pub data Lead { span: Span, witnesses: List<Text> }

data Witness { name: Text, unexplained: List<Span> = [] }

// Returns the parts of a passenger's reports that are in their session, and that no outage or gap
// explains.
pub fn unexplained(flight: Flight, case: Case) -> List<Span> {
  paid_for = case.reports().filter_map(report => report.overlap(case.purchase.session))
  stretches = paid_for.flat_map(report => flight.service.stretches(report))
  stretches.filter(it => it.state == :usable).map(it => it.span)
}

// Returns each run of minutes on which enough passengers agree, in order.
pub fn find(flight: Flight) -> List<Lead> {
  witnesses = witnesses_on(flight)
  var runs = List<Span>()
  for minute in flight.airborne.from..flight.airborne.to {
    agreeing = witnesses.count(witness => witness.unexplained.any(it => it.has(minute)))
    if agreeing < min_witnesses { continue }
    if runs.last()?.to == minute {
      runs[runs.size - 1].to += 1
    } else {
      runs.push(Span { from: minute, to: minute + 1 })
    }
  }

  runs.map(span => Lead {
    span,
    witnesses: witnesses.filter(it => touches(it.unexplained, span)).map(it => it.name),
  })
}

// Returns the lead that this passenger's report is part of. If nobody backs them up, that's the
// longest part of their own report.
pub fn for_case(flight: Flight, case: Case) -> Lead? {
  own = unexplained(flight, case)
  longest = try own.max_by(span => span.length())
  for lead in find(flight) {
    if touches(own, lead.span) { return lead }
  }

  Lead { span: longest, witnesses: [case.purchase.passenger] }
}

// A passenger may have bought several passes, so one is known by their name and seat.
fn witnesses_on(flight: Flight) -> List<Witness> {
  var found = Map<(Text, Text), Witness>()
  for case in flight.cases {
    spans = unexplained(flight, case)
    if spans.is_empty() { continue }
    name = case.purchase.passenger
    edit witness =
      found.get_or_insert((unicode.name_key(name), case.purchase.seat), Witness { name })
    witness.unexplained.append(spans)
  }

  found.values()
}

fn touches(spans: [Span], other: Span) -> Bool { spans.any(it => it.overlap(other) is not none) }
