import ./case { Purchase }
import ./fixtures { complaint, empty_flight, purchase }

fn reported(
  edit flight: Flight,
  name: Str,
  reports: [Span],
  session: Span = Span { from: 0, to: 600 },
  seat: Text = "1A",
) {
  bought = Purchase { ..purchase("R-{flight.cases.size}", session), passenger: name, seat }
  var case = Case(bought)
  for report in reports { case.open(:wrote(complaint(name, reported: report))) }
  flight.cases.push(case)
}

const early = Span { from: 100, to: 160 }
const late = Span { from: 120, to: 200 }

test "a lead is the time on which two passengers agree" {
  var flight = empty_flight()
  reported(edit flight, "Ann", [early])
  reported(edit flight, "Bo", [late])
  reported(edit flight, "Cy", [Span { from: 400, to: 420 }])
  lead = Lead { span: Span { from: 120, to: 160 }, witnesses: ["Ann", "Bo"] }
  expect find(flight) == [lead] and for_case(flight, flight.cases[1]) == lead
  expect for_case(flight, flight.cases[2])?.witnesses == ["Cy"]
}

test "what the log explains is no lead" {
  var flight = empty_flight()
  flight.log_outage(Span { from: 130, to: 140 }, "Modem reset", 0)
  reported(edit flight, "Ann", [early])
  reported(edit flight, "Bo", [late])
  expect find(flight).map(it => (it.span.from, it.span.to)) == [(120, 130), (140, 160)]
}

test "nobody is a witness twice, or for time that they didn't buy" {
  var flight = empty_flight()
  reported(edit flight, "Ann", [early, late])
  reported(edit flight, "Bo", [late], session: Span { from: 300, to: 360 })
  expect find(flight) == [] and for_case(flight, flight.cases[1]) is none
}

test "a passenger who bought two passes doesn't back herself up" {
  var flight = empty_flight()
  reported(edit flight, "Ann", [early])
  reported(edit flight, "Ann", [early], session: Span { from: 100, to: 160 })
  expect find(flight) == [] and for_case(flight, flight.cases[0])?.witnesses == ["Ann"]
}

// Two of these share a name, and two a seat.
const passengers: List<(Text, Text)> = [("Ann", "1A"), ("Ann", "2B"), ("Bo", "1A")]

type Pick = Int where 0 <= it <= 2
data Testimony { who: Pick, when: Pick }

fn down(testimony: Testimony) -> Span {
  Span { from: testimony.when * 10, to: testimony.when * 10 + 15 }
}

fn names_within(testimonies: [Testimony], span: Span) -> List<Text> {
  heard = testimonies.filter(it => down(it).from < span.to and span.from < down(it).to)
  [0, 1, 2].filter(who => heard.any(it => it.who == who)).map(who => passengers[who].0)
}

test "a lead rests on different passengers, however many passes each has" (
  testimonies: List<Testimony>,
) {
  var flight = empty_flight()
  for testimony in testimonies {
    (name, seat) = passengers[testimony.who]
    reported(edit flight, name, [down(testimony)], seat: seat)
  }

  found = find(flight)
  for lead in found {
    expect lead.witnesses.sorted() == names_within(testimonies, lead.span)
  }

  for minute in 0..40 {
    is_agreed = names_within(testimonies, Span { from: minute, to: minute + 1 }).size >= 2
    expect found.any(lead => lead.span.has(minute)) == is_agreed
  }
}
