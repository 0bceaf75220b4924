// What confirming an outage would do. It's found by confirming it on a copy of the flight, so what
// the agent is shown can't differ from what then happens.
import ./case { Case }
import ./flight { Flight }
import ./policy { Usd }
import ./span { Span }
import ./summary
import ./times

pub type Effect = reopened | queued

// `added` is how much the flight's suggestions go up by.
pub data OutagePreview { span: Span, after: Flight, reopened: Int, queued: Int, added: Usd }

pub type Problem = unreadable | outside_flight | backwards | nothing_new
pub type Trial = ready(OutagePreview) | refused(Problem)

// `from` and `to` are times of day, as they were typed.
pub fn try_outage(flight: Flight, from: Str, to: Str) -> Trial {
  start = times.read_clock(from, flight.airborne.from) else return :refused(:unreadable)
  end = times.read_clock(to, flight.airborne.from) else return :refused(:unreadable)
  if start > flight.airborne.to { return :refused(:outside_flight) }
  span = Span.between(start, end) else return :refused(:backwards)

  var after = flight
  after.confirm_outage(span, "", 0) catch refusal {
    return :refused(if refusal == :outside_flight { :outside_flight } else { :nothing_new })
  }

  effects = List.filled_by(flight.cases.size, i => effect(flight.cases[i], after.cases[i]))
  :ready(OutagePreview {
    span,
    reopened: effects.count(it => it == :reopened),
    queued: effects.count(it => it == :queued),
    added: summary.of(after).suggested - summary.of(flight).suggested,
    after,
  })
}

// Returns none unless the case has just come into the queue.
pub fn effect(before: Case, after: Case) -> Effect? {
  if before.status() == :open or after.status() != :open { return none }
  if before.has_complained() { :reopened } else { :queued }
}
