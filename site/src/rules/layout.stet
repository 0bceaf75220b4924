// Where things go on a timeline that runs from takeoff to landing.
import ./span { Minute, Span }

// How far along the flight a minute is, from 0 to 100.
pub fn percent(airborne: Span, minute: Minute) -> F64 {
  F64(minute - airborne.from) * 100.0 / F64(airborne.length())
}

// Returns round times to label, far enough apart to be read on a phone.
pub fn ticks(airborne: Span) -> List<Minute> {
  step = [15, 30, 60, 120].first_where(minutes => airborne.length() <= minutes * 7) else 240
  var found = List<Minute>()
  for minute in airborne.from..=airborne.to {
    if minute % step == 0 { found.push(minute) }
  }

  found
}

// Puts items in rows, so that one which overlaps another doesn't hide it.
pub fn stack<T: Copy + Owned>(items: [T], span_of: fn(T) -> Span) -> List<List<T>> {
  var rows = List<List<T>>()
  for item in items.sorted_by(it => span_of(it).from) {
    free = rows.find_where(row => row.all(other => span_of(other).to <= span_of(item).from))
    if free is some(at) { rows[at].push(item) } else { rows.push([item]) }
  }

  rows
}
