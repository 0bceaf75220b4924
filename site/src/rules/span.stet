// Every time on the desk is a whole minute in UTC, so a flight can cross midnight or a time zone
// without any special case.
import json { Json }

// The last minute of the year 9999, counted from the start of 1970.
const last_minute = 4_223_371_679

pub type Minute = Int where 0 <= it <= last_minute

// The minutes from `from` up to, but not including, `to`.
pub data Span { from: Minute, to: Minute } where from < to
pub Span is Json

// Returns none unless `to` comes after `from`.
pub fn Span.between(from: Minute, to: Minute) -> Span? {
  if from < to { Span { from, to } } else { none }
}

pub fn Span.length(self) -> Int { @to - @from }

pub fn Span.has(self, minute: Int) -> Bool { @from <= minute < @to }

// Returns the minutes that both spans have, if there are any.
pub fn Span.overlap(self, other: Span) -> Span? {
  Span.between(max(@from, other.from), min(@to, other.to))
}
