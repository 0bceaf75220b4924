// Reads and writes the desk's times, which are all in UTC.
import time
import ./span { Minute, Span }

pub const minutes_a_day = 24 * 60
const ms_a_minute = 60_000

// A time in a file, such as 2027-01-04 22:30. RFC 3339 is read too, and any seconds are dropped.
pub data Stamp { minute: Minute }

pub Stamp is Shown {
  fn text(self) -> Text { "{date(@minute)} {clock(@minute)}" }
}

pub Stamp is FromText {
  misfit = "must be a time such as 2027-01-04 22:30"

  fn read(text: Str) -> Stamp? {
    moment = time.parse(text) else time.parse("{text}Z") else try time.parse("{text}:00Z")
    Stamp { minute: try minute_of(moment) }
  }
}

pub fn minute_of(moment: Moment) -> Minute? { Minute.of(moment.ms().floor_div(ms_a_minute)) }

pub fn date(minute: Minute) -> time.Date { time.Date.from_day_number(minute / minutes_a_day) }

// Such as "Jan 4".
pub fn day(minute: Minute) -> Text {
  today = date(minute)
  "{time.month_names[today.month - 1].first_bytes(3)} {today.day}"
}

// Such as "22:30".
pub fn clock(minute: Minute) -> Text {
  "{(minute % minutes_a_day / 60).zero_pad(2)}:{(minute % 60).zero_pad(2)}"
}

// Such as "22:30–05:20".
pub fn range(span: Span) -> Text { "{clock(span.from)}–{clock(span.to)}" }

// Reads a time of day such as 02:45, 2:45 or 0245, as the first such minute from `start` on.
pub fn read_clock(text: Str, start: Minute) -> Minute? {
  typed = text.trim().bytes
  (hours, minutes) = match typed.cut(':') {
    (before, some(after)) if after.size == 2 => (before, after)
    (_, none) if typed.size == 4 => (typed[..2], typed[2..])
    else => return none
  }

  (hour, minute) = (try hours.parse_digits(10), try minutes.parse_digits(10))
  if hour > 23 or minute > 59 { return none }
  Minute.of(start + (hour * 60 + minute - start).floor_mod(minutes_a_day))
}
