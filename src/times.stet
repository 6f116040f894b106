// Times and spans. They're whole numbers, so whether a span has a time never hangs on rounding.
import time

pub const micros_per_second = 1_000_000

const earliest = time.min_millis * 1000
const latest = time.max_millis * 1000 + 999

// Microseconds since 1970, in the years 0 to 9999. Every day has 86,400 seconds.
pub type Time = distinct Int where earliest <= Int(it) <= latest

pub fn Time.from_micros(micros: Int) -> Time? {
  if earliest <= micros <= latest { Time(micros) } else { none }
}

pub Time is Shown {
  fn text(self) -> Text {
    moment = Moment.checked_from_micros(Int(self)) else panic("every Time is a Moment")
    "{time.Timestamp.of(moment)}"
  }
}

const digits = ascii_set("0123456789")

// This looks at the text, since a Timestamp has lost any digits after the ninth.
fn is_finer_than_micros(text: Str) -> Bool {
  (_, some(rest)) = text.bytes.cut('.') else return false
  fraction = rest[..rest.skip(0, digits)]
  fraction.size > 6 and fraction[6..].any(digit => digit != '0')
}

pub Time is FromText {
  misfit = "must be a date or a time, such as 2027-03-01 or 2027-03-01T12:00:00.000001Z"

  // A date stands for the midnight that begins it.
  fn read(text: Str) -> Time? {
    if time.Date.parse(text) is some(date) { return Time.from_micros(date.start_of_day().micros()) }
    timestamp = time.Timestamp.parse(text) catch _ { return none }

    // Either of these would be moved to another time, when the object is somewhere else.
    is_leap_second = text.contains(":60")
    if is_leap_second or is_finer_than_micros(text) { return none }

    Time.from_micros(timestamp.moment().micros())
  }
}

pub fn seconds_between(since: Time, until: Time) -> F64 {
  F64(Int(until) - Int(since)) / F64(micros_per_second)
}

// A span includes both of its ends.
pub data Span { start: Time, end: Time } where start <= end

pub fn Span.has(self, at: Time) -> Bool { @start <= at <= @end }

pub fn Span.around(times: [Time]) -> Span {
  require not times.is_empty()
  claim every at in times { result.has(at) }

  (some(start), some(end)) = (times.min(), times.max()) else panic("there are times")
  Span { start, end }
}

pub fn Span.overlap(self, other: Span) -> Span? {
  // The overlap has just the times that both have.
  claim every at: Time {
    (result is some(both) and both.has(at)) == (@has(at) and other.has(at))
  }

  start = max(@start, other.start)
  end = min(@end, other.end)
  if start <= end { Span { start, end } } else { none }
}
