test "a time reads back from its text" (at: Time) { expect Time.read("{at}") == at }

test "dates, offsets and fractions" {
  expect Time.read("1970-01-02") == Time(86_400_000_000)
  expect Time.read("1970-01-01T01:00:00.000001+01:00") == Time(1)
  expect Time.read("1969-12-31T23:59:59.5Z") == Time(-500_000)
  expect "{Time(0)}" == "1970-01-01T00:00:00Z"
}

test "what isn't exactly a time is refused" {
  text = each(
    "",
    "2027-02-30",
    "2016-12-31T23:59:60Z",
    "2027-03-01T00:00:00.0000001Z",
    "2027-03-01T00:00:00.0000000009Z",
  )
  expect Time.read(text) is none
}

type Micros = Int where 0 <= it < 1_000_000
type Digit = Int where 0 <= it <= 9

test "a fraction of any length is read exactly, or refused" (micros: Micros, last: Digit) {
  for zeros in 0..20 {
    for zone in ["Z", "+00:00", "-0000"] {
      text = "1970-01-01T00:00:00.{micros.zero_pad(6)}{"0".repeat(zeros)}{last}{zone}"
      expect Time.read(text) == if last == 0 { some(Time(micros)) } else { none }
    }
  }
}

test "spans that touch share one instant" {
  first = Span { start: Time(0), end: Time(5) }
  expect first.overlap(Span { start: Time(5), end: Time(9) })
    == Span { start: Time(5), end: Time(5) }
  expect first.overlap(Span { start: Time(6), end: Time(9) }) is none
}
