import ./chains { position }
import ./samples { Name, Sketch, Tick, body, segments_of, still_segment }

const day = 86_400_000_000

// Returns none if no link is missing. Times are shortened to their day of January 1970.
fn missing(segments: [Segment], object: Str, center: Str, tick: Int) -> Text? {
  query = Query { object: body(object), center: body(center), at: Time(tick) }
  :missing_link(object_top, center_top) = position(segments, query) else return none
  describe(segments, query, object_top, center_top)
    .replace("1970-01-", "")
    .replace("T00:00:00Z", "")
}

fn mission() -> List<Segment> {
  [
    still_segment("sail", "earth", 0, 2 * day, 0.0),
    still_segment("sail", "moon", 0, 2 * day, 0.0),
    still_segment("sail", "earth", 8 * day, 20 * day, 0.0),
    still_segment("moon", "earth", 0, 3 * day, 0.0),
    still_segment("earth", "sun", 0, day, 0.0),
    still_segment("phobos", "mars", 0, 20 * day, 0.0),
  ]
}

test "a link in the middle of the chain is named" {
  expect missing(mission(), "sail", "sun", day + 1) == "earth -> sun (ends 02)"
  expect missing(mission(), "sun", "sail", day + 1) == "earth -> sun (ends 02)"
}

test "a gap is named by the segments on both sides" {
  expect missing(mission(), "sail", "earth", 3 * day)
    == "sail -> moon (ends 03) or sail -> earth (starts 09)"
}

test "every missing link is named, but none that isn't needed" {
  expect missing(mission(), "sail", "earth", -1)
    == "sail -> moon (starts 01); moon -> earth (starts 01)"
}

test "bodies that are unknown, or never joined" {
  expect missing(mission(), "sail", "venus", 0) == "no segment mentions venus"
  expect missing(mission(), "sail", "phobos", 0) == "nothing joins sun to mars"
  expect missing(mission(), "sail", "phobos", 9 * day)
    == "nothing joins earth to mars; earth -> sun (ends 02)"
}

test "a missing link always has a description" (
  sketches: [Sketch],
  object: Name,
  center: Name,
  tick: Tick,
) {
  expect missing(segments_of(sketches), object.name, center.name, tick) != ""
}
