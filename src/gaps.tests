import ./chains { position }
import ./models { gives_way, winner_at }
import ./samples { Sketch, Tick, body, every_query, segments_of, still_segment }

const day = 86_400_000_000

// Returns none if no link is missing. Times are shortened to their day of January 1970.
fn missing(segments: [Segment], object: Str, center: Str, tick: Int) -> Text? {
  query = Query { object: body(object), center: body(center), at: Time(tick) }
  :missing_link(object_top, center_top) = position(segments, query) else return none
  describe(segments, query, object_top, center_top)
    .replace("1970-01-", "")
    .replace("T00:00:00Z", "")
}

fn mission() -> List<Segment> {
  [
    still_segment("sail", "earth", 0, 2 * day, 0.0),
    still_segment("sail", "moon", 0, 2 * day, 0.0),
    still_segment("sail", "earth", 8 * day, 20 * day, 0.0),
    still_segment("moon", "earth", 0, 3 * day, 0.0),
    still_segment("earth", "sun", 0, day, 0.0),
    still_segment("phobos", "mars", 0, 20 * day, 0.0),
  ]
}

test "a link in the middle of the chain is named" {
  expect missing(mission(), "sail", "sun", day + 1) == "earth -> sun (ends 02)"
  expect missing(mission(), "sun", "sail", day + 1) == "earth -> sun (ends 02)"
}

test "a gap is named by the segments on both sides" {
  expect missing(mission(), "sail", "earth", 3 * day)
    == "sail -> moon (ends 03) or sail -> earth (starts 09)"
}

test "every missing link is named, but none that isn't needed" {
  expect missing(mission(), "sail", "earth", -1)
    == "sail -> moon (starts 01); moon -> earth (starts 01)"
}

test "bodies that are unknown, or never joined" {
  expect missing(mission(), "sail", "venus", 0) == "no segment mentions venus"
  expect missing(mission(), "sail", "phobos", 0) == "nothing joins sun to mars"
  expect missing(mission(), "sail", "phobos", 9 * day)
    == "nothing joins earth to mars; earth -> sun (ends 02)"
}

test "links that give way in loops come last, the first body's first" {
  loops = [
    still_segment("earth", "moon", 0, day, 0.0),
    still_segment("moon", "earth", 0, day, 0.0),
    still_segment("mars", "phobos", 0, day, 0.0),
    still_segment("phobos", "mars", 0, day, 0.0),
    still_segment("sail", "comet", 2 * day, 3 * day, 0.0),
  ]
  (earth, mars) = ("earth -> moon gives way in a loop", "mars -> phobos gives way in a loop")
  expect missing(loops, "moon", "mars", 0) == "nothing joins earth to mars; {earth}; {mars}"
  expect missing(loops, "phobos", "earth", 0) == "nothing joins mars to earth; {mars}; {earth}"
  expect missing(loops, "earth", "sail", 0)
    == "nothing joins earth to sail; sail -> comet (starts 03); {earth}"
  expect missing(loops, "earth", "venus", 0) == "no segment mentions venus"
}

fn center_at(segments: [Segment], name: Str, tick: Int) -> Text? {
  segments[try winner_at(segments, body(name), tick)].center.name
}

// A link that a body has at some other time, and how a message words it.
data Neighbor { center: Text, words: Text }

// A plain model of a gap. It steps away from `tick` in each direction until the body has a link.
fn neighbors(segments: [Segment], name: Str, tick: Int) -> List<Neighbor> {
  reach = 12 + segments.sum(segment => Int(segment.span.end) - Int(segment.span.start))
  var found = List<Neighbor>()
  for (direction, verb) in [(-1, "ends"), (1, "starts")] {
    for steps in 1..=reach {
      other = tick + direction * steps
      if center_at(segments, name, other) is some(center) {
        found.push(Neighbor { center, words: "{name} -> {center} ({verb} {Time(other)})" })
        break
      }
    }
  }

  found
}

// Whether giving each of these bodies one of its neighboring links would yield a position, which
// none of them could be left out of.
fn is_mended_by(segments: [Segment], query: Query, names: [Text]) -> Bool {
  tick = Int(query.at)
  var repairs: List<List<Segment>> = [[]]
  for name in names {
    repairs = repairs.flat_map(repair => neighbors(segments, name, tick).map(neighbor => {
      repair + [still_segment(name, neighbor.center, tick, tick + 1, 0.0)]
    }))
  }

  repairs.any(repair => {
    position(segments + repair, query) is :found(_) and repair.all(spared => {
      position(segments + repair.filter(added => added != spared), query) is :missing_link(_, _)
    })
  })
}

fn check_message(segments: [Segment], query: Query) {
  :missing_link(object_top, center_top) = position(segments, query) else return
  message = describe(segments, query, object_top, center_top)
  mentioned = segments.flat_map(segment => [segment.object, segment.center])
  if [query.object, query.center].first_where(body => not mentioned.has(body)) is some(unknown) {
    expect message == "no segment mentions {unknown}"
    return
  }

  var parts = message.split_text("; ").map(part => Text(part))
  is_unjoined = parts[0] == "nothing joins {object_top} to {center_top}"
  tick = Int(query.at)
  if is_unjoined {
    parts.remove(0)

    // If a chain stops at a body that the file covers then, the message ends by saying why.
    for top in [center_top, object_top] {
      center = center_at(segments, top.name, tick) else continue
      expect gives_way(segments, top, tick)
      expect parts.pop() == "{top} -> {center} gives way in a loop"
    }
  }

  // Each other link that's named is missing then, and has the nearest times that it isn't.
  named = parts.map(part => Text(part.cut(' ').0))
  for i, name in named {
    expect center_at(segments, name, tick) is none and named.find(name) == i
    expect parts[i] == neighbors(segments, name, tick).map(neighbor => neighbor.words).join(" or ")
  }

  tops_with_gaps = [object_top.name, center_top.name].filter(name => {
    center_at(segments, name, tick) is none and not neighbors(segments, name, tick).is_empty()
  })

  if is_unjoined {
    expect named == tops_with_gaps
  } else {
    // They include a link where a chain stopped, and they're just what it would take.
    expect named.any(name => tops_with_gaps.has(name))
    expect is_mended_by(segments, query, named)
  }
}

fn check_every_message(segments: [Segment], tick: Int) {
  for query in every_query(tick) { check_message(segments, query) }
}

test "a message names links that are missing, with the right times" (
  sketches: [Sketch],
  tick: Tick,
) {
  check_every_message(segments_of(sketches), tick)
}

test "so does every message about three segments of three bodies, ties and all" {
  spans = [(-4, -2), (-3, -2), (-3, -1), (-1, 0), (2, 3), (2, 4)]
  var choices = List<Segment>()
  for object in ["sail", "moon", "earth"] {
    for center in ["sail", "moon", "earth"].filter(name => name != object) {
      for (start, end) in spans { choices.push(still_segment(object, center, start, end, 0.0)) }
    }
  }

  // The bodies are alike, so the first segment needn't try every pair of them.
  first = each(choices[..spans.size])
  for second in choices {
    for third in choices { check_every_message([first, second, third], 0) }
  }
}
