// Says which link is missing when there's no position, and when the file does have that link.
import ./bodies { Body }
import ./chains { Link, Query, link_at, route }
import ./segments { Segment }
import ./times { Time }

fn nearest_time(segment: Segment, at: Time) -> Time {
  min(max(at, segment.span.start), segment.span.end)
}

// Every segment's link at the time nearest to `at` that it covers, ordered so that the nearest
// wins. These show the route that a position would take. Their offsets must not be used.
fn nearest_links(segments: [Segment], at: Time) -> List<Link> {
  var order = List.filled_by(segments.size, i => i)
  order.sort_by(i => -(Int(nearest_time(segments[i], at)) - Int(at)).abs())
  order.filter_map(i => link_at(segments[i], nearest_time(segments[i], at)))
}

// Names a body's segments on either side of a time. Returns none if it's covered then, or if it has
// no segments, like the body at the top of a file's chains.
fn describe_gap(segments: [Segment], body: Body, at: Time) -> Text? {
  own = segments.filter_map(segment => if segment.object == body {
    (segment.center, segment.span)
  } else {
    none
  })

  if own.is_empty() or own.any(((_, span)) => span.has(at)) { return none }

  // Of segments that tie, the first is chosen, so the newest have to come first.
  earlier = own.reversed().filter(((_, span)) => span.end < at)
  later = own.reversed().filter(((_, span)) => span.start > at)
  var sides = List<Text>()
  if earlier.max_by(((_, span)) => span.end) is some((center, span)) {
    sides.push("{body} -> {center} (ends {span.end})")
  }

  if later.min_by(((_, span)) => span.start) is some((center, span)) {
    sides.push("{body} -> {center} (starts {span.start})")
  }

  sides.join(" or ")
}

// The tops are the bodies where the chains of the query's object and center stopped.
pub fn describe(segments: [Segment], query: Query, object_top: Body, center_top: Body) -> Text {
  for body in [query.object, query.center] {
    if not segments.any(segment => segment.object == body or segment.center == body) {
      return "no segment mentions {body}"
    }
  }

  if route(nearest_links(segments, query.at), query.object, query.center) is :joined(up, down) {
    return (up + down).filter_map(link => describe_gap(segments, link.object, query.at)).join("; ")
  }

  var gaps = [object_top, center_top].filter_map(top => describe_gap(segments, top, query.at))
  gaps.insert(0, "nothing joins {object_top} to {center_top}")
  gaps.join("; ")
}
