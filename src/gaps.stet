// Says which link is missing when there's no position, and when the file does have that link.
import ./bodies { Body }
import ./chains { Link, Query, link_at, links_at, newest, route_for }
import ./segments { Segment }
import ./times { Time }

fn nearest_time(segment: Segment, at: Time) -> Time {
  min(max(at, segment.span.start), segment.span.end)
}

// Every segment's link at the time nearest to `at` that it covers, ordered so that the nearest
// wins. These show the route that a position would take. Their offsets must not be used.
fn nearest_links(segments: [Segment], at: Time) -> List<Link> {
  var order = List.filled_by(segments.size, i => i)
  order.sort_by(i => -(Int(nearest_time(segments[i], at)) - Int(at)).abs())
  order.filter_map(i => link_at(segments[i], nearest_time(segments[i], at)))
}

// The link that a body has at one edge of a gap.
data Edge { center: Body, time: Time }

// A time when a body has no link, between the nearest times that it does have one.
data Gap { earlier: Edge?, later: Edge? }

spec fn covers(segment: Segment, body: Body, at: Time) -> Bool {
  segment.object == body and segment.span.start <= at <= segment.span.end
}

// The last segment that covers the body at the edge's time has the edge's center.
spec fn is_link(segments: [Segment], body: Body, edge: Edge) -> Bool {
  any i in 0..segments.size {
    covers(segments[i], body, edge.time)
      and segments[i].center == edge.center
      and every j in i + 1..segments.size { not covers(segments[j], body, edge.time) }
  }
}

// The edges are links that the body really has, and it has none at any time between them.
spec fn is_gap(segments: [Segment], body: Body, at: Time, gap: Gap) -> Bool {
  (if gap.earlier is some(edge) { edge.time < at and is_link(segments, body, edge) })
    and (if gap.later is some(edge) { at < edge.time and is_link(segments, body, edge) })
    and every segment in segments {
      if segment.object == body {
        (gap.earlier is some(edge) and segment.span.end <= edge.time)
          or (gap.later is some(edge) and edge.time <= segment.span.start)
      }
    }
}

// Returns none if the body is covered then, or if it has no segments, like the body at the top of a
// file's chains.
fn gap_at(segments: [Segment], body: Body, at: Time) -> Gap? {
  claim (result is not none)
    == (segments.any(segment => segment.object == body)
      and not segments.any(segment => covers(segment, body, at)))
  claim if result is some(gap) { is_gap(segments, body, at, gap) }

  var gap = Gap { earlier: none, later: none }
  for i, segment in segments {
    invariant is_gap(segments[..i], body, at, gap)

    if segment.object != body { continue }
    if segment.span.has(at) { return none }

    // Of segments that tie, the newest is chosen.
    if segment.span.end < at {
      if gap.earlier is some(edge) and segment.span.end < edge.time { continue }
      gap.earlier = Edge { center: segment.center, time: segment.span.end }
    } else {
      if gap.later is some(edge) and edge.time < segment.span.start { continue }
      gap.later = Edge { center: segment.center, time: segment.span.start }
    }
  }

  if gap.earlier is none and gap.later is none { none } else { gap }
}

fn describe_gap(segments: [Segment], body: Body, at: Time) -> Text? {
  gap = try gap_at(segments, body, at)
  var sides = List<Text>()
  if gap.earlier is some(edge) { sides.push("{body} -> {edge.center} (ends {edge.time})") }
  if gap.later is some(edge) { sides.push("{body} -> {edge.center} (starts {edge.time})") }
  sides.join(" or ")
}

// The tops are the bodies where the chains of the query's object and center stopped.
pub fn describe(segments: [Segment], query: Query, object_top: Body, center_top: Body) -> Text {
  for body in [query.object, query.center] {
    if not segments.any(segment => segment.object == body or segment.center == body) {
      return "no segment mentions {body}"
    }
  }

  if route_for(nearest_links(segments, query.at), query) is :joined(up, down) {
    return (up + down).filter_map(link => describe_gap(segments, link.object, query.at)).join("; ")
  }

  var gaps = [object_top, center_top].filter_map(top => describe_gap(segments, top, query.at))
  gaps.insert(0, "nothing joins {object_top} to {center_top}")

  // A chain only stops at a body that has a link if that link gives way.
  links = links_at(segments, query.at)
  for top in [object_top, center_top] {
    if newest(links, top) is some(link) { gaps.push("{top} -> {link.center} gives way in a loop") }
  }

  gaps.join("; ")
}
