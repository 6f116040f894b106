// Finds one body's position from another by chaining links. Time only matters in `links_at`, so
// two files that have the same links at a time give the same positions then.
import vectors { Vec3 }
import ./bodies { Body }
import ./pieces { Vector }
import ./segments { Segment }
import ./times { Time }

// What one segment says at one time.
pub data Link { object: Body, center: Body, offset: Vector }

pub fn link_at(segment: Segment, at: Time) -> Link? {
  claim (result is not none) == (segment.span.start <= at <= segment.span.end)
  claim if result is some(link) {
    link.object == segment.object
      and link.center == segment.center
      and identical(link.offset, segment.position(at))
  }

  if not segment.span.has(at) { return none }
  Link { object: segment.object, center: segment.center, offset: segment.position(at) }
}

// Returns the links oldest first, like the segments.
pub fn links_at(segments: [Segment], at: Time) -> List<Link> {
  segments.filter_map(segment => link_at(segment, at))
}

fn newest(links: [Link], object: Body) -> Link? { links.last_where(link => link.object == object) }

// Adding a segment overrides its object's link during its span, and changes no other link.
pub proof fn last_added_wins(older: [Segment], added: Segment, object: Body, at: Time) {
  require older.size < Size.max_items()
  claim identical(
    newest(links_at(older + [added], at), object),
    if added.object == object and added.span.start <= at <= added.span.end {
      link_at(added, at)
    } else {
      newest(links_at(older, at), object)
    },
  )
}

// A body has a link at just the times that one of its segments covers.
pub proof fn links_need_coverage(segments: [Segment], object: Body, at: Time) {
  claim (newest(links_at(segments, at), object) is not none) == segments.any(
    segment => segment.object == object and segment.span.start <= at <= segment.span.end
  )
}

// Follows links from a body to its center, to that one's center and so on. It stops where there's
// no link, or before one that would close a loop.
fn climb(links: [Link], start: Body) -> List<Link> {
  claim is_chain(links, start, result)

  var chain = List<Link>(), body = start, visited = Set<Text>()
  while newest(links, body) is some(link) {
    invariant is_chain(links, start, chain) and body == body_after(start, chain, chain.size)

    visited.add(body.name)
    if visited.has(link.center.name) { break }
    body = link.center
    chain.push(link)
  }

  chain
}

// The body that a chain has reached after this many links.
fn body_after(start: Body, chain: [Link], steps: Int) -> Body {
  require 0 <= steps <= chain.size

  if steps == 0 { start } else { chain[steps - 1].center }
}

// Each link is the newest one of the body that the chain has reached.
spec fn is_chain(links: [Link], start: Body, chain: [Link]) -> Bool {
  every i in 0..chain.size {
    identical(newest(links, body_after(start, chain, i)), some(chain[i]))
  }
}

// What becomes of the chains that start from an object and from a center.
pub type Route =
  | joined(up: List<Link>, down: List<Link>)   // They meet, after these links.
  | apart(object_top: Body, center_top: Body)  // They stop at these bodies, without meeting.
  | looped(Body, Body)                         // They enter one loop at different bodies.

pub fn route(links: [Link], object: Body, center: Body) -> Route {
  claim if result is :joined(up, down) {
    is_chain(links, object, up)
      and is_chain(links, center, down)
      and body_after(object, up, up.size) == body_after(center, down, down.size)
  }

  object_chain = climb(links, object)
  center_chain = climb(links, center)
  above_object = [object] + object_chain.map(link => link.center)
  above_center = [center] + center_chain.map(link => link.center)
  (some(i), some(j)) = (
    above_object.find_where(body => above_center.has(body)),
    above_center.find_where(body => above_object.has(body)),
  ) else return :apart(above_object[object_chain.size], above_center[center_chain.size])

  if above_object[i] != above_center[j] { return :looped(above_object[i], above_center[j]) }
  :joined(object_chain[..i], center_chain[..j])
}

fn total_offset(chain: [Link]) -> Vector {
  var total: Vector = Vec3.zero()
  for link in chain { total += link.offset }
  total
}

pub type Answer =
  | found(Vector)
  | missing_link(object_top: Body, center_top: Body)
  | ambiguous(Body, Body)
  | too_far

fn answer_from(links: [Link], object: Body, center: Body) -> Answer {
  match route(links, object, center) {
    :joined(up, down) => {
      offset = total_offset(up) - total_offset(down)
      if offset.is_finite() { :found(offset) } else { :too_far }
    }
    :apart(object_top, center_top) => :missing_link(object_top, center_top)
    :looped(first, second) => :ambiguous(first, second)
  }
}

pub data Query { object: Body, center: Body, at: Time }

pub fn position(segments: [Segment], query: Query) -> Answer {
  answer_from(links_at(segments, query.at), query.object, query.center)
}
