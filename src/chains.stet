// Finds one body's position and velocity from another by chaining links. Time only matters in
// `links_at`, so two files that have the same links at a time give the same answers then.
part proofs/agreement, proofs/chains, proofs/kept_links, proofs/loops

import vectors { Vec3 }
import ./bodies { Body }
import ./pieces { Vector }
import ./segments { Segment }
import ./times { Time }

// What one segment says at one time.
pub data Link { object: Body, center: Body, offset: Vector, velocity: Vector }

pub fn link_at(segment: Segment, at: Time) -> Link? {
  claim (result is not none) == (segment.span.start <= at <= segment.span.end)
  claim if result is some(link) {
    link.object == segment.object
      and link.center == segment.center
      and identical(link.offset, segment.position(at))
      and identical(link.velocity, segment.velocity(at))
  }

  if not segment.span.has(at) { return none }
  (offset, velocity) = segment.position_and_velocity(at)
  Link { object: segment.object, center: segment.center, offset, velocity }
}

// Returns the links oldest first, like the segments.
pub fn links_at(segments: [Segment], at: Time) -> List<Link> {
  segments.filter_map(segment => link_at(segment, at))
}

pub fn newest(links: [Link], object: Body) -> Link? {
  links.last_where(link => link.object == object)
}

// Adding a segment overrides its object's link during its span, and changes no other link.
pub proof fn last_added_wins(older: [Segment], added: Segment, object: Body, at: Time) {
  require older.size < Size.max_items()
  claim identical(
    newest(links_at(older + [added], at), object),
    if added.object == object and added.span.start <= at <= added.span.end {
      link_at(added, at)
    } else {
      newest(links_at(older, at), object)
    },
  )
}

// So does adding many, as a merge does. An older link only shows where they have none.
pub proof fn added_segments_win(older: [Segment], added: [Segment], object: Body, at: Time) {
  require older.size + added.size <= Size.max_items()
  claim identical(
    newest(links_at(older + added, at), object),
    newest(links_at(added, at), object) else newest(links_at(older, at), object),
  )
}

// A body has a link at just the times that one of its segments covers.
pub proof fn links_need_coverage(segments: [Segment], object: Body, at: Time) {
  claim (newest(links_at(segments, at), object) is not none) == segments.any(
    segment => segment.object == object and segment.span.start <= at <= segment.span.end
  )
}

// Follows links from a body to its center, to that one's center and so on. It stops where there's
// no link, or before one that would close a loop.
fn climb(links: [Link], start: Body) -> List<Link> {
  claim is_whole_chain(links, start, result)
  claim terminates

  var chain = List<Link>(), body = start, visited = List<Text>()
  while newest(links, body) is some(link) {
    invariant is_chain(links, start, chain) and body == body_after(start, chain, chain.size)
    invariant every name in visited {
      any i in 0..chain.size { chain[i].object.name == name }
    }

    invariant not visited.has(body.name)
    decreases links.count(other => not visited.has(other.object.name))

    visited.push(body.name)
    if visited.has(link.center.name) { break }
    body = link.center
    chain.push(link)
  }

  chain
}

// The body that a chain has reached after this many links.
fn body_after(start: Body, chain: [Link], steps: Int) -> Body {
  require 0 <= steps <= chain.size

  if steps == 0 { start } else { chain[steps - 1].center }
}

// Each link is the newest one of the body that the chain has reached.
spec fn is_chain(links: [Link], start: Body, chain: [Link]) -> Bool {
  every i in 0..chain.size {
    identical(newest(links, body_after(start, chain, i)), some(chain[i]))
  }
}

spec fn end_of(start: Body, chain: [Link]) -> Body {
  if chain.last() is some(link) { link.center } else { start }
}

spec fn passes(start: Body, chain: [Link], body: Body) -> Bool {
  body == start or any link in chain { link.center == body }
}

// The chain ends at a body that has no link, or whose link leads back into the chain.
spec fn is_whole_chain(links: [Link], start: Body, chain: [Link]) -> Bool {
  is_chain(links, start, chain)
    and if newest(links, end_of(start, chain)) is some(link) { passes(start, chain, link.center) }
}

spec fn leads_to(links: [Link], start: Body, body: Body) -> Bool {
  any chain: List<Link> {
    is_chain(links, start, chain) and end_of(start, chain) == body
  }
}

// Links lead from `start` to this body, and no further.
spec fn is_top(links: [Link], start: Body, body: Body) -> Bool {
  leads_to(links, start, body) and newest(links, body) is none
}

pub spec fn has_top(links: [Link], start: Body) -> Bool {
  any body: Body { is_top(links, start, body) }
}

// Where a body's newest link comes in the order that they were added, or -1 if it has none.
pub fn rank(links: [Link], body: Body) -> Int {
  links.find_last_where(link => link.object == body) else -1
}

spec fn is_loop(links: [Link], ring: [Link]) -> Bool {
  ring.last() is some(last) and is_chain(links, last.center, ring)
}

// The body's link is the oldest of a loop, so newer links already join it to its center. Such a
// link isn't overridden, since it's still its body's newest.
pub spec fn gives_way(links: [Link], body: Body) -> Bool {
  any ring: List<Link> {
    is_loop(links, ring)
      and ring.any(link => link.object == body)
      and every link in ring { rank(links, body) <= rank(links, link.object) }
  }
}

// If the links from `start` run into a loop, this returns the body that has its oldest link.
pub fn oldest_in_loop(links: [Link], start: Body) -> Body? {
  claim if result is some(body) {
    leads_to(links, start, body) and gives_way(links, body)
  } else {
    has_top(links, start)
  }

  chain = climb(links, start)
  proof whole_chain_has_every_body(links, start, chain)
  closing = try newest(links, body_after(start, chain, chain.size))
  path = chain + [closing]
  entry = path.find_where(link => link.object == closing.center)
    else panic("a climb only stops short of a link that leads back into it")
  ring = path[entry..]
  prove is_loop(links, ring)
  oldest = ring.min_by(link => rank(links, link.object)) else panic("a loop has links")
  oldest.object
}

// The links of a loop overlap, since each joins two bodies that the others join too. The oldest
// gives way, so this drops it from any loop that's above the object or the center.
pub fn without_loops(take links: List<Link>, object: Body, center: Body) -> List<Link> {
  claim has_top(result, object) and has_top(result, center)

  // A body keeps its newest link, unless that gives way. Then it has none, and not an older one.
  claim every body: Body {
    identical(newest(result, body), newest(old links, body))
      or (newest(result, body) is none and gives_way(old links, body))
  }

  // The links that are dropped are just those of the loops above these two.
  claim every body: Body {
    identical(
      newest(result, body),
      if body == oldest_in_loop(old links, object) or body == oldest_in_loop(old links, center) {
        none
      } else {
        newest(old links, body)
      },
    )
  }

  above_object = oldest_in_loop(links, object)
  above_center = oldest_in_loop(links, center)
  links.retain(link => link.object != above_object and link.object != above_center)
  prove every body: Body {
    identical(
      newest(links, body),
      if body == above_object or body == above_center { none } else { newest(old links, body) },
    )
  }

  // Each chain now stops at its old top, or where its loop was cut.
  proof cut_gives_top(old links, links, object)
  proof cut_gives_top(old links, links, center)
  links
}

// The chain stops at its first body that `other` leads to, so it has no link to spare.
spec fn is_approach(links: [Link], start: Body, chain: [Link], other: Body) -> Bool {
  is_chain(links, start, chain)
    and leads_to(links, other, end_of(start, chain))
    and every link in chain { not leads_to(links, other, link.object) }
}

// These are the links between two bodies: just those that take each to the same body.
spec fn is_route(links: [Link], object: Body, center: Body, up: [Link], down: [Link]) -> Bool {
  is_approach(links, object, up, center)
    and is_approach(links, center, down, object)
    and end_of(object, up) == end_of(center, down)
}

spec fn are_apart(links: [Link], object: Body, center: Body) -> Bool {
  every body: Body {
    not (leads_to(links, object, body) and leads_to(links, center, body))
  }
}

// What becomes of the chains that start from an object and from a center.
pub type Route =
  | joined(up: List<Link>, down: List<Link>)   // They meet, after these links.
  | apart(object_top: Body, center_top: Body)  // They stop at these bodies, without meeting.

pub fn route(links: [Link], object: Body, center: Body) -> Route {
  proved require has_top(links, object) and has_top(links, center)
  claim if result is :joined(up, down) { is_route(links, object, center, up, down) }

  // If there's a route it's the one taken, whatever other links are missing.
  claim every up: List<Link> {
    every down: List<Link> {
      if is_route(links, object, center, up, down) { identical(result, Route.joined(up, down)) }
    }
  }

  // A link is reported missing just when no body is above both.
  claim (result is :apart(_, _)) == are_apart(links, object, center)
  claim if result is :apart(object_top, center_top) {
    is_top(links, object, object_top) and is_top(links, center, center_top)
  }

  object_chain = climb(links, object)
  center_chain = climb(links, center)
  above_object = [object] + object_chain.map(link => link.center)
  above_center = [center] + center_chain.map(link => link.center)
  proof whole_chain_has_every_body(links, object, object_chain)
  proof whole_chain_has_every_body(links, center, center_chain)
  proof whole_chain_reaches_top(links, object, object_chain)
  proof whole_chain_reaches_top(links, center, center_chain)
  prove every body: Body { above_object.has(body) == leads_to(links, object, body) }
  prove every body: Body { above_center.has(body) == leads_to(links, center, body) }
  (some(i), some(j)) = (
    above_object.find_where(body => above_center.has(body)),
    above_center.find_where(body => above_object.has(body)),
  ) else return :apart(above_object[object_chain.size], above_center[center_chain.size])

  prove is_approach(links, object, object_chain[..i], center)
    and end_of(object, object_chain[..i]) == above_object[i]
  prove is_approach(links, center, center_chain[..j], object)
    and end_of(center, center_chain[..j]) == above_center[j]
  joined = Route.joined(object_chain[..i], center_chain[..j])
  proof approaches_meet(links, object, center, object_chain[..i], center_chain[..j])
  proof route_is_unique(links, object, center, joined)
  joined
}

// Adds a chain's offsets from its first link on, rounding as 64-bit numbers do.
spec fn sum_of(chain: [Link]) -> Vector {
  last = chain.last() else return Vec3.zero()
  sum_of(chain[..chain.size - 1]) + last.offset
}

fn total_offset(chain: [Link]) -> Vector {
  claim identical(result, sum_of(chain))

  var total: Vector = Vec3.zero()
  for link in chain { total += link.offset }
  total
}

// Adds a chain's velocities in the same order as its offsets.
spec fn velocity_of(chain: [Link]) -> Vector {
  last = chain.last() else return Vec3.zero()
  velocity_of(chain[..chain.size - 1]) + last.velocity
}

fn total_velocity(chain: [Link]) -> Vector {
  claim identical(result, velocity_of(chain))

  var total: Vector = Vec3.zero()
  for link in chain { total += link.velocity }
  total
}

pub data Query { object: Body, center: Body, at: Time }

// The route between a query's bodies, once the oldest link of any loop above them has given way.
pub fn route_for(take links: List<Link>, query: Query) -> Route {
  route(without_loops(links, query.object, query.center), query.object, query.center)
}

pub data State { time: Time, position: Vector, velocity: Vector }

// A position or a state, or else why there's none.
pub type Answer<T> =
  | found(T)
  | missing_link(object_top: Body, center_top: Body)
  | too_far   // The position is too large for 64-bit numbers.
  | too_fast  // The position isn't, but a state's velocity is.

pub fn Route.position(self) -> Answer<Vector> {
  match self {
    :joined(up, down) => {
      offset = total_offset(up) - total_offset(down)
      if offset.is_finite() { :found(offset) } else { :too_far }
    }
    :apart(object_top, center_top) => :missing_link(object_top, center_top)
  }
}

pub fn Route.state(self, time: Time) -> Answer<State> {
  match self {
    :joined(up, down) => {
      :found(offset) = @position() else return :too_far
      velocity = total_velocity(up) - total_velocity(down)
      if velocity.is_finite() {
        :found(State { time, position: offset, velocity })
      } else {
        :too_fast
      }
    }
    :apart(object_top, center_top) => :missing_link(object_top, center_top)
  }
}

// The position is the sum of the links on the way up, less those on the way down.
pub spec fn is_sum_of_links(links: [Link], object: Body, center: Body, offset: Vector) -> Bool {
  any up: List<Link> {
    any down: List<Link> {
      is_route(links, object, center, up, down) and identical(offset, sum_of(up) - sum_of(down))
    }
  }
}

// This and `state` say what a file's answers are. The commands get the same from an Index, sooner.
pub fn position(segments: [Segment], query: Query) -> Answer<Vector> {
  spec links = without_loops(links_at(segments, query.at), query.object, query.center)

  // Every position is the sum of the links between the two bodies.
  claim if result is :found(offset) {
    offset.is_finite() and is_sum_of_links(links, query.object, query.center, offset)
  }

  // Every such sum is given, unless it overflows.
  claim every sum: Vector {
    if is_sum_of_links(links, query.object, query.center, sum) {
      identical(result, if sum.is_finite() { Answer.found(sum) } else { Answer<Vector>.too_far })
    }
  }

  // A link is reported missing just when no body is above both, and the tops are where links end.
  claim (result is :missing_link(_, _)) == are_apart(links, query.object, query.center)
  claim if result is :missing_link(object_top, center_top) {
    is_top(links, query.object, object_top) and is_top(links, query.center, center_top)
  }

  claim terminates

  route_for(links_at(segments, query.at), query).position()
}

// Whatever a file had before, the segment added last says where its object is from its center.
pub proof fn last_added_gives_the_position(older: [Segment], added: Segment, at: Time) {
  require older.size < Size.max_items() and added.span.start <= at <= added.span.end

  // The zeros change only the sign of a zero.
  spec offset = Vec3.zero() + added.position(at) - Vec3.zero()
  claim identical(
    position(older + [added], Query { object: added.object, center: added.center, at }),
    if offset.is_finite() { Answer.found(offset) } else { Answer<Vector>.too_far },
  )

  spec link = Link {
    object: added.object,
    center: added.center,
    offset: added.position(at),
    velocity: added.velocity(at),
  }

  last_link_is_the_route(links_at(older + [added], at), link)
  prove identical(sum_of([link]) - sum_of([]), offset)
}

pub fn state(segments: [Segment], query: Query) -> Answer<State> {
  spec links = without_loops(links_at(segments, query.at), query.object, query.center)

  // A state has just the position that `position` gives, or is refused for the same reason.
  claim match result {
    :found(found) => found.time == query.at
      and identical(position(segments, query), Answer.found(found.position))
      and found.velocity.is_finite()
    :missing_link(object_top, center_top) =>
      position(segments, query) == :missing_link(object_top, center_top)
    :too_far => position(segments, query) is :too_far
    :too_fast => position(segments, query) is :found(_)
  }

  // The velocity is added along the same links. The state is given unless either sum overflows.
  claim every up: List<Link> {
    every down: List<Link> {
      if is_route(links, query.object, query.center, up, down) {
        if result is :found(found) {
          identical(found.velocity, velocity_of(up) - velocity_of(down))
        } else {
          not (sum_of(up) - sum_of(down)).is_finite()
            or not (velocity_of(up) - velocity_of(down)).is_finite()
        }
      }
    }
  }

  claim terminates

  route_for(links_at(segments, query.at), query).state(query.at)
}

// The segment added last gives its object's velocity too, so a fit's velocities come back.
pub proof fn last_added_gives_the_state(older: [Segment], added: Segment, at: Time) {
  require older.size < Size.max_items() and added.span.start <= at <= added.span.end

  spec offset = Vec3.zero() + added.position(at) - Vec3.zero()
  spec velocity = Vec3.zero() + added.velocity(at) - Vec3.zero()
  claim if offset.is_finite() and velocity.is_finite() {
    identical(
      state(older + [added], Query { object: added.object, center: added.center, at }),
      Answer.found(State { time: at, position: offset, velocity }),
    )
  }

  if link_at(added, at) is some(link) {
    last_link_is_the_route(links_at(older + [added], at), link)
    prove identical(sum_of([link]) - sum_of([]), offset)
    prove identical(velocity_of([link]) - velocity_of([]), velocity)
    last_added_gives_the_position(older, added, at)
  }
}
