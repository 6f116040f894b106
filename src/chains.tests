import vectors { vec3 }
import ./pieces { Piece }
import ./samples {
  Sketch, Tick, between, body, each_way_to_link, every_query, moving_piece, segment_of, segments_of,
  still_segment,
}

fn ask(segments: [Segment], object: Str, center: Str, tick: Int) -> Answer<Vector> {
  position(segments, Query { object: body(object), center: body(center), at: Time(tick) })
}

fn at_x(x: F64) -> Answer<Vector> { :found(vec3(x, 0.0, 0.0)) }

fn solar_system() -> List<Segment> {
  [
    still_segment("sail", "earth", 0, 30, 1.0),
    still_segment("moon", "earth", 0, 30, 20.0),
    still_segment("earth", "sun", 0, 10, 300.0),
    still_segment("mars", "sun", 0, 30, 4000.0),
  ]
}

test "links are added on the way up, and subtracted on the way down" {
  expect ask(solar_system(), "sail", "sun", 5) == at_x(301.0)
  expect ask(solar_system(), "sun", "sail", 5) == at_x(-301.0)
  expect ask(solar_system(), "sail", "mars", 5) == at_x(-3699.0)
  expect ask(solar_system(), "sail", "sail", 5) == at_x(0.0)
}

test "only the links between the two bodies are needed" {
  expect ask(solar_system(), "sail", "moon", 11) == at_x(-19.0)
  expect ask(solar_system(), "sail", "mars", 11) == :missing_link(body("earth"), body("sun"))
}

test "a newer segment wins over all of its span, even with another center" {
  segments = solar_system() + [still_segment("sail", "moon", 10, 20, 2.0)]
  expect [9, 10, 20, 21].map(tick => ask(segments, "sail", "earth", tick))
    == [1.0, 22.0, 22.0, 1.0].map(at_x)
}

test "an older segment doesn't stand in when the newer one's center is missing" {
  segments = solar_system() + [still_segment("sail", "comet", 0, 30, 2.0)]
  expect ask(segments, "sail", "earth", 5) == :missing_link(body("comet"), body("sun"))
}

test "in a loop, the oldest link gives way" {
  segments = solar_system() + [still_segment("sun", "earth", 0, 10, -299.0)]
  expect ask(segments, "sail", "moon", 5) == at_x(-19.0)
  expect ask(segments, "sail", "mars", 5) == at_x(-3700.0)
}

test "a sum that overflows isn't a position" {
  segments = [still_segment("a", "b", 0, 1, 1e308), still_segment("b", "c", 0, 1, 1e308)]
  expect ask(segments, "a", "c", 0) == :too_far
}

test "a velocity is the winning segment's, even at the edges of an override" {
  segments = [
    segment_of("sail", "earth", moving_piece(0, 4_000_000, 3.0)),
    segment_of("sail", "earth", moving_piece(1_000_000, 2_000_000, -5.0)),
  ]
  states = [0, 999_999, 1_000_000, 2_000_000, 2_000_001, 4_000_000].filter_map(tick => {
    query = Query { object: body("sail"), center: body("earth"), at: Time(tick) }
    if state(segments, query) is :found(found) { found } else { none }
  })

  expect states.map(found => found.velocity.x) == [3.0, 3.0, -5.0, -5.0, 3.0, 3.0]
}

test "a velocity that overflows costs only the states that need it" {
  dash = Piece { span: between(0, 2), coefficients: [Vec3.zero(), vec3(1e308, 0.0, 0.0)] }
  segments = [
    segment_of("a", "b", moving_piece(0, 2, 1e308)),
    segment_of("b", "c", moving_piece(0, 2, 1e308)),
    segment_of("c", "d", dash),
  ]
  (object, center, has_state) = each(("a", "b", true), ("a", "c", false), ("c", "d", false))
  query = Query { object: body(object), center: body(center), at: Time(1) }
  expect position(segments, query) == at_x(0.0)
  answer = state(segments, query)
  expect if has_state { answer is :found(_) } else { answer is :too_fast }
}

// A plain model of which links win. From the newest back, it takes each object's first link, unless
// those that it has taken already join that link's two bodies.
fn winning_links(segments: [Segment], at: Time) -> List<Link> {
  var winners = List<Link>(), objects = List<Body>()
  for segment in reverse segments {
    if not (segment.span.start <= at <= segment.span.end) or objects.has(segment.object) {
      continue
    }

    objects.push(segment.object)
    if walks_between(winners, segment.object, segment.center).is_empty() {
      winners.push(Link {
        object: segment.object,
        center: segment.center,
        offset: segment.position(at),
        velocity: segment.velocity(at),
      })
    }
  }

  winners
}

// The bodies that a walk passes, and where its first body is and how it moves from its last.
data Walk { bodies: List<Body>, offset: Vector = Vec3.zero(), velocity: Vector = Vec3.zero() }

fn Walk.then(self, next: Body, offset: Vector, velocity: Vector) -> Walk {
  Walk { bodies: @bodies + [next], offset: @offset + offset, velocity: @velocity + velocity }
}

// A plain model, which knows nothing of chains. It tries every way to walk from the object to the
// center, taking links in either direction and passing no body twice.
fn walks_between(links: [Link], object: Body, center: Body) -> List<Walk> {
  var walks = List<Walk>(), pending: List<Walk> = [Walk { bodies: [object] }]
  while pending.pop() is some(walk) {
    here = walk.bodies[walk.bodies.size - 1]
    if here == center {
      walks.push(walk)
      continue
    }

    for link in links {
      if link.object == here and not walk.bodies.has(link.center) {
        pending.push(walk.then(link.center, link.offset, link.velocity))
      }

      if link.center == here and not walk.bodies.has(link.object) {
        pending.push(walk.then(link.object, -link.offset, -link.velocity))
      }
    }
  }

  walks
}

// The last new body that's reached by following links from `start`.
fn top_above(links: [Link], start: Body) -> Body {
  var passed: List<Body> = [start]
  for _ in links {
    for link in links {
      if link.object == passed.last() { _ = passed.push_unique(link.center) }
    }
  }

  passed[passed.size - 1]
}

fn check_every_pair(segments: [Segment], tick: Int) {
  links = winning_links(segments, Time(tick))
  for query in every_query(tick) {
    (answer, moving) = (position(segments, query), state(segments, query))
    match walks_between(links, query.object, query.center)[..] {
      [] => {
        (object_top, center_top) = (top_above(links, query.object), top_above(links, query.center))
        expect answer == :missing_link(object_top, center_top)
        expect moving == :missing_link(object_top, center_top)
      }
      [walk] => {
        expect answer is :found(offset) and (offset - walk.offset).length() < 1e-9
        expect moving is :found(found)
          and answer == :found(found.position)
          and (found.velocity - walk.velocity).length() < 1e-6  // These reach 10^8 km/s.
      }
      else => panic("the winning links form no loop")
    }
  }
}

test "positions match a plain model" (sketches: [Sketch], tick: Tick) {
  check_every_pair(segments_of(sketches), tick)
}

test "every way to link four bodies matches the model, loops and all" {
  check_every_pair(each_way_to_link(), 0)
}
