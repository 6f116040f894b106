import vectors { vec3 }
import ./samples { Name, Sketch, Tick, body, segments_of, still_segment }

fn ask(segments: [Segment], object: Str, center: Str, tick: Int) -> Answer {
  position(segments, Query { object: body(object), center: body(center), at: Time(tick) })
}

fn at_x(x: F64) -> Answer { :found(vec3(x, 0.0, 0.0)) }

fn solar_system() -> List<Segment> {
  [
    still_segment("sail", "earth", 0, 30, 1.0),
    still_segment("moon", "earth", 0, 30, 20.0),
    still_segment("earth", "sun", 0, 10, 300.0),
    still_segment("mars", "sun", 0, 30, 4000.0),
  ]
}

test "links are added on the way up, and subtracted on the way down" {
  expect ask(solar_system(), "sail", "sun", 5) == at_x(301.0)
  expect ask(solar_system(), "sun", "sail", 5) == at_x(-301.0)
  expect ask(solar_system(), "sail", "mars", 5) == at_x(-3699.0)
  expect ask(solar_system(), "sail", "sail", 5) == at_x(0.0)
}

test "only the links between the two bodies are needed" {
  expect ask(solar_system(), "sail", "moon", 11) == at_x(-19.0)
  expect ask(solar_system(), "sail", "mars", 11) == :missing_link(body("earth"), body("sun"))
}

test "a newer segment wins over all of its span, even with another center" {
  segments = solar_system() + [still_segment("sail", "moon", 10, 20, 2.0)]
  expect [9, 10, 20, 21].map(tick => ask(segments, "sail", "earth", tick))
    == [1.0, 22.0, 22.0, 1.0].map(at_x)
}

test "an older segment doesn't stand in when the newer one's center is missing" {
  segments = solar_system() + [still_segment("sail", "comet", 0, 30, 2.0)]
  expect ask(segments, "sail", "earth", 5) == :missing_link(body("comet"), body("sun"))
}

test "a loop only stops the positions that would cross it" {
  segments = solar_system() + [still_segment("sun", "earth", 0, 10, -299.0)]
  expect ask(segments, "sail", "moon", 5) == at_x(-19.0)
  expect ask(segments, "sail", "mars", 5) == :ambiguous(body("earth"), body("sun"))
}

test "a sum that overflows isn't a position" {
  segments = [still_segment("a", "b", 0, 1, 1e308), still_segment("b", "c", 0, 1, 1e308)]
  expect ask(segments, "a", "c", 0) == :too_far
}

// A plain model. It returns the body at the top of a chain, and the position from it, or none for a
// loop.
fn from_top(segments: [Segment], name: Str, at: Time) -> (Text, Vector)? {
  var top: Text = name, total = vec3(0.0, 0.0, 0.0)
  for _ in Name.all {
    var winner = -1
    for i, segment in segments {
      if segment.object.name == top and segment.span.start <= at <= segment.span.end { winner = i }
    }

    if winner < 0 { return (top, total) }
    total += segments[winner].position(at)
    top = segments[winner].center.name
  }

  none
}

test "positions match a plain model" (sketches: [Sketch], tick: Tick) {
  segments = segments_of(sketches)
  for object in Name.all {
    for center in Name.all {
      answer = ask(segments, object.name, center.name, tick)
      match (
        from_top(segments, object.name, Time(tick)),
        from_top(segments, center.name, Time(tick)),
      ) {
        (some(a), some(b)) if a.0 == b.0 => {
          expect answer is :found(offset) and (offset - (a.1 - b.1)).length() < 1e-9
        }
        (some(a), some(b)) => { expect answer == :missing_link(body(a.0), body(b.0)) }
        (none, none) => if answer is :found(offset) {
          expect ask(segments, center.name, object.name, tick) == :found(offset * -1.0)
        }
        else => { expect answer is :missing_link(_, _) }
      }
    }
  }
}
