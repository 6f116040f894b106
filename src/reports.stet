// What the commands print.
import printf
import unicode
import ./chains { State }
import ./estimates { estimate }
import ./fitting { Limits }
import ./pieces { distance }
import ./segments { Segment }
import ./times { Span, Time }
import ./tracks { Point, Track }

pub fn fit_summary(track: Track, segment: Segment) -> Text {
  proved require every point in track.points { segment.span.has(point.time) }

  var largest_error = 0.0
  for point in track.points {
    largest_error = max(largest_error, distance(segment.position(point.time), point.position))
  }

  pieces = segment.pieces.size.with_noun("piece", "pieces")
  error = printf.format_double(largest_error, 'g', 3)
  fitted = "fitted {track.points.size.with_commas()} points with {pieces}"
  velocities = track.velocities else return "{fitted}; the largest error is {error} km\n"

  var largest_velocity_error = 0.0
  for i, point in track.points {
    miss = distance(segment.velocity(point.time), velocities.values[i])
    largest_velocity_error = max(largest_velocity_error, miss)
  }

  velocity_error = printf.format_double(largest_velocity_error, 'g', 3)
  "{fitted}; the largest errors are {error} km and {velocity_error} km/s\n"
}

// Estimates err on the safe side, so a doubt of a few tolerances is no reason to warn.
const doubt_to_warn_of = 10.0

// Wrong velocities bend the path into an S, which crosses the true one halfway between the points.
// So with velocities, this looks at the thirds in place of the middle.
fn doubt_between(track: Track, segment: Segment, span: Span) -> F64 {
  proved require segment.span.has(span.start) and segment.span.has(span.end)

  parts = if track.velocities is none { 2 } else { 3 }
  var largest = 0.0
  for part in 1..parts {
    at = Time(Int(span.start) + (Int(span.end) - Int(span.start)) * part / parts)
    guess = estimate(track, at)
    doubt = distance(segment.position(at), guess.position) + guess.uncertainty
    if doubt > largest { largest = doubt }
  }

  largest
}

// The tolerance only binds the fit at the points. This names the two points that it's most likely
// to be far off between, if there are any.
pub fn fit_warning(track: Track, segment: Segment, limits: Limits) -> Text? {
  proved require every point in track.points { segment.span.has(point.time) }

  var largest_doubt = 0.0, worst = track.span_between(0, 1)
  for i in 1..track.points.size {
    span = track.span_between(i - 1, i)
    doubt = doubt_between(track, segment, span)
    if doubt > largest_doubt {
      largest_doubt = doubt
      worst = span
    }
  }

  if largest_doubt <= doubt_to_warn_of * limits.tolerance { return none }
  amount = printf.format_double(largest_doubt, 'g', 2)
  "between the points at {worst.start} and {worst.end}, the path may be off by about {amount} km"
}

pub fn listing(segments: [Segment]) -> Text {
  var rows: List<List<Text>> = [["#", "object", "center", "start", "end", "pieces"]]
  for index, segment in segments {
    rows.push([
      "{index + 1}",
      segment.object.name,
      segment.center.name,
      "{segment.span.start}",
      "{segment.span.end}",
      "{segment.pieces.size}",
    ])
  }

  unicode.format_table(rows, [:right, :left, :left, :left, :left, :right])
}

// Numbers have all the digits that it takes to read them back exactly.
pub fn points_csv(points: [Point]) -> Text {
  var text = "time,x,y,z\n"
  for point in points {
    text.add("{point.time},{point.position.x},{point.position.y},{point.position.z}\n")
  }

  text
}

pub fn states_csv(states: [State]) -> Text {
  var text = "time,x,y,z,vx,vy,vz\n"
  for state in states {
    text.add("{state.time},{state.position.x},{state.position.y},{state.position.z}")
    text.add(",{state.velocity.x},{state.velocity.y},{state.velocity.z}\n")
  }

  text
}
