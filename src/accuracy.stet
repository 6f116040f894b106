// Measures how far a fit is from its points, and guesses how far off it may be between them.
import ./estimates { estimate }
import ./pieces { distance }
import ./segments { Segment }
import ./times { Span, Time }
import ./tracks { Track }

pub fn largest_error(track: Track, segment: Segment) -> F64 {
  proved require every point in track.points { segment.span.has(point.time) }

  var largest = 0.0
  for point in track.points {
    largest = max(largest, distance(segment.position(point.time), point.position))
  }

  largest
}

// Returns none if the track has no velocities.
pub fn largest_velocity_error(track: Track, segment: Segment) -> F64? {
  proved require every point in track.points { segment.span.has(point.time) }

  velocities = try track.velocities
  var largest = 0.0
  for i, point in track.points {
    largest = max(largest, distance(segment.velocity(point.time), velocities.values[i]))
  }

  largest
}

// Estimates err on the safe side, so a doubt of a few tolerances is no reason to warn.
const doubt_to_warn_of = 10.0

// Wrong velocities bend the path into an S, which crosses the true one halfway between the points.
// So with velocities, this looks at the thirds in place of the middle.
fn doubt_between(track: Track, segment: Segment, span: Span) -> F64 {
  proved require segment.span.has(span.start) and segment.span.has(span.end)

  parts = if track.velocities is none { 2 } else { 3 }
  var largest = 0.0
  for part in 1..parts {
    at = Time(Int(span.start) + (Int(span.end) - Int(span.start)) * part / parts)
    guess = estimate(track, at)
    doubt = distance(segment.position(at), guess.position) + guess.uncertainty
    if doubt > largest { largest = doubt }
  }

  largest
}

// How far off the path may be, in kilometers, between the two points at the span's ends.
pub data Doubt { span: Span, amount: F64 }

// The tolerance only binds the fit at the points. This finds the two that it's most likely to be
// far off between, if that's worth a warning.
pub fn serious_doubt(track: Track, segment: Segment, tolerance: F64) -> Doubt? {
  proved require every point in track.points { segment.span.has(point.time) }

  var worst = Doubt { span: track.span_between(0, 1), amount: 0.0 }
  for i in 1..track.points.size {
    span = track.span_between(i - 1, i)
    amount = doubt_between(track, segment, span)
    if amount > worst.amount { worst = Doubt { span, amount } }
  }

  if worst.amount <= doubt_to_warn_of * tolerance { none } else { worst }
}
