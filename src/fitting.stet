// Fits a track with pieces, halving each span until its points are within the tolerance.
import math { pi }
import ./bodies { Body }
import ./estimates { Estimate, estimate }
import ./least_squares { Degree, Target, VelocityTarget, shortest_series }
import ./pieces { Piece, distance }
import ./segments { Segment }
import ./times { Span, Time }
import ./tracks { Track, Velocities }

// In kilometers.
pub type Tolerance = F64 where it > 0.0 and it.is_finite(), "has to be a distance above 0"

// A tolerance for velocities comes with them, in the track.
pub data Limits { tolerance: Tolerance, max_degree: Degree }

// This moves the decimal point, since a division can round above the tolerance that a user types
// for the same number, as 1124.9 / 1e15 does for 1.1249e-12.
fn over_power_of_ten(number: F64, power: Int) -> F64 {
  (digits, exponent) = number.decimal_digits() else panic("a track is finite")
  F64.from_decimal(digits, exponent - power)
}

// The track's largest coordinate over 10^15. Below that, rounding alone makes good pieces miss
// their points, and the short ones that happen to hit them can be far off in between.
pub fn smallest_tolerance(track: Track) -> F64 { over_power_of_ten(track.largest_coordinate(), 15) }

pub fn smallest_velocity_tolerance(velocities: Velocities) -> F64 {
  proved require velocities.values.size > 0
    and every value in velocities.values { value.is_finite() }

  over_power_of_ten(velocities.largest_rate(), 12)
}

// What a tolerance is for.
pub table Quantity | tolerance_name: Str  | unit: Str {
  position         | "tolerance"          | "km"
  velocity         | "velocity tolerance" | "km/s"
}

pub data BelowLimit { quantity: Quantity, smallest: F64 }

pub BelowLimit is Shown {
  // The number has all its digits, so that it passes when it's typed back.
  fn text(self) -> Text {
    limit = "{@smallest} {@quantity.unit}"
    "the {@quantity.tolerance_name} is too fine: the smallest that this table allows is {limit}"
  }
}

// Even a piece for just two points missed them, by rounding alone.
pub data TooPrecise { span: Span, has_velocities: Bool }

pub TooPrecise is Shown {
  fn text(self) -> Text {
    other = if @has_velocities { " or the velocity tolerance" } else { "" }
    "the tolerance{other} is finer than 64-bit numbers can hold from {@span.start} to {@span.end}"
  }
}

spec fn fits(piece: Piece, track: Track, tolerance: F64) -> Bool {
  every point in track.points {
    if piece.span.has(point.time) {
      distance(piece.position(point.time), point.position) <= tolerance
    }
  }
}

spec fn fits_velocities(piece: Piece, track: Track) -> Bool {
  if track.velocities is some(given) {
    every i, velocity in given.values {
      if piece.span.has(track.points[i].time) {
        distance(piece.velocity(track.points[i].time), velocity) <= given.tolerance
      }
    }
  }
}

fn velocity_targets(track: Track, first: Int, last: Int) -> List<VelocityTarget> {
  velocities = track.velocities else return []
  List.filled_by(last - first + 1, i => VelocityTarget {
    time: track.points[first + i].time,
    velocity: velocities.values[first + i],
    allowance: velocities.tolerance,
  })
}

// Estimates at the span's Chebyshev nodes. A series that's near these can't swing between them.
fn guides(track: Track, span: Span, limits: Limits) -> List<Estimate> {
  length = Int(span.end) - Int(span.start)
  count = limits.max_degree + 1
  List.filled_by(count, node => {
    share = (1.0 - (pi * (F64(node) + 0.5) / F64(count)).cos()) / 2.0
    offset = (share * F64(length)).floor().to_int(0, length - 1) else panic("a share is below 1")
    estimate(track, Time(Int(span.start) + offset))
  })
}

// Fits one piece to the points from `first` to `last`, both included.
fn fit_piece(track: Track, first: Int, last: Int, limits: Limits) -> Piece? {
  require 0 <= first < last < track.points.size
  claim if result is some(piece) { fits(piece, track, limits.tolerance) }
  claim if result is some(piece) { fits_velocities(piece, track) }

  targets = track.points[first..=last].map(point => {
    Target { time: point.time, position: point.position, allowance: limits.tolerance }
  })

  velocities = velocity_targets(track, first, last)
  span = track.span_between(first, last)
  estimates = guides(track, span, limits)
  var slack: F64 = limits.tolerance
  while slack.is_finite() {
    in_between = estimates.map(guide => {
      Target { time: guide.time, position: guide.position, allowance: slack + guide.uncertainty }
    })

    found = shortest_series(span, copy targets + in_between, limits.max_degree, velocities)
    if found is some(piece) { return piece }

    if last - first > 1 { break }

    // Two neighbors can't be divided any further, so the estimates between them have to give way.
    slack *= 4.0
  }

  none
}

// Neighboring pieces share the point where they meet, so they leave no time uncovered.
fn fit_pieces(track: Track, limits: Limits) -> List<Piece> {
  claim if succeeds {
    every piece in result {
      fits(piece, track, limits.tolerance) and fits_velocities(piece, track)
    }
  }

  var pieces = List<Piece>(), first = 0
  var pending_ends: List<Int> = [track.points.size - 1]
  while pending_ends.pop() is some(last) {
    if fit_piece(track, first, last, limits) is some(piece) {
      pieces.push(piece)
      first = last
    } else if last - first > 1 {
      pending_ends.extend([last, (first + last) / 2])
    } else {
      fail TooPrecise {
        span: track.span_between(first, last),
        has_velocities: track.velocities is not none,
      }
    }
  }

  pieces
}

// The segment covers the track and no time before or after it, and every supplied point comes back
// within the tolerance.
pub spec fn is_fit(segment: Segment, track: Track, tolerance: F64) -> Bool {
  segment.span.start == track.points[0].time
    and segment.span.end == track.points[track.points.size - 1].time
    and every point in track.points {
      segment.span.has(point.time)
        and distance(segment.position(point.time), point.position) <= tolerance
    }
}

// Every point has a velocity, which comes back within the tolerance.
pub spec fn is_velocity_fit(segment: Segment, track: Track, tolerance: F64) -> Bool {
  track.velocities is some(given) and every i, point in track.points {
    segment.span.has(point.time)
      and distance(segment.velocity(point.time), given.values[i]) <= tolerance
  }
}

pub fn fit(object: Body, center: Body, track: Track, limits: Limits) -> Segment {
  require object != center
  claim if succeeds { result.object == object and result.center == center }
  claim if succeeds { is_fit(result, track, limits.tolerance) }
  claim if succeeds { limits.tolerance >= smallest_tolerance(track) }
  claim if limits.tolerance >= smallest_tolerance(track) {
    never fails BelowLimit { quantity: :position, .. }
  }

  spec is_velocity_allowed = if track.velocities is some(given) {
    given.tolerance >= smallest_velocity_tolerance(given)
  } else {
    true
  }

  claim if succeeds { is_velocity_allowed }
  claim if is_velocity_allowed { never fails BelowLimit { quantity: :velocity, .. } }
  claim if succeeds and track.velocities is some(given) {
    is_velocity_fit(result, track, given.tolerance)
  }

  smallest = smallest_tolerance(track)
  if not (limits.tolerance >= smallest) { fail BelowLimit { quantity: :position, smallest } }
  if track.velocities is some(given) {
    limit = smallest_velocity_tolerance(given)
    if not (given.tolerance >= limit) { fail BelowLimit { quantity: :velocity, smallest: limit } }
  }

  span = track.span_between(0, track.points.size - 1)
  Segment.of(object, center, span, fit_pieces(track, limits))
    else panic("the pieces lie end to end over the track")
}
