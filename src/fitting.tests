import vectors { vec3 }
import ./pieces { Vector }
import ./samples {
  body, circle, moving_track, orbit, second, track_of, with_velocities, without_velocities,
}
import ./times { Time }
import ./tracks { Point }

fn fit_sail(track: Track, tolerance: Tolerance, max_degree: Degree = 12) -> Segment {
  fit(body("sail"), body("earth"), track, Limits { tolerance, max_degree })
}

data Step { wait: u32, x: i16, y: i16, z: i16 }

test "any points can be fitted, however wild or uneven" (steps: [Step], max_degree: Degree) {
  var points = List<Point>(), tick = 0
  for step in steps + [Step { wait: 0, x: 1, y: 2, z: 3 }; 2] {
    tick += Int(step.wait) + 1
    points.push(Point { time: Time(tick), position: vec3(F64(step.x), F64(step.y), F64(step.z)) })
  }

  segment = fit_sail(try Track.of(points), 0.001, max_degree)
  expect points.all(point => (segment.position(point.time) - point.position).length() <= 0.001)
  expect segment.pieces.all(piece => piece.coefficients.size <= max_degree + 1)
}

test "an orbit takes far fewer coefficients than points, and fewer still if it may be rough" {
  track = track_of(List.filled_by(2000, i => i * 10), orbit)
  fine = fit_sail(track, 0.001).pieces.sum(piece => piece.coefficients.size)
  rough = fit_sail(track, 10.0).pieces.sum(piece => piece.coefficients.size)
  expect rough < fine < 100
}

test "a span is divided at a sharp turn" {
  track = track_of(List.filled_by(201, i => i), tick => vec3(F64((tick - 100).abs()), 0.0, 0.0))
  expect fit_sail(track, 0.001).pieces.map(piece => (Int(piece.span.end), piece.coefficients.size))
    == [(100, 2), (200, 2)]
}

test "a tolerance that's finer than rounding is refused, even if the points can be hit exactly" {
  track = track_of(List.filled_by(50, i => i * 10), orbit)
  expect fit_sail(track, 1e-20) fails BelowLimit { quantity: :position, .. }
}

test "a tolerance that rounding alone breaks is refused" {
  lopsided = track_of([0, 10], tick => vec3(if tick == 0 { 1e9 } else { 1e-9 }, 0.0, 0.0))
  expect fit_sail(lopsided, 1e-20) fails BelowLimit { quantity: :position, .. }
  huge = track_of([-1, 1], tick => vec3(F64(tick) * F64.max_value(), 0.0, 0.0))
  expect fit_sail(huge, 1.0) fails BelowLimit { quantity: :position, .. }
  expect fit_sail(huge, 1e294) fails TooPrecise { .. }
}

test "the smallest tolerance has the largest coordinate's digits" {
  (x, smallest) = each(
    (1124.9, 1.1249e-12),
    (-149_597_870.700001, 1.49597870700001e-7),
    (F64.max_value(), 1.7976931348623157e293),
    (1e-308, 1e-323),
    (5e-324, 0.0),
    (-0.0, 0.0),
  )
  expect smallest_tolerance(track_of([0, 1], _ => vec3(x, 0.0, 0.0))) == smallest
}

// How far the fit strays from the true path, at any time.
fn largest_stray(ticks: [Int], tolerance: Tolerance, path: fn(Int) -> Vector) -> F64 {
  segment = fit_sail(track_of(ticks, path), tolerance)
  var largest = 0.0
  for tick in Int(segment.span.start)..=Int(segment.span.end) {
    largest = max(largest, (segment.position(Time(tick)) - path(tick)).length())
  }

  largest
}

test "an orbit is followed between its points" {
  spacing = each(10, 100, 300)
  expect largest_stray(List.filled_by(12_000 / spacing, i => i * spacing), 0.001, orbit) < 0.002
}

test "an orbit is followed across a few missing rows" {
  ticks = List.filled_by(200, i => i * 60).filter(tick => not (5900 < tick < 6300))
  expect largest_stray(ticks, 0.001, orbit) < 0.002
}

test "a sharp turn doesn't make the path swing between points" {
  turn = each(100, 300, 600, 900)
  ticks = List.filled_by(13, i => i * 100)
  segment = fit_sail(track_of(ticks, tick => vec3(F64((tick - turn).abs()), F64(tick), 0.0)), 0.001)
  for tick in 0..=1200 {
    // One point before a turn doesn't say what shape the path had there.
    allowed = if turn == 100 and tick < turn { 100.0 } else { 0.001 }
    expect (segment.position(Time(tick)).x - F64((tick - turn).abs())).abs() < allowed
  }
}

test "rounded points in bunches don't make the path swing between them" {
  // Rounding can tilt a bunch by 0.1 km a tick, which would bow the path by 25 km. A series that
  // just passes through these points strays by 900 million.
  ticks = [0, 1, 2, 3, 4, 5, 1000, 1001, 1002, 1003, 1004, 1005]
  expect largest_stray(ticks, 0.001, tick => vec3((F64(tick) * 7.377).round_to(1), 0.0, 0.0)) < 25.0
}

test "a degree that's too low for the tolerance still bends with the path" {
  // Straight lines between these points would stray by 3 km.
  segment = fit_sail(track_of(List.filled_by(21, i => i * 60), orbit), 0.001, 2)
  for tick in 0..=1200 {
    expect (segment.position(Time(tick)) - orbit(tick)).length() < 0.02
  }
}

type CubicOrMore = Int where 3 <= it <= 32

test "any velocities can be fitted too, however little they suit their points" (
  steps: [(Step, i8, i8, i8)],
  max_degree: CubicOrMore,
) {
  var points = List<Point>(), velocities = List<Vector>(), tick = 0
  for (step, vx, vy, vz) in steps + [(Step { wait: 0, x: 1, y: 2, z: 3 }, i8(4), i8(5), i8(6)); 2] {
    tick += Int(step.wait) + 1
    points.push(Point { time: Time(tick), position: vec3(F64(step.x), F64(step.y), F64(step.z)) })
    velocities.push(vec3(F64(vx), F64(vy), F64(vz)))
  }

  segment = fit_sail(with_velocities(points, velocities, 0.001), 0.001, max_degree)
  for i, point in points {
    expect (segment.position(point.time) - point.position).length() <= 0.001
    expect (segment.velocity(point.time) - velocities[i]).length() <= 0.001
  }

  expect segment.pieces.all(piece => piece.coefficients.size <= max_degree + 1)
}

test "a velocity's error is its length, and not its largest part" {
  still = track_of([0, 10], _ => vec3(0.0, 0.0, 0.0))
  drift = vec3(0.9, 0.9, 0.9)
  segment = fit_sail(with_velocities(still.points, [drift, drift], 1.0), 0.001)
  expect (segment.velocity(Time(0)) - drift).length() <= 1.0
}

test "a velocity tolerance that's too fine is refused" {
  points = track_of([0, 7], orbit).points
  moving = with_velocities(points, [vec3(1.0, 2.0, 3.0), vec3(0.0, -30.0, 29.0)], 2.9e-11)
  expect fit_sail(moving, 0.001) fails BelowLimit { quantity: :velocity, .. }

  // This is above the limit, but a leap's rounding swamps the crawl at its ends.
  crawling = with_velocities(points, List.filled(2, vec3(0.0, 0.0, 1e-40)), 1e-50)
  expect fit_sail(crawling, 0.001) fails TooPrecise { has_velocities: true, .. }
}

fn stray_from_circle(segment: Segment) -> F64 {
  var largest = 0.0
  for seconds in 0..=Int(segment.span.end) / 1_000_000 by 5 {
    largest = max(largest, (segment.position(second(seconds)) - circle(seconds).0).length())
  }

  largest
}

test "velocities hold a sparse circle within 20 meters all day" {
  track = moving_track(97, 900, circle)
  expect stray_from_circle(fit_sail(without_velocities(track), 0.001)) > 20.0
  expect stray_from_circle(fit_sail(track, 0.001, each(7, 12, 32))) < 0.02
}

test "a burn between two rows doesn't bend the path between any others" {
  track = moving_track(12, 100, t => {
    (vec3(F64((t - 550).abs()), F64(t), 0.0), vec3(F64((t - 550).sign()), 1.0, 0.0))
  })

  segment = fit_sail(track, 0.001)
  for t in 0..=1100 {
    allowed = if 500 < t < 600 { 26.0 } else { 0.001 }
    expect (segment.position(second(t)).x - F64((t - 550).abs())).abs() < allowed
  }
}

test "velocities near the largest number can be fitted" {
  track = moving_track(
    3,
    1,
    t => (vec3(0.0, 0.0, 0.0), vec3(1.5e302 / F64(t + 1), 7e301, 7e301)),
    tolerance: 1.5e290,
  )
  segment = fit_sail(track, 1.5e296)
  expect distance(segment.velocity(second(0)), vec3(1.5e302, 7e301, 7e301)) <= 1.5e290
}

test "rounded velocities don't spoil a path that its positions already pin down" {
  rounded = moving_track(
    200,
    each(60, 300),
    t => (circle(t).0, circle(t).1.map(v => v.round_to(2))),
    tolerance: 0.01,
  )
  segment = fit_sail(rounded, 0.001)
  expect stray_from_circle(segment) < 0.002
  expect segment.pieces.size == fit_sail(without_velocities(rounded), 0.001).pieces.size
}
