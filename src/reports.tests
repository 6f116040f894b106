import vectors { vec3 }
import ./fitting { fit }
import ./samples { body, circle, moving_track, orbit, track_of, without_velocities }

fn warning_of(track: Track, max_degree: Int = 12) -> Text? {
  limits = Limits { tolerance: 0.001, max_degree }
  fit_warning(track, fit(body("sail"), body("earth"), track, limits), limits)
}

fn warning_for(ticks: [Int]) -> Text? { warning_of(track_of(ticks, orbit)) }

test "a long hole in a table gets a warning, and a full table doesn't" {
  ticks = List.filled_by(400, i => i * 60)
  expect warning_for(ticks) is none
  warning = try warning_for(ticks.filter(tick => tick <= 6000 or tick >= 18_000))
  expect warning.contains("at 1970-01-01T00:00:00.006Z and 1970-01-01T00:00:00.018Z")
}

test "velocities settle the doubt about a sparse table, unless the degree is too low for it" {
  track = moving_track(97, 900, circle)
  expect warning_of(without_velocities(track)) is not none
  expect warning_of(track) is none
  expect warning_of(track, max_degree: 3) is not none

  line = moving_track(2, 900, t => (vec3(F64(t), 0.0, 0.0), vec3(1.0, 0.0, 0.0)))
  expect warning_of(line) is none
  expect warning_of(moving_track(2, 900, circle)) is not none
}

test "velocities in meters per second get a warning, even on a straight line" {
  (rows, spacing) = (each(2, 3, 97), each(10, 900))
  curved = moving_track(rows, spacing, t => (circle(t).0, circle(t).1 * 1000.0))
  straight = moving_track(rows, spacing, t => (vec3(F64(t), 0.0, 0.0), vec3(1000.0, 0.0, 0.0)))
  for track in [curved, straight] { expect warning_of(track) is not none }
}

test "printed positions read back exactly, as a table" (x: F64, y: F64, z: F64, span: Span) {
  position = vec3(x, y, z)
  if not position.is_finite() or span.start == span.end { return }

  extremes = vec3(-0.0, 5e-324, F64.max_value())
  points = [Point { time: span.start, position }, Point { time: span.end, position: extremes }]

  // This ignores only the sign of a zero. That isn't printed, and no sum of links is -0.
  expect tracks.parse(points_csv(points)).points == points
}

test "printed states read back exactly, as a table" (x: F64, y: F64, z: F64, span: Span) {
  (drawn, extremes) = (vec3(x, y, z), vec3(-0.0, 5e-324, F64.max_value()))
  if not drawn.is_finite() or span.start == span.end { return }

  text = states_csv([
    State { time: span.start, position: drawn, velocity: extremes },
    State { time: span.end, position: extremes, velocity: drawn },
  ])
  track = tracks.parse(text, velocity_tolerance: 1.0)
  expect track.points.map(point => point.position) == [drawn, extremes]
  expect (try track.velocities).values == [extremes, drawn] and track.span_between(0, 1) == span
}
