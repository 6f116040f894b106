import vectors { vec3 }
import ./fitting { Limits, fit }
import ./samples { body, orbit, track_of }
import ./times { Span }

fn warning_for(ticks: [Int]) -> Text? {
  track = track_of(ticks, orbit)
  limits = Limits { tolerance: 0.001, max_degree: 12 }
  fit_warning(track, fit(body("sail"), body("earth"), track, limits), limits.tolerance)
}

test "a long hole in a table gets a warning, and a full table doesn't" {
  ticks = List.filled_by(400, i => i * 60)
  expect warning_for(ticks) is none
  warning = try warning_for(ticks.filter(tick => tick <= 6000 or tick >= 18_000))
  expect warning.contains("at 1970-01-01T00:00:00.006Z and 1970-01-01T00:00:00.018Z")
}

test "printed positions read back exactly, as a table" (x: F64, y: F64, z: F64, span: Span) {
  position = vec3(x, y, z)
  if not position.is_finite() or span.start == span.end { return }

  extremes = vec3(-0.0, 5e-324, F64.max_value())
  points = [Point { time: span.start, position }, Point { time: span.end, position: extremes }]

  // This ignores only the sign of a zero. That isn't printed, and no sum of links is -0.
  expect tracks.parse(points_csv(points)).points == points
}

test "printed states read back exactly, as a table" (x: F64, y: F64, z: F64, span: Span) {
  (drawn, extremes) = (vec3(x, y, z), vec3(-0.0, 5e-324, F64.max_value()))
  if not drawn.is_finite() or span.start == span.end { return }

  text = states_csv([
    State { time: span.start, position: drawn, velocity: extremes },
    State { time: span.end, position: extremes, velocity: drawn },
  ])
  track = tracks.parse(text, velocity_tolerance: 1.0)
  expect track.points.map(point => point.position) == [drawn, extremes]
  expect (try track.velocities).values == [extremes, drawn] and track.span_between(0, 1) == span
}
