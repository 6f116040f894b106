import vectors { vec3 }
import ./samples { body, orbit, track_of }
import ./times { Time }
import ./tracks { Point }

fn fit_sail(track: Track, tolerance: Tolerance, max_degree: Degree = 12) -> Segment {
  fit(body("sail"), body("earth"), track, Limits { tolerance, max_degree })
}

data Step { wait: u32, x: i16, y: i16, z: i16 }

test "any points can be fitted, however wild or uneven" (steps: [Step], max_degree: Degree) {
  var points = List<Point>(), tick = 0
  for step in steps + [Step { wait: 0, x: 1, y: 2, z: 3 }; 2] {
    tick += Int(step.wait) + 1
    points.push(Point { time: Time(tick), position: vec3(F64(step.x), F64(step.y), F64(step.z)) })
  }

  segment = fit_sail(try Track.of(points), 0.001, max_degree)
  expect points.all(point => (segment.position(point.time) - point.position).length() <= 0.001)
  expect segment.pieces.all(piece => piece.coefficients.size <= max_degree + 1)
}

test "an orbit takes far fewer coefficients than points, and fewer still if it may be rough" {
  track = track_of(List.filled_by(2000, i => i * 10), orbit)
  fine = fit_sail(track, 0.001).pieces.sum(piece => piece.coefficients.size)
  rough = fit_sail(track, 10.0).pieces.sum(piece => piece.coefficients.size)
  expect rough < fine < 100
}

test "a span is divided at a sharp turn" {
  track = track_of(List.filled_by(201, i => i), tick => vec3(F64((tick - 100).abs()), 0.0, 0.0))
  expect fit_sail(track, 0.001).pieces.map(piece => (Int(piece.span.end), piece.coefficients.size))
    == [(100, 2), (200, 2)]
}

test "a tolerance that rounding alone breaks is refused" {
  expect fit_sail(track_of(List.filled_by(50, i => i * 10), orbit), 1e-20) fails TooPrecise { .. }
  huge = track_of([-1, 1], tick => vec3(F64(tick) * F64.max_value(), 0.0, 0.0))
  expect fit_sail(huge, 1.0) fails TooPrecise { .. }
}
