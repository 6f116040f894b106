import vectors { vec3 }
import ./samples { between }

fn on_x_axis(xs: [F64], allowance: F64) -> List<Target> {
  List.filled_by(xs.size, at => Target {
    time: Time(at),
    position: vec3(xs[at], 0.0, 0.0),
    allowance,
  })
}

test "a series is recovered from its own positions" (terms: [(i8, i8, i8); 6]) {
  span = between(0, 40)
  lower = terms.map(((x, y, z)) => vec3(F64(x), F64(y), F64(z)))
  original = Piece { span, coefficients: lower + [vec3(1.0, 0.0, 0.0)] }
  targets = List.filled_by(41, at => {
    Target { time: Time(at), position: original.position(Time(at)), allowance: 1e-9 }
  })

  found = try shortest_series(span, targets, 12)
  expect found.coefficients.size == 7
  for degree, coefficient in found.coefficients {
    expect distance(coefficient, original.coefficients[degree]) < 1e-9
  }
}

test "noise within the allowance takes no terms, and beyond it there's no fit" {
  zigzag = [4.0, 6.0, 4.0, 6.0]
  level = try shortest_series(between(0, 3), on_x_axis(zigzag, 1.1), 2)
  expect level.coefficients.size == 1 and (level.coefficients[0].x - 5.0).abs() < 1e-12
  expect shortest_series(between(0, 3), on_x_axis(zigzag, 0.5), 2) is none
}

test "a loose target doesn't pull the series off the strict ones" {
  var targets = on_x_axis([0.0, 6.0, 2.0], 0.001)
  targets[1].allowance = 10.0
  expect (try shortest_series(between(0, 2), targets, 2)).coefficients.size == 2
}

test "two points and their velocities are met, however far apart the allowances are" {
  (allowance, velocity_allowance) = each((1e-12, 1e-12), (1e-12, 1e300), (1e300, 1e-12))
  (start, end) = (Time(0), Time(4_000_000))
  targets = [
    Target { time: start, position: Vec3.zero(), allowance },
    Target { time: end, position: vec3(64.0, 0.0, 0.0), allowance },
  ]
  velocity_targets = [
    VelocityTarget { time: start, velocity: Vec3.zero(), allowance: velocity_allowance },
    VelocityTarget { time: end, velocity: vec3(48.0, 0.0, 0.0), allowance: velocity_allowance },
  ]

  found = try shortest_series(Span { start, end }, targets, 3, velocity_targets)
  if allowance == velocity_allowance {
    expect distance(found.position(Time(3_000_000)), vec3(27.0, 0.0, 0.0)) < 1e-12
  }
}
