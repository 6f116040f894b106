import vectors { vec3 }

type Tick = Int where 0 <= it <= 1000

test "a series matches the definition by cosines" (terms: [(i8, i8, i8)], tick: Tick) {
  coefficients = [vec3(1.0, 2.0, 3.0)] + terms.map(((x, y, z)) => vec3(F64(x), F64(y), F64(z)))
  angle = (F64(tick) / 500.0 - 1.0).acos()
  var expected = vec3(0.0, 0.0, 0.0)
  for degree, coefficient in coefficients { expected += coefficient * (F64(degree) * angle).cos() }

  piece = Piece { span: Span { start: Time(7000), end: Time(8000) }, coefficients }
  expect (piece.position(Time(7000 + tick)) - expected).length() < 1e-7
}

test "a span's ends scale to exactly -1 and 1" (span: Span) {
  if span.start == span.end { return }
  expect scaled_time(span, span.start) == -1.0 and scaled_time(span, span.end) == 1.0
}

test "a distance counts every axis, at any scale" {
  scale = each(1.0, 1e-200, 1e200)
  found = distance(vec3(1.0, 1.0, 1.0) * scale, vec3(3.0, -2.0, 7.0) * scale)
  expect (found / scale - 7.0).abs() < 1e-12
}

test "a velocity matches the derivative of the cosines, up to the ends" (
  terms: [(i8, i8, i8); 12],
  tick: Tick,
) {
  coefficients = [vec3(1.0, 2.0, 3.0)] + terms.map(((x, y, z)) => vec3(F64(x), F64(y), F64(z)))
  piece = Piece { span: Span { start: Time(0), end: Time(1_000_000_000) }, coefficients }
  for second in [0, tick, 1000] {
    x = F64(second) / 500.0 - 1.0
    var expected = vec3(0.0, 0.0, 0.0)
    for degree, coefficient in coefficients {
      k = F64(degree)
      ratio = if x.abs() == 1.0 {
        k * x.powi(degree + 1)
      } else {
        (k * x.acos()).sin() / x.acos().sin()
      }

      expected += coefficient * (k * ratio / 500.0)
    }

    expect (piece.velocity(Time(second * 1_000_000)) - expected).length() < 1e-9
  }
}

test "a velocity only overflows if it's too large itself" {
  coefficients: List<Vector> = [Vec3.zero(), Vec3.zero(), vec3(1e308, 0.0, 0.0)]
  slow = Piece { span: Span { start: Time(0), end: Time(16_000_000) }, coefficients }
  expect slow.velocity(Time(0)) == vec3(-5e307, 0.0, 0.0)

  fast = Piece { span: Span { start: Time(0), end: Time(2) }, coefficients }
  expect fast.velocity(Time(1)) == Vec3.zero()
  expect not fast.velocity(Time(2)).is_finite()
}
