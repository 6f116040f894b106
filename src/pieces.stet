// A piece is a Chebyshev series for x, y and z over a span of time.
import vectors { Vec3 }
import ./times { Span, Time, seconds_between }

// In kilometers, or for a velocity, in kilometers per second.
pub type Vector = Vec3<F64>

// Unlike `length`, this takes no squares, which could overflow or vanish.
pub fn distance(a: Vector, b: Vector) -> F64 { (a.x - b.x).hypot(a.y - b.y).hypot(a.z - b.z) }

// `coefficients[k]` multiplies the Chebyshev polynomial of degree k. The limits are those of the
// file, so that no piece can be saved that wouldn't read back.
pub data Piece { span: Span, coefficients: List<Vector> }
  where span.start < span.end
    and 0 < coefficients.size <= u32.max_value()
    and coefficients.all(coefficient => coefficient.is_finite())

// Maps a span's times onto -1 to 1, where Chebyshev polynomials are used.
pub fn scaled_time(span: Span, at: Time) -> F64 {
  require span.start < span.end

  elapsed = Int(at) - Int(span.start)
  remaining = Int(span.end) - Int(at)
  F64(elapsed - remaining) / F64(elapsed + remaining)
}

// How many seconds it takes for a span's scaled time to rise by 1.
pub fn time_scale(span: Span) -> F64 { seconds_between(span.start, span.end) / 2.0 }

// Sums the series by Clenshaw's recurrence.
pub fn Piece.position(self, at: Time) -> Vector {
  // Nothing in the program extrapolates a piece.
  proved require @span.has(at)

  x = scaled_time(@span, at)
  var next: Vector = Vec3.zero(), after_next: Vector = Vec3.zero()
  for coefficient in reverse @coefficients[1..] {
    current = coefficient + next * (2.0 * x) - after_next
    after_next = next
    next = current
  }

  @coefficients[0] + (next * x - after_next)
}

// The derivative at x of `scale` times the series. That of T[k] is k U[k - 1], where U is the
// Chebyshev polynomial of the second kind, which Clenshaw's recurrence sums too.
fn Piece.slope(self, x: F64, scale: F64) -> Vector {
  var next: Vector = Vec3.zero(), after_next: Vector = Vec3.zero()
  for degree in reverse 1..@coefficients.size {
    current = @coefficients[degree] * (F64(degree) * scale) + next * (2.0 * x) - after_next
    after_next = next
    next = current
  }

  next
}

// No series overflows on the way to its slope once it's divided by this.
const headroom = 2.0.powi(128)

// The rate of change of `position`. It's only infinite if it's too large for 64-bit numbers.
pub fn Piece.velocity(self, at: Time) -> Vector {
  proved require @span.has(at)

  x = scaled_time(@span, at)
  velocity = @slope(x, 1.0) / time_scale(@span)
  if velocity.is_finite() { return velocity }

  @slope(x, 1.0 / headroom) / time_scale(@span) * headroom
}
