// A piece is a Chebyshev series for x, y and z over a span of time.
import vectors { Vec3 }
import ./times { Span, Time }

// In kilometers.
pub type Vector = Vec3<F64>

// Unlike `length`, this takes no squares, which could overflow or vanish.
pub fn distance(a: Vector, b: Vector) -> F64 { (a.x - b.x).hypot(a.y - b.y).hypot(a.z - b.z) }

// `coefficients[k]` multiplies the Chebyshev polynomial of degree k. The limits are those of the
// file, so that no piece can be saved that wouldn't read back.
pub data Piece { span: Span, coefficients: List<Vector> }
  where span.start < span.end
    and 0 < coefficients.size <= u32.max_value()
    and coefficients.all(coefficient => coefficient.is_finite())

// Maps a span's times onto -1 to 1, where Chebyshev polynomials are used.
pub fn scaled_time(span: Span, at: Time) -> F64 {
  require span.start < span.end

  elapsed = Int(at) - Int(span.start)
  remaining = Int(span.end) - Int(at)
  F64(elapsed - remaining) / F64(elapsed + remaining)
}

// Sums the series by Clenshaw's recurrence.
pub fn Piece.position(self, at: Time) -> Vector {
  // Nothing in the program extrapolates a piece.
  proved require @span.has(at)

  x = scaled_time(@span, at)
  var next: Vector = Vec3.zero(), after_next: Vector = Vec3.zero()
  for coefficient in reverse @coefficients[1..] {
    current = coefficient + next * (2.0 * x) - after_next
    after_next = next
    next = current
  }

  @coefficients[0] + (next * x - after_next)
}
