// A segment is the path of an object, measured from a center, over a span of time.
import ./bodies { Body }
import ./pieces { Piece, Vector }
import ./times { Span, Time }

// The pieces may reach beyond the span, but the segment gives no position there.
pub type Segment {
  pub readonly object: Body,
  pub readonly center: Body,
  pub readonly span: Span,
  pub readonly pieces: List<Piece>,
}
  claim @object != @center
  claim @pieces.size > 0
  claim @pieces[0].span.start <= @span.start and @span.end <= @pieces[@pieces.size - 1].span.end
  claim every i in 1..@pieces.size { @pieces[i - 1].span.end == @pieces[i].span.start }

// Returns none unless the bodies differ, and the pieces lie end to end over the whole span.
pub fn Segment.of(
  take object: Body,
  take center: Body,
  span: Span,
  take pieces: List<Piece>,
) -> Segment? {
  // It refuses nothing that a segment could hold.
  claim every segment: Segment {
    if segment.object == object
        and segment.center == center
        and segment.span == span
        and identical(segment.pieces, pieces) {
      identical(result, some(segment))
    }
  }

  if object == center or pieces.is_empty() { return none }
  if span.start < pieces[0].span.start or pieces[pieces.size - 1].span.end < span.end {
    return none
  }

  for i in 1..pieces.size {
    if pieces[i - 1].span.end != pieces[i].span.start { return none }
  }

  Segment { object, center, span, pieces }
}

// Where two pieces meet, the later one is used.
fn Segment.piece_index(self, at: Time) -> Int {
  proved require @span.has(at)
  claim 0 <= result < @pieces.size
  claim @pieces[result].span.has(at)
  claim result == @pieces.size - 1 or at < @pieces[result].span.end

  @pieces.partition_point(piece => piece.span.start <= at) - 1
}

pub fn Segment.position(self, at: Time) -> Vector {
  // Nothing in the program uses a segment outside its span.
  proved require @span.has(at)

  @pieces[@piece_index(at)].position(at)
}

pub fn Segment.velocity(self, at: Time) -> Vector {
  proved require @span.has(at)

  // One piece gives both the position and the velocity, even at a join.
  claim any piece in @pieces {
    piece.span.has(at)
      and identical(@position(at), piece.position(at))
      and identical(result, piece.velocity(at))
  }

  @pieces[@piece_index(at)].velocity(at)
}

// This searches for the piece only once.
pub fn Segment.position_and_velocity(self, at: Time) -> (Vector, Vector) {
  proved require @span.has(at)
  claim identical(result, (@position(at), @velocity(at)))

  piece = @pieces[@piece_index(at)]
  (piece.position(at), piece.velocity(at))
}

// Returns the part of the segment that's in a range. The pieces at its ends are kept whole, since a
// shorter piece would need other coefficients.
pub fn Segment.clipped(self, range: Span) -> Segment? {
  claim (result is none) == (@span.overlap(range) is none)
  claim if result is some(part) {
    part.object == @object and part.center == @center and part.span == @span.overlap(range)
  }

  // Coefficients are copied, and never worked out again.
  claim if result is some(part) {
    identical(part.pieces[..], @pieces[@piece_index(part.span.start)..=@piece_index(part.span.end)])
  }

  span = try @span.overlap(range)
  pieces = @pieces[@piece_index(span.start)..=@piece_index(span.end)]
  Segment { object: @object, center: @center, span, pieces }
}

pub proof fn clipping_keeps_states(whole: Segment, range: Span, at: Time) {
  require whole.span.has(at) and range.has(at)
  claim whole.clipped(range) is some(part)
    and identical(part.position(at), whole.position(at))
    and identical(part.velocity(at), whole.velocity(at))

  pieces_are_in_order(whole, whole.pieces.size)
}

proof fn pieces_are_in_order(segment: Segment, count: Int) {
  require 0 <= count <= segment.pieces.size
  claim every i in 0..count {
    every j in 0..i { segment.pieces[j].span.end <= segment.pieces[i].span.start }
  }

  if count > 0 { pieces_are_in_order(segment, count - 1) }
}
