import ./samples { between, body, moving_piece, still_piece }

fn sail_segment(span: Span, take pieces: List<Piece>) -> Segment? {
  Segment.of(body("sail"), body("earth"), span, pieces)
}

test "each time is given by its piece, and by the later one where two meet" {
  segment = try sail_segment(between(0, 20), [still_piece(0, 10, 1.0), still_piece(10, 20, 2.0)])
  expect [0, 9, 10, 20].map(at => segment.position(Time(at)).x) == [1.0, 1.0, 2.0, 2.0]
}

test "a velocity is one piece's, and is never a blend at a join" {
  pieces = [moving_piece(0, 1_000_000, 3.0), moving_piece(1_000_000, 2_000_000, -5.0)]
  segment = try sail_segment(between(0, 2_000_000), pieces)
  expect [0, 999_999, 1_000_000, 2_000_000].map(at => segment.velocity(Time(at)).x)
    == [3.0, 3.0, -5.0, -5.0]
}

test "pieces have to lie end to end over the whole span" {
  span = between(0, 20)
  expect sail_segment(span, []) is none
  expect sail_segment(span, [still_piece(1, 20, 0.0)]) is none
  expect sail_segment(span, [still_piece(0, 19, 0.0)]) is none
  expect sail_segment(span, [still_piece(0, 10, 0.0), still_piece(each(9, 11), 20, 0.0)]) is none
}

test "an object can't be measured from itself" {
  expect Segment.of(body("sail"), body("Sail"), between(0, 1), [still_piece(0, 1, 0.0)]) is none
}
