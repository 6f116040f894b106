import ./samples { Name, Sketch, Tick, between, body, segments_of, still_piece }

fn position_bits(segments: [Segment], query: Query) -> [u64; 3]? {
  :found(offset) = position(segments, query) else return none
  [offset.x.bits(), offset.y.bits(), offset.z.bits()]
}

fn state_bits(segments: [Segment], query: Query) -> List<[u64; 3]>? {
  :found(found) = state(segments, query) else return none
  [found.position, found.velocity].map(part => [part.x.bits(), part.y.bits(), part.z.bits()])
}

test "a saved extract has the same bits inside its range, and nothing outside" (
  sketches: [Sketch],
  a: Tick,
  b: Tick,
) {
  whole = segments_of(sketches)
  range = between(min(a, b), max(a, b))
  part = decode(encode(extract(whole, range)))
  for tick in -7..=7 {
    for center in [Name.moon, Name.earth, Name.sun] {
      query = Query { object: body("sail"), center: body(center.name), at: Time(tick) }
      expected = if range.has(query.at) { position_bits(whole, query) } else { none }
      expect position_bits(part, query) == expected
      expect state_bits(part, query)
        == if range.has(query.at) { state_bits(whole, query) } else { none }
    }
  }
}

test "just the pieces that the range uses are kept, and they're kept whole" {
  pieces = List.filled_by(5, i => still_piece(i * 10, i * 10 + 10, F64(i)))
  whole = [try Segment.of(body("sail"), body("sun"), between(0, 50), pieces)]
  expect extract(whole, between(15, 25))[0].pieces == pieces[1..=2]
  expect extract(whole, between(10, 30))[0].pieces == pieces[1..=3]
  expect extract(whole, between(50, 60))[0].pieces == pieces[4..]
  expect extract(whole, between(-9, 99)) == whole
  expect extract(whole, between(51, 60)).is_empty()
}
