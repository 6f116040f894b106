import ./samples {
  Sketch, Tick, between, body, each_way_to_link, every_query, segments_of, still_segment,
}

fn check_every_pair(segments: [Segment], span: Span) {
  index = Index.of(segments, span)
  for tick in Int(span.start)..=Int(span.end) {
    for query in every_query(tick) {
      expect index.position(query) == chains.position(segments, query)
      expect index.state(query) == chains.state(segments, query)
    }
  }
}

test "an index gives the answers that the whole file does" (sketches: [Sketch], a: Tick, b: Tick) {
  check_every_pair(segments_of(sketches), between(min(a, b), max(a, b)))
}

test "so it does for every way to link four bodies, loops and all" {
  check_every_pair(each_way_to_link(), between(0, 0))
}

test "a query only gets the winning links above its bodies" {
  segments = [
    still_segment("sail", "sun", 0, 9, 1.0),
    still_segment("earth", "sun", 0, 9, 2.0),
    still_segment("moon", "earth", 0, 9, 3.0),
    still_segment("sail", "earth", 0, 9, 4.0),
  ]
  query = Query { object: body("sail"), center: body("sun"), at: Time(5) }
  expect Index.of(segments, between(0, 9)).links_for(query).map(link => link.offset.x) == [2.0, 4.0]
}
