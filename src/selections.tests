import ./models
import ./samples { Name, Sketch, Tick, between, body, every_query, segments_of, still_segment }

fn outline(segments: [Segment], selection: Selection) -> List<Text> {
  select(segments, between(0, 99), selection)
    .map(part => "{part.object} {part.center} {Int(part.span.start)}-{Int(part.span.end)}")
}

test "a correction from another center doesn't bring back the plan that it overrides" {
  plan = still_segment("sail", "earth", 10, 50, 1.0)
  selection = Selection { object: each(none, some(body("sail"))), center: body("earth") }
  cases: List<(Int, Int, List<Text>)> = [
    (20, 30, ["sail earth 10-19", "sail earth 31-50"]),
    (11, 49, ["sail earth 10-10", "sail earth 50-50"]),
    (50, 60, ["sail earth 10-49"]),
    (51, 60, ["sail earth 10-50"]),
    (10, 50, []),
  ]
  for (start, end, expected) in cases {
    correction = still_segment("sail", "sun", start, end, 2.0)
    expect outline([plan, correction], selection) == expected
    expect outline([correction, plan], selection) == ["sail earth 10-50"]
  }
}

test "an overridden segment stays whole where the winner is taken too" {
  whole = [
    still_segment("sail", "earth", 10, 50, 1.0),
    still_segment("sail", "sun", 20, 30, 2.0),
    still_segment("sail", "earth", 20, 40, 3.0),
  ]
  expect outline(whole, Selection { center: body("earth") })
    == ["sail earth 10-50", "sail earth 20-40"]
  expect select(whole, between(0, 99), Selection { object: body("sail") }) == whole
}

test "a link that gives way in a loop isn't brought back" {
  whole = [
    still_segment("moon", "earth", 10, 50, 1.0),
    still_segment("sail", "earth", 10, 50, 2.0),
    still_segment("earth", "sun", 10, 50, 3.0),
    still_segment("sun", "moon", 20, 30, 4.0),
  ]
  expect outline(whole, Selection { object: body("moon") })
    == ["moon earth 10-19", "moon earth 31-50"]
  expect outline(whole, Selection { center: body("earth") })
    == ["moon earth 10-19", "moon earth 31-50", "sail earth 10-50"]
  expect outline(whole, Selection { object: body("sail") }) == ["sail earth 10-50"]
  expect outline(whole, Selection { center: body("sun") }) == ["earth sun 10-50"]
}

fn is_wanted(segment: Segment, selection: Selection) -> Bool {
  segment.object == (selection.object else segment.object)
    and segment.center == (selection.center else segment.center)
}

fn has_wanted_winner(whole: [Segment], selection: Selection, object: Body, tick: Int) -> Bool {
  winner = models.winner_at(whole, object, tick) else return false
  is_wanted(whole[winner], selection) and not models.gives_way(whole, object, tick)
}

// A slow model, which decides one tick at a time.
fn plain_selection(whole: [Segment], range: Span, selection: Selection) -> List<Segment> {
  var parts = List<Segment>()
  for segment in whole.filter(segment => is_wanted(segment, selection)) {
    var start = Int(range.start)
    for tick in Int(range.start)..=Int(range.end) + 1 {
      if range.has(Time(tick))
          and (selection == Selection {}
            or has_wanted_winner(whole, selection, segment.object, tick)) {
        continue
      }

      if start < tick and segment.clipped(between(start, tick - 1)) is some(part) {
        parts.push(part)
      }

      start = tick + 1
    }
  }

  parts
}

fn every_selection() -> List<Selection> {
  var names: List<Body?> = [none]
  for name in Name.all { names.push(body(name.name)) }
  names.flat_map(object => names.map(center => Selection { object, center }))
}

test "a selection has the segments that a plain model has" (sketches: [Sketch], a: Tick, b: Tick) {
  whole = segments_of(sketches)
  range = between(min(a, b), max(a, b))
  for selection in every_selection() {
    expect encode(select(whole, range, selection))
      == encode(plain_selection(whole, range, selection))
  }
}

test "a saved selection gives the whole file's state, or a missing link" (
  sketches: [Sketch],
  tick: Tick,
) {
  whole = segments_of(sketches)
  for selection in every_selection() {
    part = decode(encode(select(whole, between(-5, 5), selection)))
    for query in every_query(tick) {
      expect position(part, query) is :missing_link(_, _)
        or state(part, query) == state(whole, query)
    }
  }
}
