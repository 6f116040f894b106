import ./samples { Tick, between }

test "the last span that has a time wins there" (ends: [(Tick, Tick)]) {
  var entries = List<Entry>()
  for i, (a, b) in ends {
    entries.push(Entry { span: between(min(a, b), max(a, b)), number: i })
  }

  timeline = Timeline.of(entries)
  for tick in -7..=7 {
    expect timeline.winner(Time(tick))
      == ends.find_last_where(((a, b)) => min(a, b) <= tick <= max(a, b))
  }
}

test "a span may reach from the first time to the last" {
  (start, end) = (try Time.read("0000-01-01"), try Time.read("9999-12-31T23:59:59.999999Z"))
  timeline = Timeline.of([Entry { span: Span { start, end }, number: 7 }])
  expect timeline.winner(each(start, end)) == 7
}
