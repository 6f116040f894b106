import ./samples { Length, Tick, between }

test "a step is read exactly" {
  (text, micros) = each(
    ("60", 60_000_000),
    ("0.25", 250_000),
    (".1", 100_000),
    ("007.", 7_000_000),
    ("0.000001", 1),
    ("1.000001000000000000000000", 1_000_001),
    ("99999999999.999999", 99_999_999_999_999_999),
  )
  expect Step.read(text) == Step(micros)
}

test "a step reads back from its text" (step: Step) { expect Step.read("{step}") == step }

test "any other step is refused" {
  for text in [
    "", ".", "0", "0.0", "-1", "+1", "1.-5", " 1", "1 ", "1e3", "60s", "1,5", "1_0", "1.2.3", "nan",
    "inf", "0.0000001", "1.0000005", "1.000000000000000000001", "1.00000é", "٣",
  ] {
    expect Step.read(text) is none
  }
}

test "a step of any length gives the two ends" (span: Span) {
  step = try Step.read("9".repeat(each(12, 13, 400)))
  expect Range { span, step }.times()
    == if span.start == span.end { [span.end][..] } else { [span.start, span.end][..] }
}

test "a range matches a walk over every instant" (a: Tick, b: Tick, step: Length) {
  (start, end) = (min(a, b), max(a, b))
  var expected = List<Time>()
  for tick in start..=end {
    if (tick - start) % step == 0 or tick == end { expected.push(Time(tick)) }
  }

  range = Range { span: between(start, end), step: Step(step) }
  expect range.times() == expected and range.row_count() == expected.size
}
