import ./fitting { Limits, fit }
import ./samples { body, orbit, track_of }

fn warning_for(ticks: [Int]) -> Text? {
  track = track_of(ticks, orbit)
  segment = fit(body("sail"), body("earth"), track, Limits { tolerance: 0.001, max_degree: 12 })
  fit_warning(track, segment, 0.001)
}

test "a long hole in a table gets a warning, and a full table doesn't" {
  ticks = List.filled_by(400, i => i * 60)
  expect warning_for(ticks) is none
  warning = try warning_for(ticks.filter(tick => tick <= 6000 or tick >= 18_000))
  expect warning.contains("at 1970-01-01T00:00:00.006Z and 1970-01-01T00:00:00.018Z")
}
