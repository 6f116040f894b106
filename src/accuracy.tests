import vectors { vec3 }
import ./fitting { Limits, fit }
import ./samples { body, circle, moving_track, without_velocities }

fn doubt_about(track: Track, max_degree: Int = 12) -> Doubt? {
  limits = Limits { tolerance: 0.001, max_degree }
  serious_doubt(track, fit(body("sail"), body("earth"), track, limits), limits.tolerance)
}

test "velocities settle the doubt about a sparse table, unless the degree is too low for it" {
  track = moving_track(97, 900, circle)
  expect doubt_about(without_velocities(track)) is not none
  expect doubt_about(track) is none
  expect doubt_about(track, max_degree: 3) is not none

  line = moving_track(2, 900, t => (vec3(F64(t), 0.0, 0.0), vec3(1.0, 0.0, 0.0)))
  expect doubt_about(line) is none
  expect doubt_about(moving_track(2, 900, circle)) is not none
}

test "velocities in meters per second get a warning, even on a straight line" {
  (rows, spacing) = (each(2, 3, 97), each(10, 900))
  curved = moving_track(rows, spacing, t => (circle(t).0, circle(t).1 * 1000.0))
  straight = moving_track(rows, spacing, t => (vec3(F64(t), 0.0, 0.0), vec3(1000.0, 0.0, 0.0)))
  for track in [curved, straight] { expect doubt_about(track) is not none }
}
