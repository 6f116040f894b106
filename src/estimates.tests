import vectors { vec3 }
import ./samples { circle, moving_track, orbit, second, track_of, without_velocities }

type Tick = Int where 0 <= it < 9900

test "a smooth path is estimated closely, up to its ends" (tick: Tick) {
  found = estimate(track_of(List.filled_by(100, i => i * 100), orbit), Time(tick))
  expect distance(found.position, orbit(tick)) < 1e-7 and found.uncertainty < 1e-7
}

test "points beyond a turn are left out" {
  track = track_of(List.filled_by(20, i => i * 10), tick => vec3(F64((tick - 100).abs()), 0.0, 0.0))
  expect estimate(track, Time(each(95, 105))).position == vec3(5.0, 0.0, 0.0)
}

test "two points give a straight line, and no confidence in it" {
  found = estimate(track_of([0, 10], tick => vec3(F64(tick), 0.0, 0.0)), Time(5))
  expect found == Estimate { time: Time(5), position: vec3(5.0, 0.0, 0.0), uncertainty: 10.0 }
}

type Second = Int where 0 <= it < 86_400

test "velocities pin down a sparse path, up to its ends" (seconds: Second) {
  found = estimate(moving_track(97, 900, circle), second(seconds))
  expect distance(found.position, circle(seconds).0) < 0.002 and found.uncertainty < 0.01
}

test "two points and their velocities give a cubic" {
  track = moving_track(2, 4, t => (vec3(F64(t * t * t), 0.0, 0.0), vec3(F64(3 * t * t), 0.0, 0.0)))
  expect estimate(track, second(3)).position == vec3(27.0, 0.0, 0.0)
  expect estimate(without_velocities(track), second(3)).position == vec3(48.0, 0.0, 0.0)
}

test "velocities show a swerve that the positions hide" {
  // These are the cubic through two rows, and the quartic that takes in a third one's position.
  (rows, swerve) = each((2, 9.375), (3, 4.1015625), (30, 4.1015625))
  track = moving_track(rows, 100, t => (vec3(F64(t), 0.0, 0.0), vec3(1.0, 1.0, 0.0)))
  expect estimate(track, second(25)).position.y == swerve
}
