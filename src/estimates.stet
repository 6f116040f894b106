// Estimates where the object is between the points of its track. A fit that only had to meet the
// points could swing far off between them, wherever they're sparse, bunched or turn sharply.
import ./pieces { Vector, distance }
import ./times { Time, seconds_between }
import ./tracks { Point, Track, Velocities }

// The highest degree of the polynomials that an estimate tries.
const max_degree = 12

// Points on both sides give the best estimate, so the nearer of two is added, unless it changes the
// estimate this many times more, as one beyond a maneuver does.
const roughness_ratio = 4.0

// `uncertainty` is a guess at the error, and not a bound.
pub data Estimate { time: Time, position: Vector, uncertainty: F64 }

fn elapsed(since: Time, until: Time) -> F64 { F64(Int(until) - Int(since)) }

// The degree that it takes to use all that's known at the two points around an estimate.
fn least_degree(velocities: [Vector]) -> Int {
  if velocities.is_empty() { 1 } else { 3 }
}

// Returns the values at `at` of the polynomials through ever more points in a row, by Neville's
// algorithm. It takes `points[before]`, then the next, and then grows to whichever side is smooth.
// If there are velocities, each point comes twice, and its second copy brings in its velocity.
fn successive_guesses(
  points: [Point],
  velocities: [Vector],
  before: Int,
  at: Time,
) -> List<Vector> {
  // `values[i]` comes from the polynomial through the points from i to i + degree.
  var values = points.map(point => point.position), first = before
  var guesses: List<Vector> = [values[first]]
  for degree in 1..=min(max_degree, points.size - 1) {
    for i in 0..points.size - degree {
      if points[i].time == points[i + degree].time {
        values[i] += velocities[i / 2] * seconds_between(points[i].time, at)
      } else {
        share = elapsed(points[i].time, at) / elapsed(points[i].time, points[i + degree].time)
        values[i] += (values[i + 1] - values[i]) * share
      }
    }

    if first + degree == points.size {
      first -= 1
    } else if first > 0 and degree > least_degree(velocities) {
      is_earlier_nearer =
        elapsed(points[first - 1].time, at) < elapsed(at, points[first + degree].time)
      bias = if is_earlier_nearer { roughness_ratio } else { 1.0 / roughness_ratio }
      guess = guesses[degree - 1]
      if distance(values[first - 1], guess) < bias * distance(values[first], guess) { first -= 1 }
    }

    guesses.push(values[first])
  }

  guesses
}

// The guesses settle as points are added, until noise or a turn unsettles them. This returns the
// one that's closest to those before and after it.
fn steadiest_guess(points: [Point], velocities: [Vector], before: Int, at: Time) -> Estimate {
  guesses = successive_guesses(points, velocities, before, at)
  changes = List.filled_by(guesses.size - 1, i => distance(guesses[i], guesses[i + 1]))
  candidates = List.filled_by(changes.size, i => {
    uncertainty = changes[i] + changes[min(i + 1, changes.size - 1)]
    Estimate { time: at, position: guesses[i + 1], uncertainty }
  })

  candidates[least_degree(velocities) - 1..].min_by(candidate => candidate.uncertainty)
    else panic("a track has two points")
}

fn from_positions(track: Track, before: Int, at: Time) -> Estimate {
  low = max(before - max_degree, 0)
  high = min(before + max_degree, track.points.size - 1)
  steadiest_guess(track.points[low..=high], [], before - low, at)
}

// This is Hermite interpolation.
fn from_states(track: Track, velocities: Velocities, before: Int, at: Time) -> Estimate {
  low = max(before - max_degree / 2, 0)
  high = min(before + max_degree / 2, track.points.size - 1)
  doubled = List.filled_by(2 * (high - low + 1), i => track.points[low + i / 2])
  steadiest_guess(doubled, velocities.values[low..=high], 2 * (before - low), at)
}

// Whether the positions around a row suggest the velocity that it has. They suggest the slope that
// the chords to its neighbors tend to, so that's estimated as a position is.
fn suits_positions(track: Track, velocities: Velocities, row: Int) -> Bool {
  if track.points.size == 2 { return false }

  here = track.points[row]
  low = max(row - max_degree, 0)
  high = min(row + max_degree, track.points.size - 1)
  chords = track.points[low..=high].filter(point => point.time != here.time).map(point => {
    slope = (point.position - here.position) / seconds_between(here.time, point.time)
    Point { time: point.time, position: slope }
  })

  tangent = steadiest_guess(chords, [], (row - low - 1).clamp(0, chords.size - 2), here.time)
  distance(tangent.position, velocities.values[row]) <= velocities.tolerance + tangent.uncertainty
}

pub fn estimate(track: Track, at: Time) -> Estimate {
  require track.points[0].time <= at < track.points[track.points.size - 1].time

  before = track.points.partition_point(point => point.time <= at) - 1
  plain = from_positions(track, before, at)
  velocities = track.velocities else return plain
  steered = from_states(track, velocities, before, at)

  // Following every velocity exactly magnifies rounding across a long gap. So the positions alone
  // are used where they give a surer path, so long as that has the right velocities at both ends.
  is_plain_better = plain.uncertainty < steered.uncertainty
    and suits_positions(track, velocities, before)
    and suits_positions(track, velocities, before + 1)
  if is_plain_better { plain } else { steered }
}
