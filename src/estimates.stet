// Estimates where the object is between the points of its track. A fit that only had to meet the
// points could swing far off between them, wherever they're sparse, bunched or turn sharply.
import ./pieces { Vector, distance }
import ./times { Time }
import ./tracks { Point, Track }

// The highest degree of the polynomials that an estimate tries.
const max_degree = 12

// Points on both sides give the best estimate, so the nearer of two is added, unless it changes the
// estimate this many times more, as one beyond a maneuver does.
const roughness_ratio = 4.0

// `uncertainty` is a guess at the error, and not a bound.
pub data Estimate { time: Time, position: Vector, uncertainty: F64 }

fn elapsed(since: Time, until: Time) -> F64 { F64(Int(until) - Int(since)) }

// Returns the values at `at` of the polynomials through ever more points in a row, by Neville's
// algorithm. It takes `points[before]`, then the next, and then grows to whichever side is smooth.
fn successive_guesses(points: [Point], before: Int, at: Time) -> List<Vector> {
  // `values[i]` comes from the polynomial through the points from i to i + degree.
  var values = points.map(point => point.position), first = before
  var guesses: List<Vector> = [values[first]]
  for degree in 1..=min(max_degree, points.size - 1) {
    for i in 0..points.size - degree {
      share = elapsed(points[i].time, at) / elapsed(points[i].time, points[i + degree].time)
      values[i] += (values[i + 1] - values[i]) * share
    }

    if first + degree == points.size {
      first -= 1
    } else if first > 0 and degree > 1 {
      is_earlier_nearer =
        elapsed(points[first - 1].time, at) < elapsed(at, points[first + degree].time)
      bias = if is_earlier_nearer { roughness_ratio } else { 1.0 / roughness_ratio }
      guess = guesses[degree - 1]
      if distance(values[first - 1], guess) < bias * distance(values[first], guess) { first -= 1 }
    }

    guesses.push(values[first])
  }

  guesses
}

// The guesses settle as points are added, until noise or a turn unsettles them. This returns the
// one that's closest to those before and after it.
pub fn estimate(track: Track, at: Time) -> Estimate {
  require track.points[0].time <= at < track.points[track.points.size - 1].time

  before = track.points.partition_point(point => point.time <= at) - 1
  low = max(before - max_degree, 0)
  high = min(before + max_degree, track.points.size - 1)
  guesses = successive_guesses(track.points[low..=high], before - low, at)
  changes = List.filled_by(guesses.size - 1, i => distance(guesses[i], guesses[i + 1]))
  candidates = List.filled_by(changes.size, i => {
    uncertainty = changes[i] + changes[min(i + 1, changes.size - 1)]
    Estimate { time: at, position: guesses[i + 1], uncertainty }
  })

  candidates.min_by(candidate => candidate.uncertainty) else panic("a track has two points")
}
