// Finds a Chebyshev series that passes near some targets, by weighted least squares.
import vectors { Vec3 }
import ./pieces { Piece, Vector, distance, scaled_time, time_scale }
import ./times { Span, Time }

// Longer series gain little, and cost more to fit and to evaluate.
pub type Degree = Int where 1 <= it <= 32

// The series has to pass within `allowance` of `position`.
pub data Target { time: Time, position: Vector, allowance: F64 }

// Its velocity has to be within `allowance` of `velocity`.
pub data VelocityTarget { time: Time, velocity: Vector, allowance: F64 }

// The QR factorization of the equations so far: `triangle * coefficients = right_side`. Its first
// rows and columns are those of a shorter series, so one factorization serves for every degree.
type Equations { triangle: List<List<F64>>, right_side: List<Vector> }

fn Equations.new(terms: Size) -> Equations {
  Equations {
    triangle: List.filled(terms, List.filled(terms, 0.0)),
    right_side: List.filled(terms, Vec3.zero()),
  }
}

// Folds in the equation `row * coefficients = value` by Givens rotations, which overwrite `row`.
fn Equations.add(edit self, edit row: [F64], value: Vector) {
  var rest = value
  for term in 0..row.size {
    edit upper = @triangle[term]
    length = (upper[term] * upper[term] + row[term] * row[term]).sqrt()
    if length == 0.0 { continue }

    cosine = upper[term] / length
    sine = row[term] / length
    for column in term..row.size {
      above = upper[column]
      upper[column] = above * cosine + row[column] * sine
      row[column] = row[column] * cosine - above * sine
    }

    known = @right_side[term]
    @right_side[term] = known * cosine + rest * sine
    rest = rest * cosine - known * sine
  }
}

// If the equations don't determine that many terms, the result may not be finite.
fn Equations.solve(self, terms: Size) -> List<Vector> {
  var coefficients = copy @right_side[..terms]
  for term in reverse 0..terms {
    for later in term + 1..terms {
      coefficients[term] -= coefficients[later] * @triangle[term][later]
    }

    coefficients[term] = coefficients[term] / @triangle[term][term]
  }

  coefficients
}

// Sets `row[k]` to `weight` times the Chebyshev polynomial of degree k at x.
fn fill_row(edit row: [F64], x: F64, weight: F64) {
  row[0] = weight
  row[1] = weight * x
  for degree in 2..row.size { row[degree] = 2.0 * x * row[degree - 1] - row[degree - 2] }
}

// Sets `row[k]` to `weight` times that polynomial's derivative, which is k U[k - 1].
fn fill_slope_row(edit row: [F64], x: F64, weight: F64) {
  row[0] = 0.0
  row[1] = weight
  for degree in 2..row.size { row[degree] = 2.0 * x * row[degree - 1] - row[degree - 2] }
  for degree in 2..row.size { row[degree] *= F64(degree) }
}

pub fn meets(piece: Piece, target: Target) -> Bool {
  piece.span.has(target.time)
    and distance(piece.position(target.time), target.position) <= target.allowance
}

pub fn meets_velocity(piece: Piece, target: VelocityTarget) -> Bool {
  piece.span.has(target.time)
    and distance(piece.velocity(target.time), target.velocity) <= target.allowance
}

// The two tolerances may be any distance apart, but weights are squared, and mustn't vanish. Far
// above this one, light targets have already stopped moving the heavy ones.
const min_weight = 1e-30

// The weights of the first target of each kind. Neither is above 1, so neither causes an overflow.
fn first_weights(span: Span, origin: Target, velocity_targets: [VelocityTarget]) -> (F64, F64) {
  first = velocity_targets.first() else return (1.0, 1.0)
  ratio = first.allowance / origin.allowance * time_scale(span)
  (ratio.clamp(min_weight, 1.0), (1.0 / ratio).clamp(min_weight, 1.0))
}

// Returns the fit of the lowest degree that meets every target, or none if no degree does.
pub fn shortest_series(
  span: Span,
  targets: [Target],
  max_degree: Degree,
  velocity_targets: [VelocityTarget] = [],
) -> Piece? {
  require span.start < span.end and targets.size > 0
  claim if result is some(piece) {
    piece.span == span and every target in targets { meets(piece, target) }
  }

  claim if result is some(piece) {
    every target in velocity_targets { meets_velocity(piece, target) }
  }

  // Working from the first target keeps the numbers small, and so their rounding.
  origin = targets[0]
  (position_weight, velocity_weight) = first_weights(span, origin, velocity_targets)
  var equations = Equations(max_degree + 1), row = List.filled(max_degree + 1, 0.0)
  for target in targets {
    weight = origin.allowance / target.allowance * position_weight
    fill_row(edit row, scaled_time(span, target.time), weight)
    equations.add(edit row, (target.position - origin.position) * weight)
  }

  for target in velocity_targets {
    weight = velocity_targets[0].allowance / target.allowance * velocity_weight
    fill_slope_row(edit row, scaled_time(span, target.time), weight)
    equations.add(edit row, target.velocity * (time_scale(span) * weight))
  }

  for degree in 0..=max_degree {
    var coefficients = equations.solve(degree + 1)
    coefficients[0] += origin.position
    if not coefficients.all(coefficient => coefficient.is_finite()) { continue }

    piece = Piece { span, coefficients }
    if targets.all(target => meets(piece, target))
        and velocity_targets.all(target => meets_velocity(piece, target)) {
      return piece
    }
  }

  none
}
