// A track is a table of positions, and perhaps velocities, as the user supplies it.
import csv
import vectors { vec3 }
import ./pieces { Vector }
import ./times { Span, Time }

pub data Point { time: Time, position: Vector }

// In kilometers per second.
pub type VelocityTolerance = F64 where it > 0.0 and it.is_finite(), "has to be a speed above 0"

// A velocity for each point of a track, and how far a fit may be from any of them.
pub data Velocities { values: List<Vector>, tolerance: VelocityTolerance }

// A fit has velocities just when its track does.
pub type Track { pub readonly points: List<Point>, pub readonly velocities: Velocities? }
  claim @points.size >= 2
  claim every point in @points { point.position.is_finite() }
  claim every i in 0..@points.size {
    every j in 0..i { @points[j].time < @points[i].time }
  }
  claim if @velocities is some(given) { given.values.size == @points.size }
  claim if @velocities is some(given) {
    every value in given.values { value.is_finite() }
  }

// Returns none unless there are at least two finite points, each later than the one before.
pub fn Track.of(take points: List<Point>, take velocities: Velocities? = none) -> Track? {
  require velocities is not some(given) or given.values.size == points.size

  if points.size < 2 or not points.all(point => point.position.is_finite()) { return none }
  if velocities is some(given) and not given.values.all(value => value.is_finite()) { return none }
  for i in 1..points.size {
    if points[i].time <= points[i - 1].time { return none }
  }

  Track { points, velocities }
}

pub fn Track.span_between(self, first: Int, last: Int) -> Span {
  require 0 <= first < last < @points.size

  Span { start: @points[first].time, end: @points[last].time }
}

spec fn is_within(vector: Vector, bound: F64) -> Bool {
  vector.x.abs() <= bound and vector.y.abs() <= bound and vector.z.abs() <= bound
}

spec fn reaches(vector: Vector, bound: F64) -> Bool {
  vector.x.abs() == bound or vector.y.abs() == bound or vector.z.abs() == bound
}

fn largest_component(values: [Vector]) -> F64 {
  proved require values.size > 0 and every value in values { value.is_finite() }
  claim every value in values { is_within(value, result) }
  claim any value in values { reaches(value, result) }

  var largest = values[0].max_abs_component()
  for i, value in values {
    invariant largest >= 0.0 and every seen in values[..i] { is_within(seen, largest) }

    largest = max(largest, value.max_abs_component())
  }

  largest
}

// The largest absolute value of any x, y or z.
pub fn Track.largest_coordinate(self) -> F64 {
  claim every point in @points { is_within(point.position, result) }
  claim any point in @points { reaches(point.position, result) }

  largest_component(@points.map(point => point.position))
}

// The largest absolute value of any vx, vy or vz.
pub fn Velocities.largest_rate(self) -> F64 {
  proved require @values.size > 0 and every velocity in @values { velocity.is_finite() }
  claim every velocity in @values { is_within(velocity, result) }
  claim any velocity in @values { reaches(velocity, result) }

  largest_component(@values)
}

pub type BadTable =
  | too_few_points
  | line_break(line: Int)
  | out_of_order(line: Int)
  | not_finite(line: Int)
  | velocity_not_finite(line: Int)

pub BadTable is Shown {
  fn text(self) -> Text {
    match self {
      :too_few_points => "a path needs at least two points"
      :line_break(line) => "line {line}: a quoted cell can't have a line break"
      :out_of_order(line) => "line {line}: the time has to be later than the one before"
      :not_finite(line) => "line {line}: x, y and z have to be finite"
      :velocity_not_finite(line) => "line {line}: vx, vy and vz have to be finite"
    }
  }
}

data Row { time: Time, x: F64, y: F64, z: F64 }

// This repeats a Row's columns, so that a message about a missing one doesn't call them unknown.
data StateRow { time: Time, x: F64, y: F64, z: F64, vx: F64, vy: F64, vz: F64 }

Row is csv.Csv
StateRow is csv.Csv

// Two stray quotes make one cell of all the rows between them, and that looks just like a long
// note. This returns the line where the first row with a line break in a cell begins, even if it's
// the header or has other faults.
fn row_with_line_break(text: Str) -> Int? {
  if not text.has('"') { return none }

  var reader = csv.reader(text, ',')
  loop {
    // A row only has a fault on a later line than its first if a cell has run on to there.
    has_row = reader.next() catch e {
      return if e.line > reader.line { reader.line } else { none }
    }

    if not has_row { return none }
    if reader.row.any(cell => cell.has('\n') or cell.has('\r')) { return reader.line }
  }
}

const trimmed = csv.RecordOptions { trim_cells: true }

fn add_point(edit points: List<Point>, row: Row, line: Int) {
  position = vec3(row.x, row.y, row.z)
  if not position.is_finite() { fail BadTable.not_finite(line) }
  if points.last() is some(previous) and row.time <= previous.time {
    fail BadTable.out_of_order(line)
  }

  points.push(Point { time: row.time, position })
}

fn add_state(edit points: List<Point>, edit velocities: List<Vector>, reader: csv.Reader) {
  row = reader.decode<StateRow>(trimmed) catch e {
    // The row is refused either way, but any fault in its point is the one to report.
    add_point(edit points, reader.decode<Row>(trimmed), reader.line)
    fail e
  }

  add_point(edit points, Row { time: row.time, x: row.x, y: row.y, z: row.z }, reader.line)
  velocity = vec3(row.vx, row.vy, row.vz)
  if not velocity.is_finite() { fail BadTable.velocity_not_finite(reader.line) }
  velocities.push(velocity)
}

// Reads CSV with the columns time, x, y and z, in any order, and vx, vy and vz if they have a
// tolerance. Other columns are ignored.
pub fn parse(text: Str, velocity_tolerance: VelocityTolerance? = none) -> Track {
  claim if succeeds { result.velocities?.tolerance == velocity_tolerance }

  if row_with_line_break(text) is some(line) { fail BadTable.line_break(line) }

  var reader = csv.named_reader(text, ','), points = List<Point>(), velocities = List<Vector>()
  reader.rename_columns(name => name.trim().lower_ascii())
  while reader.next() {
    if velocity_tolerance is none {
      add_point(edit points, reader.decode<Row>(trimmed), reader.line)
    } else {
      add_state(edit points, edit velocities, reader)
    }
  }

  given: Velocities? = if velocity_tolerance is some(tolerance) {
    Velocities { values: velocities, tolerance }
  } else {
    none
  }

  Track.of(points, given) else fail BadTable.too_few_points
}
