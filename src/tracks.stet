// A track is a table of positions, as the user supplies it.
import csv
import vectors { vec3 }
import ./pieces { Vector }
import ./times { Span, Time }

pub data Point { time: Time, position: Vector }

pub type Track { pub readonly points: List<Point> }
  claim @points.size >= 2
  claim every point in @points { point.position.is_finite() }
  claim every i in 0..@points.size {
    every j in 0..i { @points[j].time < @points[i].time }
  }

// Returns none unless there are at least two finite points, each later than the one before.
pub fn Track.of(take points: List<Point>) -> Track? {
  if points.size < 2 or not points.all(point => point.position.is_finite()) { return none }
  for i in 1..points.size {
    if points[i].time <= points[i - 1].time { return none }
  }

  Track { points }
}

pub fn Track.span_between(self, first: Int, last: Int) -> Span {
  require 0 <= first < last < @points.size

  Span { start: @points[first].time, end: @points[last].time }
}

spec fn is_within(position: Vector, bound: F64) -> Bool {
  position.x.abs() <= bound and position.y.abs() <= bound and position.z.abs() <= bound
}

// The largest absolute value of any x, y or z.
pub fn Track.largest_coordinate(self) -> F64 {
  claim every point in @points { is_within(point.position, result) }
  claim any point in @points {
    point.position.x.abs() == result
      or point.position.y.abs() == result
      or point.position.z.abs() == result
  }

  var largest = @points[0].position.max_abs_component()
  for i, point in @points {
    invariant largest >= 0.0 and every seen in @points[..i] { is_within(seen.position, largest) }

    largest = max(largest, point.position.max_abs_component())
  }

  largest
}

pub type BadTable = too_few_points | out_of_order(line: Int) | not_finite(line: Int)

pub BadTable is Shown {
  fn text(self) -> Text {
    match self {
      :too_few_points => "a path needs at least two points"
      :out_of_order(line) => "line {line}: the time has to be later than the one before"
      :not_finite(line) => "line {line}: x, y and z have to be finite"
    }
  }
}

data Row { time: Time, x: F64, y: F64, z: F64 }

Row is csv.Csv

// Reads CSV with the columns time, x, y and z, in any order. Other columns are ignored.
pub fn parse(text: Str) -> Track {
  var reader = csv.named_reader(text, ','), points = List<Point>()
  reader.rename_columns(name => name.trim().lower_ascii())
  while reader.next() {
    row = reader.decode<Row>(csv.RecordOptions { trim_cells: true })
    position = vec3(row.x, row.y, row.z)
    if not position.is_finite() { fail BadTable.not_finite(reader.line) }
    if points.last() is some(previous) and row.time <= previous.time {
      fail BadTable.out_of_order(reader.line)
    }

    points.push(Point { time: row.time, position })
  }

  Track.of(points) else fail BadTable.too_few_points
}
