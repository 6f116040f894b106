// What the commands print.
import printf
import unicode
import ./accuracy
import ./chains { State }
import ./segments { Segment }
import ./tracks { Point, Track }

pub fn fit_summary(track: Track, segment: Segment) -> Text {
  proved require every point in track.points { segment.span.has(point.time) }

  pieces = segment.pieces.size.with_noun("piece", "pieces")
  fitted = "fitted {track.points.size.with_commas()} points with {pieces}"
  error = printf.format_double(accuracy.largest_error(track, segment), 'g', 3)
  if accuracy.largest_velocity_error(track, segment) is some(largest) {
    velocity_error = printf.format_double(largest, 'g', 3)
    "{fitted}; the largest errors are {error} km and {velocity_error} km/s\n"
  } else {
    "{fitted}; the largest error is {error} km\n"
  }
}

pub fn fit_warning(track: Track, segment: Segment, tolerance: F64) -> Text? {
  proved require every point in track.points { segment.span.has(point.time) }

  doubt = try accuracy.serious_doubt(track, segment, tolerance)
  place = "between the points at {doubt.span.start} and {doubt.span.end}"
  "{place}, the path may be off by about {printf.format_double(doubt.amount, 'g', 2)} km"
}

pub fn listing(segments: [Segment]) -> Text {
  var rows: List<List<Text>> = [["#", "object", "center", "start", "end", "pieces"]]
  for index, segment in segments {
    rows.push([
      "{index + 1}",
      segment.object.name,
      segment.center.name,
      "{segment.span.start}",
      "{segment.span.end}",
      "{segment.pieces.size}",
    ])
  }

  unicode.format_table(rows, [:right, :left, :left, :left, :left, :right])
}

// Numbers have all the digits that it takes to read them back exactly.
pub fn points_csv(points: [Point]) -> Text {
  var text = "time,x,y,z\n"
  for point in points {
    text.add("{point.time},{point.position.x},{point.position.y},{point.position.z}\n")
  }

  text
}

pub fn states_csv(states: [State]) -> Text {
  var text = "time,x,y,z,vx,vy,vz\n"
  for state in states {
    text.add("{state.time},{state.position.x},{state.position.y},{state.position.z}")
    text.add(",{state.velocity.x},{state.velocity.y},{state.velocity.z}\n")
  }

  text
}
