// What the commands print.
import printf
import unicode
import ./pieces { distance }
import ./segments { Segment }
import ./tracks { Point, Track }

pub fn fit_summary(track: Track, segment: Segment) -> Text {
  proved require every point in track.points { segment.span.has(point.time) }

  var largest_error = 0.0
  for point in track.points {
    largest_error = max(largest_error, distance(segment.position(point.time), point.position))
  }

  pieces = segment.pieces.size.with_noun("piece", "pieces")
  error = printf.format_double(largest_error, 'g', 3)
  "fitted {track.points.size.with_commas()} points with {pieces}; the largest error is {error} km\n"
}

pub fn listing(segments: [Segment]) -> Text {
  var rows: List<List<Text>> = [["#", "object", "center", "start", "end", "pieces"]]
  for index, segment in segments {
    rows.push([
      "{index + 1}",
      segment.object.name,
      segment.center.name,
      "{segment.span.start}",
      "{segment.span.end}",
      "{segment.pieces.size}",
    ])
  }

  unicode.format_table(rows, [:right, :left, :left, :left, :left, :right])
}

// Numbers have all the digits that it takes to read them back exactly.
pub fn points_csv(points: [Point]) -> Text {
  var text = "time,x,y,z\n"
  for point in points {
    text.add("{point.time},{point.position.x},{point.position.y},{point.position.z}\n")
  }

  text
}
