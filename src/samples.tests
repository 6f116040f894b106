// Small bodies, spans and segments for the other tests.
import math { tau }
import vectors { vec3 }
import ./bodies { Body }
import ./chains { Query }
import ./pieces { Piece, Vector }
import ./segments { Segment }
import ./times { Span, Time }
import ./tracks { Point, Track, Velocities, VelocityTolerance }

pub fn body(name: Str) -> Body { Body.read(name) else panic("that's a name") }

// The first and last code of each run of Unicode's Default_Ignorable_Code_Point, and then of its
// White_Space without U+0020.
pub const hidden_ranges: List<(u32, u32)> = [
  (0xad, 0xad),
  (0x34f, 0x34f),
  (0x61c, 0x61c),
  (0x115f, 0x1160),
  (0x17b4, 0x17b5),
  (0x180b, 0x180f),
  (0x200b, 0x200f),
  (0x202a, 0x202e),
  (0x2060, 0x206f),
  (0x3164, 0x3164),
  (0xfe00, 0xfe0f),
  (0xfeff, 0xfeff),
  (0xffa0, 0xffa0),
  (0xfff0, 0xfff8),
  (0x1bca0, 0x1bca3),
  (0x1d173, 0x1d17a),
  (0xe0000, 0xe0fff),
  (0x9, 0xd),
  (0x85, 0x85),
  (0xa0, 0xa0),
  (0x1680, 0x1680),
  (0x2000, 0x200a),
  (0x2028, 0x2029),
  (0x202f, 0x202f),
  (0x205f, 0x205f),
  (0x3000, 0x3000),
]

pub fn between(start: Int, end: Int) -> Span { Span { start: Time(start), end: Time(end) } }

// A piece that stays at `x` on the x axis.
pub fn still_piece(start: Int, end: Int, x: F64) -> Piece {
  Piece { span: between(start, end), coefficients: [vec3(x, 0.0, 0.0)] }
}

// A piece that passes the origin halfway through, at `speed` km/s along the x axis.
pub fn moving_piece(start: Int, end: Int, speed: F64) -> Piece {
  reach = speed * (F64(end - start) / 2e6)
  Piece { span: between(start, end), coefficients: [vec3(0.0, 0.0, 0.0), vec3(reach, 0.0, 0.0)] }
}

// A circular orbit of 7,000 km, which takes 6,283 ticks.
pub fn orbit(tick: Int) -> Vector {
  angle = F64(tick) / 1000.0
  vec3(7000.0 * angle.cos(), 5600.0 * angle.sin(), 4200.0 * angle.sin())
}

pub fn track_of(ticks: [Int], path: fn(Int) -> Vector) -> Track {
  Track.of(ticks.map(tick => Point { time: Time(tick), position: path(tick) }))
    else panic("the ticks rise")
}

pub fn second(count: Int) -> Time { Time(count * 1_000_000) }

// The position and the velocity on a circle of 7,000 km, which takes 6,000 seconds.
pub fn circle(seconds: Int) -> (Vector, Vector) {
  rate = tau / 6000.0
  (cosine, sine) = ((rate * F64(seconds)).cos(), (rate * F64(seconds)).sin())
  (vec3(cosine, sine, 0.0) * 7000.0, vec3(-sine, cosine, 0.0) * (7000.0 * rate))
}

pub fn with_velocities(points: [Point], values: [Vector], tolerance: VelocityTolerance) -> Track {
  Track.of(points, Velocities { values, tolerance }) else panic("that's a track")
}

pub fn without_velocities(track: Track) -> Track {
  Track.of(track.points) else panic("those are a track's points")
}

// A track with velocities, whose rows are `spacing` seconds apart.
pub fn moving_track(
  rows: Size,
  spacing: Int,
  path: fn(Int) -> (Vector, Vector),
  tolerance: VelocityTolerance = 1e-6,
) -> Track {
  points =
    List.filled_by(rows, i => Point { time: second(i * spacing), position: path(i * spacing).0 })
  with_velocities(points, List.filled_by(rows, i => path(i * spacing).1), tolerance)
}

pub fn segment_of(object: Str, center: Str, piece: Piece) -> Segment {
  Segment.of(body(object), body(center), piece.span, [piece]) else panic("that's a segment")
}

pub fn still_segment(object: Str, center: Str, start: Int, end: Int, x: F64) -> Segment {
  segment_of(object, center, still_piece(start, end, x))
}

// There are few names and times, so that generated segments often chain, overlap and touch.
pub type Name = sail | moon | earth | sun
pub type Tick = Int where -6 <= it <= 6
pub type Length = Int where 1 <= it <= 5
pub data PieceSketch { length: Length, middle: i16, slope: i8 }
pub data Sketch { object: Name, center: Name, start: Tick, pieces: List<PieceSketch> }

// Leaves out the sketches that don't make a segment.
pub fn segments_of(sketches: [Sketch]) -> List<Segment> {
  sketches.filter_map(sketch => {
    var pieces = List<Piece>(), end: Int = sketch.start
    for piece in sketch.pieces {
      coefficients = [vec3(F64(piece.middle) / 7.0, -0.0, 0.1), vec3(0.3, F64(piece.slope), 5e-324)]
      pieces.push(Piece { span: between(end, end + piece.length), coefficients })
      end += piece.length
    }

    Segment.of(
      body(sketch.object.name),
      body(sketch.center.name),
      between(sketch.start, end),
      pieces,
    )
  })
}

// A query for every object and every center that a sketch can name.
pub fn every_query(tick: Int) -> List<Query> {
  bodies = Name.all.map(name => body(name.name))
  bodies.flat_map(object => bodies.map(center => Query { object, center, at: Time(tick) }))
}

// The test that calls this runs once for every way to link the four bodies from tick 0 to 1.
pub fn each_way_to_link() -> List<Segment> {
  var segments = List<Segment>()
  for i, object in Name.all {
    // Choosing the object itself leaves it without a link. No two sums of these offsets are equal.
    center = each(Name.all)
    if center != object {
      segments.push(still_segment(object.name, center.name, 0, 1, F64(10.pow(i))))
    }
  }

  segments
}
