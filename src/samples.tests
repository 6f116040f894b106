// Small bodies, spans and segments for the other tests.
import vectors { vec3 }
import ./bodies { Body }
import ./pieces { Piece, Vector }
import ./times { Span, Time }
import ./tracks { Point, Track }

pub fn body(name: Str) -> Body { Body.read(name) else panic("that's a name") }

pub fn between(start: Int, end: Int) -> Span { Span { start: Time(start), end: Time(end) } }

// A piece that stays at `x` on the x axis.
pub fn still_piece(start: Int, end: Int, x: F64) -> Piece {
  Piece { span: between(start, end), coefficients: [vec3(x, 0.0, 0.0)] }
}

// A circular orbit of 7,000 km, which takes 6,283 ticks.
pub fn orbit(tick: Int) -> Vector {
  angle = F64(tick) / 1000.0
  vec3(7000.0 * angle.cos(), 5600.0 * angle.sin(), 4200.0 * angle.sin())
}

pub fn track_of(ticks: [Int], path: fn(Int) -> Vector) -> Track {
  Track.of(ticks.map(tick => Point { time: Time(tick), position: path(tick) }))
    else panic("the ticks rise")
}
