// Small bodies, spans and segments for the other tests.
import vectors { vec3 }
import ./bodies { Body }
import ./pieces { Piece }
import ./times { Span, Time }

pub fn body(name: Str) -> Body { Body.read(name) else panic("that's a name") }

pub fn between(start: Int, end: Int) -> Span { Span { start: Time(start), end: Time(end) } }

// A piece that stays at `x` on the x axis.
pub fn still_piece(start: Int, end: Int, x: F64) -> Piece {
  Piece { span: between(start, end), coefficients: [vec3(x, 0.0, 0.0)] }
}
