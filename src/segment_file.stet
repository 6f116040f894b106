// Writes and reads the binary file that FORMAT.md describes.
import crc
import cursor { Cursor }
import vectors { vec3 }
import ./bodies { Body }
import ./pieces { Piece, Vector }
import ./segments { Segment }
import ./times { Span, Time }

const magic = "SAILSEGS"
const version: u32 = 1
const entries_per_directory = 32
const trailer_size = 4

fn put_time(edit out: List<u8>, at: Time) { out.put_le64(u64.wrap(Int(at))) }

fn put_body(edit out: List<u8>, body: Body) {
  out.put_le32(u32(body.name.size))
  out.extend(body.name)
}

// Adds a link that leads nowhere yet, and returns where it is.
fn put_link(edit out: List<u8>) -> Int {
  out.put_le64(0)
  out.size - 8
}

// Makes an earlier link lead to whatever is added next.
fn point_here(edit out: List<u8>, link: Int) {
  for i, byte in u64(out.size).le_bytes() { out[link + i] = byte }
}

fn put_pieces(edit out: List<u8>, pieces: [Piece]) {
  put_time(edit out, pieces[0].span.start)
  out.put_le64(u64(pieces.size))
  for piece in pieces {
    put_time(edit out, piece.span.end)
    out.put_le32(u32(piece.coefficients.size))
    for coefficient in piece.coefficients {
      for number in [coefficient.x, coefficient.y, coefficient.z] { out.put_le64(number.bits()) }
    }
  }
}

// Adds a directory and its data, and returns where its link to the next one is.
fn put_directory(edit out: List<u8>, segments: [Segment]) -> Int {
  next_link = put_link(edit out)
  out.put_le32(u32(segments.size))
  var data_links = List<Int>()
  for segment in segments {
    put_body(edit out, segment.object)
    put_body(edit out, segment.center)
    put_time(edit out, segment.span.start)
    put_time(edit out, segment.span.end)
    data_links.push(put_link(edit out))
  }

  for i, segment in segments {
    point_here(edit out, data_links[i])
    put_pieces(edit out, segment.pieces)
  }

  next_link
}

pub fn encode(segments: [Segment]) -> List<u8> {
  var out = copy magic.bytes
  out.put_le32(version)
  var link = put_link(edit out)
  for group in segments.chunks(entries_per_directory) {
    point_here(edit out, link)
    link = put_directory(edit out, group)
  }

  out.put_le32(crc.crc32(0, out))
  out
}

pub table Unreadable | message: Str {
  other_format       | "it isn't a segment file"
  other_version      | "it's in a version of the format that this program doesn't know"
  bad_checksum       | "it's damaged or cut short: its checksum doesn't match"
  cut_short          | "it's damaged: it ends too soon"
  extra_bytes        | "it's damaged: there's data after its last segment"
  bad_link           | "it's damaged: a link leads backward or out of the file"
  bad_name           | "it's damaged: a body's name isn't valid"
  bad_time           | "it's damaged: a time is out of range or out of order"
  bad_piece          | "it's damaged: coefficients are missing or aren't finite"
  bad_segment        | "it's damaged: a segment is its own center, or its pieces don't cover it"
}

pub Unreadable is Shown {
  fn text(self) -> Text { @message }
}

fn read_time(edit input: Cursor) -> Time {
  Time.from_micros(Int.wrap(input.le64())) else fail Unreadable.bad_time
}

fn read_body(edit input: Cursor) -> Body {
  size = input.le32()
  name = input.bytes(size).utf8() else fail Unreadable.bad_name
  if Body.read(name) is some(body) and body.name == name { return body }
  fail Unreadable.bad_name
}

fn read_number(edit input: Cursor) -> F64 {
  number = F64.from_bits(input.le64())
  if not number.is_finite() { fail Unreadable.bad_piece }
  number
}

// Only going forward means that no byte is read twice, whatever the links say.
fn follow(edit input: Cursor, link: u64) {
  offset = Size.of(link) else fail Unreadable.bad_link
  skipped = offset - input.position()
  if not (0 <= skipped <= input.remaining()) { fail Unreadable.bad_link }
  _ = input.bytes(skipped)
}

fn read_pieces(edit input: Cursor) -> List<Piece> {
  var pieces = List<Piece>(), start = read_time(edit input)
  for _ in 0..input.le64() {
    end = read_time(edit input)
    if end <= start { fail Unreadable.bad_time }

    var coefficients = List<Vector>()
    for _ in 0..input.le32() {
      coefficients.push(
        vec3(read_number(edit input), read_number(edit input), read_number(edit input))
      )
    }

    if coefficients.is_empty() { fail Unreadable.bad_piece }
    pieces.push(Piece { span: Span { start, end }, coefficients })
    start = end
  }

  pieces
}

data Entry { object: Body, center: Body, span: Span, data_link: u64 }

fn read_entry(edit input: Cursor) -> Entry {
  object = read_body(edit input)
  center = read_body(edit input)
  start = read_time(edit input)
  end = read_time(edit input)
  if end < start { fail Unreadable.bad_time }
  Entry { object, center, span: Span { start, end }, data_link: input.le64() }
}

// Starts at the link to the first directory.
fn read_directories(edit input: Cursor) -> List<Segment> {
  var segments = List<Segment>(), link = input.le64()
  while link != 0 {
    follow(edit input, link)
    link = input.le64()
    var entries = List<Entry>()
    for _ in 0..input.le32() { entries.push(read_entry(edit input)) }
    for entry in entries {
      follow(edit input, entry.data_link)
      segment = Segment.of(entry.object, entry.center, entry.span, read_pieces(edit input))
      segments.push(segment else fail Unreadable.bad_segment)
    }
  }

  if not input.is_at_end() { fail Unreadable.extra_bytes }
  segments
}

// Returns the segments, oldest first.
pub fn decode(file: [u8]) -> List<Segment> {
  if not file.starts_with(magic) { fail Unreadable.other_format }
  contents = file[..file.size - trailer_size]
  var input = cursor.new(contents)
  {
    _ = input.bytes(magic.size)
    if input.le32() != version { fail Unreadable.other_version }
    if file.le32(contents.size) != crc.crc32(0, contents) { fail Unreadable.bad_checksum }
    read_directories(edit input)
  } catch cursor.Error(_) {
    fail Unreadable.cut_short
  }
}
