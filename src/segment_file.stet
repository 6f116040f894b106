// Writes and reads the binary file that FORMAT.md describes.
part layout, proofs/segment_file

import crc
import cursor { Cursor }
import vectors { vec3 }
import ./bodies { Body }
import ./pieces { Piece, Vector }
import ./segments { Segment }
import ./times { Span, Time }

const magic = "SAILSEGS"
const version: u32 = 1
const entries_per_directory = 32
const trailer_size = 4

fn put_time(edit out: List<u8>, at: Time) {
  claim out == old out + time_bytes(at)

  out.put_le64(u64.wrap(Int(at)))
}

fn put_body(edit out: List<u8>, body: Body) {
  claim out == old out + body_bytes(body)

  out.put_le32(u32(body.name.size))
  out.extend(body.name)
}

// Adds a link that leads nowhere yet, and returns where it is.
fn put_link(edit out: List<u8>) -> Int {
  claim out == old out + link_bytes(0) and result == old out.size

  out.put_le64(0)
  out.size - 8
}

// Makes an earlier link lead to whatever is added next.
fn point_here(edit out: List<u8>, link: Int) {
  require 0 <= link <= out.size - 8
  claim out == (old out)[..link] + link_bytes(old out.size) + (old out)[link + 8..]

  for i, byte in u64(out.size).le_bytes() { out[link + i] = byte }
}

fn put_vector(edit out: List<u8>, vector: Vector) {
  claim out == old out + vector_bytes(vector)

  for number in [vector.x, vector.y, vector.z] { out.put_le64(number.bits()) }
}

fn put_coefficients(edit out: List<u8>, coefficients: [Vector]) {
  claim out == old out + coefficients_bytes(coefficients)

  out.put_le32(u32(coefficients.size))
  for i, coefficient in coefficients {
    invariant out
      == old out + u32_bytes(u32.wrap(coefficients.size)) + coefficients[..i].flat_map(vector_bytes)

    put_vector(edit out, coefficient)
  }
}

fn put_data(edit out: List<u8>, segment: Segment) {
  claim out == old out + data_bytes(segment)

  put_time(edit out, segment.pieces[0].span.start)
  out.put_le64(u64(segment.pieces.size))
  spec head = out
  for i, piece in segment.pieces {
    invariant out == head + segment.pieces[..i].flat_map(piece_bytes)

    put_time(edit out, piece.span.end)
    put_coefficients(edit out, piece.coefficients)
  }
}

// Adds an entry for each segment, and returns where their links are.
fn put_entries(edit out: List<u8>, segments: [Segment]) -> List<Int> {
  claim out == old out + segments.flat_map(unlinked_entry_bytes)
  claim result.size == segments.size
    and every i, link in result { link == old out.size + entries_size(segments[..=i]) - 8 }

  var links = List<Int>()
  for done, segment in segments {
    invariant out == old out + segments[..done].flat_map(unlinked_entry_bytes)
    invariant out.size == old out.size + entries_size(segments[..done])
    invariant links.size == done
      and every i, link in links { link == old out.size + entries_size(segments[..=i]) - 8 }

    put_body(edit out, segment.object)
    put_body(edit out, segment.center)
    put_time(edit out, segment.span.start)
    put_time(edit out, segment.span.end)
    links.push(put_link(edit out))
  }

  links
}

// Adds a directory and its data, and returns where its link to the next one is.
fn put_directory(edit out: List<u8>, segments: [Segment]) -> Int {
  claim out == old out + link_bytes(0) + group_bytes(segments, old out.size + 8)
  claim result == old out.size

  next_link = put_link(edit out)
  out.put_le32(u32(segments.size))
  spec head = out
  prove head == old out + link_bytes(0) + u32_bytes(u32.wrap(segments.size))
  data_links = put_entries(edit out, segments)
  for i, segment in segments {
    invariant out == half_linked(head, segments, i)

    proof linking_one_more(head, segments, i)
    point_here(edit out, data_links[i])
    put_data(edit out, segment)
  }

  next_link
}

pub fn encode(segments: [Segment]) -> List<u8> {
  claim holds(result, segments)

  var out = copy magic.bytes
  out.put_le32(version)
  var link = put_link(edit out), rest = segments[..]
  while not rest.is_empty() {
    invariant 0 <= link <= out.size - 8
    invariant out[link..link + 8] == link_bytes(0)
    invariant contents_bytes(segments)
      == out[..link]
        + next_link_bytes(rest, out.size)
        + out[link + 8..]
        + directories_bytes(rest, out.size)

    count = min(rest.size, entries_per_directory)
    point_here(edit out, link)
    link = put_directory(edit out, rest[..count])
    rest = rest[count..]
  }

  prove out == contents_bytes(segments)
  out.put_le32(crc.crc32(0, out))
  out
}

pub table Unreadable | message: Str {
  other_format       | "it isn't a segment file"
  other_version      | "it's in a version of the format that this program doesn't know"
  bad_checksum       | "it's damaged or cut short: its checksum doesn't match"
  cut_short          | "it's damaged: it ends too soon"
  extra_bytes        | "it's damaged: there's data after its last segment"
  bad_link           | "it's damaged: a link leads backward or out of the file"
  bad_name           | "it's damaged: a body's name isn't valid"
  bad_time           | "it's damaged: a time is out of range or out of order"
  bad_piece          | "it's damaged: coefficients are missing or aren't finite"
  bad_segment        | "it's damaged: a segment is its own center, or its pieces don't cover it"
}

pub Unreadable is Shown {
  fn text(self) -> Text { @message }
}

fn read_time(edit input: Cursor) -> Time {
  Time.from_micros(Int.wrap(input.le64())) else fail Unreadable.bad_time
}

fn read_body(edit input: Cursor) -> Body {
  size = input.le32()
  name = input.bytes(size).utf8() else fail Unreadable.bad_name
  if Body.read(name) is some(body) and body.name == name { return body }
  fail Unreadable.bad_name
}

fn read_number(edit input: Cursor) -> F64 {
  number = F64.from_bits(input.le64())
  if not number.is_finite() { fail Unreadable.bad_piece }
  number
}

// Only going forward means that no byte is read twice, whatever the links say.
fn follow(edit input: Cursor, link: u64) {
  offset = Size.of(link) else fail Unreadable.bad_link
  skipped = offset - input.position()
  if not (0 <= skipped <= input.remaining()) { fail Unreadable.bad_link }
  _ = input.bytes(skipped)
}

fn read_pieces(edit input: Cursor) -> List<Piece> {
  var pieces = List<Piece>(), start = read_time(edit input)
  for _ in 0..input.le64() {
    end = read_time(edit input)
    if end <= start { fail Unreadable.bad_time }

    var coefficients = List<Vector>()
    for _ in 0..input.le32() {
      coefficients.push(
        vec3(read_number(edit input), read_number(edit input), read_number(edit input))
      )
    }

    if coefficients.is_empty() { fail Unreadable.bad_piece }
    pieces.push(Piece { span: Span { start, end }, coefficients })
    start = end
  }

  pieces
}

data Entry { object: Body, center: Body, span: Span, data_link: u64 }

fn read_entry(edit input: Cursor) -> Entry {
  object = read_body(edit input)
  center = read_body(edit input)
  start = read_time(edit input)
  end = read_time(edit input)
  if end < start { fail Unreadable.bad_time }
  Entry { object, center, span: Span { start, end }, data_link: input.le64() }
}

// Starts at the link to the first directory.
fn read_directories(edit input: Cursor) -> List<Segment> {
  var segments = List<Segment>(), link = input.le64()
  while link != 0 {
    follow(edit input, link)
    link = input.le64()
    var entries = List<Entry>()
    for _ in 0..input.le32() { entries.push(read_entry(edit input)) }
    for entry in entries {
      follow(edit input, entry.data_link)
      segment = Segment.of(entry.object, entry.center, entry.span, read_pieces(edit input))
      segments.push(segment else fail Unreadable.bad_segment)
    }
  }

  if not input.is_at_end() { fail Unreadable.extra_bytes }
  segments
}

// Returns the segments, oldest first.
pub fn decode(file: [u8]) -> List<Segment> {
  if not file.starts_with(magic) { fail Unreadable.other_format }
  contents = file[..file.size - trailer_size]
  var input = cursor.new(contents)
  {
    _ = input.bytes(magic.size)
    if input.le32() != version { fail Unreadable.other_version }
    if file.le32(contents.size) != crc.crc32(0, contents) { fail Unreadable.bad_checksum }
    read_directories(edit input)
  } catch cursor.Error(_) {
    fail Unreadable.cut_short
  }
}
