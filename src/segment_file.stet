// Writes and reads the binary file that FORMAT.md describes.
part layout, proofs/segment_file

import crc
import cursor { Cursor }
import vectors { vec3 }
import ./bodies { Body }
import ./pieces { Piece, Vector }
import ./segments { Segment }
import ./times { Span, Time }

const magic = "SAILSEGS"
const version: u32 = 1
const entries_per_directory = 32
const trailer_size = 4

fn put_time(edit out: List<u8>, at: Time) {
  claim out == old out + time_bytes(at)

  out.put_le64(u64.wrap(Int(at)))
}

fn put_body(edit out: List<u8>, body: Body) {
  claim out == old out + body_bytes(body)

  out.put_le32(u32(body.name.size))
  out.extend(body.name)
}

// Adds a link that leads nowhere yet, and returns where it is.
fn put_link(edit out: List<u8>) -> Int {
  claim out == old out + link_bytes(0) and result == old out.size

  out.put_le64(0)
  out.size - 8
}

// Makes an earlier link lead to whatever is added next.
fn point_here(edit out: List<u8>, link: Int) {
  require 0 <= link <= out.size - 8
  claim out == (old out)[..link] + link_bytes(old out.size) + (old out)[link + 8..]

  for i, byte in u64(out.size).le_bytes() { out[link + i] = byte }
}

fn put_vector(edit out: List<u8>, vector: Vector) {
  claim out == old out + vector_bytes(vector)

  for number in [vector.x, vector.y, vector.z] { out.put_le64(number.bits()) }
}

fn put_coefficients(edit out: List<u8>, coefficients: [Vector]) {
  claim out == old out + coefficients_bytes(coefficients)

  out.put_le32(u32(coefficients.size))
  for i, coefficient in coefficients {
    invariant out
      == old out + u32_bytes(u32.wrap(coefficients.size)) + coefficients[..i].flat_map(vector_bytes)

    put_vector(edit out, coefficient)
  }
}

fn put_data(edit out: List<u8>, segment: Segment) {
  claim out == old out + data_bytes(segment)

  put_time(edit out, segment.pieces[0].span.start)
  out.put_le64(u64(segment.pieces.size))
  spec head = out
  for i, piece in segment.pieces {
    invariant out == head + segment.pieces[..i].flat_map(piece_bytes)

    put_time(edit out, piece.span.end)
    put_coefficients(edit out, piece.coefficients)
  }
}

// Adds an entry for each segment, and returns where their links are.
fn put_entries(edit out: List<u8>, segments: [Segment]) -> List<Int> {
  claim out == old out + segments.flat_map(unlinked_entry_bytes)
  claim result.size == segments.size
    and every i, link in result { link == old out.size + entries_size(segments[..=i]) - 8 }

  var links = List<Int>()
  for done, segment in segments {
    invariant out.size == old out.size + entries_size(segments[..done])

    put_body(edit out, segment.object)
    put_body(edit out, segment.center)
    put_time(edit out, segment.span.start)
    put_time(edit out, segment.span.end)
    links.push(put_link(edit out))
  }

  links
}

// Adds a directory and its data, and returns where its link to the next one is.
fn put_directory(edit out: List<u8>, segments: [Segment]) -> Int {
  claim out == old out + link_bytes(0) + group_bytes(segments, old out.size + 8)
  claim result == old out.size

  next_link = put_link(edit out)
  out.put_le32(u32(segments.size))
  spec head = out
  prove head == old out + link_bytes(0) + u32_bytes(u32.wrap(segments.size))
  data_links = put_entries(edit out, segments)
  for i, segment in segments {
    invariant out == half_linked(head, segments, i)

    proof linking_one_more(head, segments, i)
    point_here(edit out, data_links[i])
    put_data(edit out, segment)
  }

  next_link
}

pub fn encode(segments: [Segment]) -> List<u8> {
  claim holds(result, segments)

  var out = copy magic.bytes
  out.put_le32(version)
  var link = put_link(edit out), rest = segments[..]
  while not rest.is_empty() {
    invariant 0 <= link <= out.size - 8
    invariant out[link..link + 8] == link_bytes(0)
    invariant contents_bytes(segments)
      == out[..link]
        + next_link_bytes(rest, out.size)
        + out[link + 8..]
        + directories_bytes(rest, out.size)

    count = min(rest.size, entries_per_directory)
    point_here(edit out, link)
    link = put_directory(edit out, rest[..count])
    rest = rest[count..]
  }

  prove out == contents_bytes(segments)
  out.put_le32(crc.crc32(0, out))
  out
}

pub table Unreadable | message: Str {
  other_format       | "it isn't a segment file"
  other_version      | "it's in a version of the format that this program doesn't know"
  bad_checksum       | "it's damaged or cut short: its checksum doesn't match"
  cut_short          | "it's damaged: it ends too soon"
  extra_bytes        | "it's damaged: there's data after its last segment"
  bad_link           | "it's damaged: a link leads backward or out of the file"
  bad_name           | "it's damaged: a body's name isn't valid"
  bad_time           | "it's damaged: a time is out of range or out of order"
  bad_piece          | "it's damaged: coefficients are missing or aren't finite"
  bad_segment        | "it's damaged: a segment is its own center, or its pieces don't cover it"
}

pub Unreadable is Shown {
  fn text(self) -> Text { @message }
}

// Each reader claims that if a value's bytes come next, it returns that value and moves past them.

fn read_u32(edit input: Cursor) -> u32 {
  claim every number: u32 {
    if (old input.rest).starts_with(u32_bytes(number)) {
      succeeds and result == number and old input.rest == u32_bytes(number) + input.rest
    }
  }

  input.le32()
}

fn read_u64(edit input: Cursor) -> u64 {
  claim every number: u64 {
    if (old input.rest).starts_with(u64_bytes(number)) {
      succeeds and result == number and old input.rest == u64_bytes(number) + input.rest
    }
  }

  input.le64()
}

fn read_time(edit input: Cursor) -> Time {
  claim every at: Time {
    if (old input.rest).starts_with(time_bytes(at)) {
      succeeds and result == at and old input.rest == time_bytes(at) + input.rest
    }
  }

  Time.from_micros(Int.wrap(read_u64(edit input))) else fail Unreadable.bad_time
}

fn read_body(edit input: Cursor) -> Body {
  claim every body: Body {
    if (old input.rest).starts_with(body_bytes(body)) {
      succeeds and result == body and old input.rest == body_bytes(body) + input.rest
    }
  }

  size = read_u32(edit input)
  name = input.bytes(size).utf8() else fail Unreadable.bad_name
  if Body.read(name) is some(body) and body.name == name { return body }
  fail Unreadable.bad_name
}

fn read_vector(edit input: Cursor) -> Vector {
  claim every vector: Vector {
    if (old input.rest).starts_with(vector_bytes(vector)) {
      succeeds and identical(result, vector) and old input.rest == vector_bytes(vector) + input.rest
    }
  }

  x = F64.from_bits(read_u64(edit input))
  y = F64.from_bits(read_u64(edit input))
  z = F64.from_bits(read_u64(edit input))
  vec3(x, y, z)
}

fn read_coefficients(edit input: Cursor) -> List<Vector> {
  claim if succeeds { result.size <= u32.max_value() }
  claim every piece: Piece {
    if (old input.rest).starts_with(coefficients_bytes(piece.coefficients)) {
      succeeds
        and identical(result, piece.coefficients)
        and old input.rest == coefficients_bytes(piece.coefficients) + input.rest
    }
  }

  count = read_u32(edit input)
  var coefficients = List<Vector>()
  for i in 0..Int(count) {
    invariant every piece: Piece {
      if (old input.rest).starts_with(coefficients_bytes(piece.coefficients)) {
        count == piece.coefficients.size
          and identical(coefficients[..], piece.coefficients[..i])
          and old input.rest == u32_bytes(count) + coefficients.flat_map(vector_bytes) + input.rest
      }
    }

    coefficients.push(read_vector(edit input))
  }

  coefficients
}

fn read_piece(edit input: Cursor, start: Time) -> Piece {
  claim every piece: Piece {
    if piece.span.start == start and (old input.rest).starts_with(piece_bytes(piece)) {
      succeeds and identical(result, piece) and old input.rest == piece_bytes(piece) + input.rest
    }
  }

  end = read_time(edit input)
  if end <= start { fail Unreadable.bad_time }

  coefficients = read_coefficients(edit input)
  if coefficients.is_empty() or not coefficients.all(coefficient => coefficient.is_finite()) {
    fail Unreadable.bad_piece
  }

  Piece { span: Span { start, end }, coefficients }
}

fn read_pieces(edit input: Cursor) -> List<Piece> {
  claim every segment: Segment {
    if (old input.rest).starts_with(data_bytes(segment)) {
      succeeds
        and identical(result, segment.pieces)
        and old input.rest == data_bytes(segment) + input.rest
    }
  }

  first_start = read_time(edit input)
  count = read_u64(edit input)
  var pieces = List<Piece>(), start = first_start
  for i in 0..count {
    invariant start == if pieces.last() is some(last) { last.span.end } else { first_start }
    invariant every segment: Segment {
      if (old input.rest).starts_with(data_bytes(segment)) {
        count == segment.pieces.size
          and first_start == segment.pieces[0].span.start
          and identical(pieces[..], segment.pieces[..Int(i)])
          and old input.rest
            == time_bytes(first_start)
              + u64_bytes(count)
              + pieces.flat_map(piece_bytes)
              + input.rest
      }
    }

    piece = read_piece(edit input, start)
    start = piece.span.end
    pieces.push(piece)
  }

  pieces
}

// Only going forward means that no byte is read twice, whatever the links say.
fn follow(edit input: Cursor, link: u64) {
  claim if link == (old input).position() { succeeds and input.rest == old input.rest }

  offset = Size.of(link) else fail Unreadable.bad_link
  skipped = offset - input.position()
  if not (0 <= skipped <= input.remaining()) { fail Unreadable.bad_link }
  _ = input.bytes(skipped)
}

data Entry { object: Body, center: Body, span: Span, data_link: u64 }

fn read_entry(edit input: Cursor) -> Entry {
  claim every segment: Segment {
    every link: u64 {
      if (old input.rest).starts_with(label_bytes(segment) + u64_bytes(link)) {
        succeeds
          and result == entry_for(segment, link)
          and old input.rest == label_bytes(segment) + u64_bytes(link) + input.rest
      }
    }
  }

  object = read_body(edit input)
  center = read_body(edit input)
  start = read_time(edit input)
  end = read_time(edit input)
  if end < start { fail Unreadable.bad_time }
  Entry { object, center, span: Span { start, end }, data_link: read_u64(edit input) }
}

fn read_entries(edit input: Cursor) -> List<Entry> {
  claim every group: List<Segment> {
    every data_at: Size {
      if group.size <= 32
          and (old input.rest).starts_with(
            u32_bytes(u32.wrap(group.size)) + entries_bytes(group, data_at)
          ) {
        succeeds
          and are_entries_for(result, group, data_at)
          and old input.rest
            == u32_bytes(u32.wrap(group.size)) + entries_bytes(group, data_at) + input.rest
      }
    }
  }

  count = read_u32(edit input)
  var entries = List<Entry>()
  for i in 0..Int(count) {
    invariant every group: List<Segment> {
      every data_at: Size {
        if group.size <= 32
            and (old input.rest).starts_with(
              u32_bytes(u32.wrap(group.size)) + entries_bytes(group, data_at)
            ) {
          count == group.size
            and are_entries_for(entries, group[..i], data_at)
            and old input.rest == u32_bytes(count) + entries_bytes(group[..i], data_at) + input.rest
        }
      }
    }

    prove every group: List<Segment> {
      every data_at: Size {
        if i < group.size {
          entries_bytes(group, data_at).starts_with(
            entries_bytes(group[..i], data_at)
              + label_bytes(group[i])
              + link_bytes(data_at + group[..i].flat_map(data_bytes).size)
          )
        }
      }
    } by {
      entry_comes_next(group, data_at, i)
    }

    entries.push(read_entry(edit input))
  }

  entries
}

fn read_segment(edit input: Cursor, entry: Entry) -> Segment {
  claim every segment: Segment {
    if entry == entry_for(segment, u64((old input).position()))
        and (old input.rest).starts_with(data_bytes(segment)) {
      succeeds and identical(result, segment) and old input.rest == data_bytes(segment) + input.rest
    }
  }

  follow(edit input, entry.data_link)
  Segment.of(entry.object, entry.center, entry.span, read_pieces(edit input))
    else fail Unreadable.bad_segment
}

// Reads a directory's entries and their data.
fn read_group(edit input: Cursor) -> List<Segment> {
  spec at = (old input).position()
  claim every group: List<Segment> {
    if group.size <= 32 and (old input.rest).starts_with(group_bytes(group, at)) {
      succeeds
        and identical(result, group)
        and old input.rest == group_bytes(group, at) + input.rest
    }
  }

  entries = read_entries(edit input)
  spec data = input.rest
  spec data_at = input.position()
  prove every group: List<Segment> {
    if group.size <= 32 and (old input.rest).starts_with(group_bytes(group, at)) {
      data_at == at + 4 + entries_size(group)
        and are_entries_for(entries, group, data_at)
        and data.starts_with(group.flat_map(data_bytes))
    }
  }

  var segments = List<Segment>()
  for i, entry in entries {
    invariant input.position() + input.rest.size == data_at + data.size
    invariant every group: List<Segment> {
      if are_entries_for(entries, group, data_at) and data.starts_with(group.flat_map(data_bytes)) {
        identical(segments[..], group[..i]) and data == group[..i].flat_map(data_bytes) + input.rest
      }
    }

    prove every group: List<Segment> {
      if are_entries_for(entries, group, data_at) and data.starts_with(group.flat_map(data_bytes)) {
        entry == entry_for(group[i], u64(input.position()))
          and input.rest.starts_with(data_bytes(group[i]))
      }
    }

    segments.push(read_segment(edit input, entry))
  }

  segments
}

// Starts at the link to the first directory.
fn read_directories(edit input: Cursor) -> List<Segment> {
  spec first_at = (old input).position() + 8
  claim every all: List<Segment> {
    if old input.rest == next_link_bytes(all, first_at) + directories_bytes(all, first_at) {
      succeeds and identical(result, all)
    }
  }

  var segments = List<Segment>(), link = read_u64(edit input)
  while link != 0 {
    invariant every all: List<Segment> {
      if old input.rest == next_link_bytes(all, first_at) + directories_bytes(all, first_at) {
        input.position() > 0
          and segments.size <= all.size
          and identical(segments[..], all[..segments.size])
          and link == (if segments.size == all.size { 0 } else { input.position() })
          and input.rest == directories_bytes(all[segments.size..], input.position())
      }
    }

    follow(edit input, link)
    link = read_u64(edit input)
    segments.append(read_group(edit input))
  }

  if not input.is_at_end() { fail Unreadable.extra_bytes }
  segments
}

// Returns the segments, oldest first.
pub fn decode(file: [u8]) -> List<Segment> {
  // A file gives back the segments that it holds, in order and bit for bit.
  claim every segments: List<Segment> {
    if holds(file, segments) { succeeds and identical(result, segments) }
  }

  // No file is read unless its checksum matches.
  claim if succeeds { is_sealed(file) }

  if not file.starts_with(magic) { fail Unreadable.other_format }
  contents = file[..file.size - trailer_size]
  var input = cursor.new(contents)
  {
    _ = input.bytes(magic.size)
    if read_u32(edit input) != version { fail Unreadable.other_version }
    if file.le32(contents.size) != crc.crc32(0, contents) { fail Unreadable.bad_checksum }
    read_directories(edit input)
  } catch cursor.Error(_) {
    fail Unreadable.cut_short
  }
}

// Returns the file that has `added` after the segments of `saved`, which is none for a new file.
pub fn appended(saved: [u8]?, added: [Segment]) -> List<u8> {
  claim if saved is none { succeeds and holds(result, added) }
  claim if saved is some(file) {
    if decode(file) returns older { succeeds and holds(result, older + added) } else { fails }
  }

  var segments = if saved is some(file) { decode(file) } else { List<Segment>() }
  segments.extend(added)
  encode(segments)
}

// Segments read back in order and bit for bit.
pub proof fn reads_back(segments: [Segment]) {
  claim identical(decode(encode(segments))[..], segments)
}

// A file that was sound is refused once any one of its bytes changes.
pub proof fn changed_byte_is_refused(sound: [u8], damaged: [u8], at: Int, byte: u8) {
  require is_sealed(sound), 0 <= at < sound.size, byte != sound[at]
  require damaged == sound.with_item_at(at, byte)
  claim decode(damaged) fails _

  spec end = sound.size - trailer_size
  if at < end { crc.crc32_shows_change(0, sound[..end], at, byte) }
}
