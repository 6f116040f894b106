import codec
import ./samples { Sketch, between, body, segments_of, still_segment }

fn small_file() -> List<u8> {
  encode([still_segment("sail", "moon", -5, 10, 1.5), still_segment("moon", "sun", 0, 9, 2.0)])
}

// Gives changed contents a checksum that matches, as a faulty writer would.
fn resealed(file: [u8]) -> List<u8> {
  var out = copy file[..file.size - trailer_size]
  out.put_le32(crc.crc32(0, out))
  out
}

// The proofs tie the writer and the reader to one layout. This ties that to the files that users
// already have.
test "a file has the bytes that FORMAT.md gives" {
  piece = Piece { span: between(-5, 10), coefficients: [vec3(1.5, -0.0, 5e-324)] }
  segment = try Segment.of(body("a"), body("bc"), between(-2, 3), [piece])
  hex = """
    5341494c53454753 01000000 1400000000000000
    0000000000000000 01000000
    01000000 61 02000000 6263 feffffffffffffff 0300000000000000 4300000000000000
    fbffffffffffffff 0100000000000000
    0a00000000000000 01000000 000000000000f83f 0000000000000080 0100000000000000
    ef9b36e3
    """
  expect encode([segment]) == codec.from_hex(hex.words().list().join(""))
}

test "segments read back in order, bit for bit" (sketches: [Sketch]) {
  segments = segments_of(sketches)
  file = encode(segments)
  expect decode(file) == segments
  expect encode(decode(file)) == file
}

test "a full directory links to the next" {
  segments = List.filled_by(each(31, 32, 33, 100), i => still_segment("sail", "sun", 0, 9, F64(i)))
  file = encode(segments)
  first_directory = Int(try file.le64(12))
  expect (file.le64(first_directory) != 0) == (segments.size > 32)
  expect decode(file) == segments
}

// The proofs only cover the layout that this program writes.
test "another writer's directories may have any size, and room between them" {
  segments = List.filled_by(40, i => still_segment("sail", "sun", 0, 9, F64(i)))
  padding = each(0, 5)
  var file = copy encode([])[..20], link = 12
  for group in segments.chunks(each(1, 7, 40)) {
    file.grow_by(padding, 255)
    point_here(edit file, link)
    link = put_directory(edit file, group)
  }

  file.put_le32(crc.crc32(0, file))
  expect decode(file) == segments
}

test "any flipped bit, and any cut, is refused" {
  file = small_file()
  for at in 0..file.size {
    expect decode(file[..at]) fails _
    for bit in 0..8 {
      var damaged = copy file
      damaged[at] ^= u8(1 << bit)
      expect decode(damaged) fails _
    }
  }
}

test "a faulty writer's file is refused for what's wrong with it" {
  faults: List<(Int, u8, Unreadable)> = [
    (0, 'X', :other_format),
    (8, 2, :other_version),
    (12, 0, :extra_bytes),
    (19, 255, :bad_link),
    (20, 20, :bad_link),  // The directory links to itself.
    (35, 255, :cut_short),
    (36, 'S', :bad_name),
    (36, 27, :bad_name),
    (55, 1, :bad_time),
    (56, 11, :bad_segment),  // The segment ends after its last piece.
    (135, 0, :bad_piece),
    (146, 127, :bad_piece),  // A coefficient is NaN.
  ]

  for (at, byte, expected) in faults {
    var file = small_file()
    file[at] = byte
    _ = decode(resealed(file)) catch reason {
      expect reason == expected
      continue
    }

    panic("the change at {at} was accepted")
  }
}

test "no faulty file makes the reader panic or hang" (changes: [(u16, u8)]) {
  var file = small_file()
  for (at, byte) in changes {
    file[Int(at) % file.size] = byte
    _ = decode(resealed(file)) catch _ {}
  }
}
