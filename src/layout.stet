// The bytes that FORMAT.md gives each part of a file. The writer and the reader are each proved
// against these. The magic, the version and the directory's size are repeated here on purpose, so
// that a change to the code's constants breaks a proof.
part of segment_file

spec fn u32_bytes(number: u32) -> List<u8> {
  opaque

  claim result.size == 4

  [u8.wrap(number), u8.wrap(number >> 8), u8.wrap(number >> 16), u8.wrap(number >> 24)]
}

spec fn u64_bytes(number: u64) -> List<u8> {
  opaque

  claim result.size == 8

  [
    u8.wrap(number),
    u8.wrap(number >> 8),
    u8.wrap(number >> 16),
    u8.wrap(number >> 24),
    u8.wrap(number >> 32),
    u8.wrap(number >> 40),
    u8.wrap(number >> 48),
    u8.wrap(number >> 56),
  ]
}

spec fn time_bytes(at: Time) -> List<u8> { u64_bytes(u64.wrap(Int(at))) }

spec fn body_bytes(body: Body) -> List<u8> { u32_bytes(u32.wrap(body.name.size)) + body.name.bytes }

spec fn vector_bytes(vector: Vector) -> List<u8> {
  u64_bytes(vector.x.bits()) + u64_bytes(vector.y.bits()) + u64_bytes(vector.z.bits())
}

spec fn coefficients_bytes(coefficients: [Vector]) -> List<u8> {
  u32_bytes(u32.wrap(coefficients.size)) + coefficients.flat_map(vector_bytes)
}

spec fn piece_bytes(piece: Piece) -> List<u8> {
  time_bytes(piece.span.end) + coefficients_bytes(piece.coefficients)
}

spec fn data_bytes(segment: Segment) -> List<u8> {
  time_bytes(segment.pieces[0].span.start)
    + u64_bytes(u64.wrap(segment.pieces.size))
    + segment.pieces.flat_map(piece_bytes)
}

// All of a segment's entry but its link.
spec fn label_bytes(segment: Segment) -> List<u8> {
  body_bytes(segment.object)
    + body_bytes(segment.center)
    + time_bytes(segment.span.start)
    + time_bytes(segment.span.end)
}

spec fn link_bytes(offset: Int) -> List<u8> { u64_bytes(u64.wrap(offset)) }

spec fn entries_size(segments: [Segment]) -> Int {
  segments.sum(segment => label_bytes(segment).size + 8)
}

// The entries of segments whose data lies end to end from the offset `data_at`.
spec fn entries_bytes(segments: [Segment], data_at: Int) -> List<u8> {
  claim result.size == entries_size(segments)

  last = segments.last() else return []
  earlier = segments[..segments.size - 1]
  entries_bytes(earlier, data_at)
    + label_bytes(last)
    + link_bytes(data_at + earlier.flat_map(data_bytes).size)
}

// What follows a directory's link to the next one, if it starts at the offset `at`.
spec fn group_bytes(segments: [Segment], at: Int) -> List<u8> {
  u32_bytes(u32.wrap(segments.size))
    + entries_bytes(segments, at + 4 + entries_size(segments))
    + segments.flat_map(data_bytes)
}

// A link to the directory at `at`, or to nowhere if no segments are left for it.
spec fn next_link_bytes(segments: [Segment], at: Int) -> List<u8> {
  link_bytes(if segments.is_empty() { 0 } else { at })
}

spec fn directories_bytes(segments: [Segment], at: Int) -> List<u8> {
  decreases segments.size

  if segments.is_empty() { return [] }
  count = min(segments.size, 32)
  group = group_bytes(segments[..count], at + 8)
  next = at + 8 + group.size
  next_link_bytes(segments[count..], next) + group + directories_bytes(segments[count..], next)
}

spec fn contents_bytes(segments: [Segment]) -> List<u8> {
  "SAILSEGS".bytes + u32_bytes(1) + next_link_bytes(segments, 20) + directories_bytes(segments, 20)
}

// The file ends with the checksum of all that comes before.
spec fn is_sealed(file: [u8]) -> Bool {
  file.size >= 4 and file[file.size - 4..] == u32_bytes(crc.crc32_of(0, file[..file.size - 4]))
}

// The file holds just these segments, in this order.
pub spec fn holds(file: [u8], segments: [Segment]) -> Bool {
  is_sealed(file) and file[..file.size - 4] == contents_bytes(segments)
}
