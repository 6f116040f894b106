// Lemmas about the file's layout.
part of segment_file

spec fn unlinked_entry_bytes(segment: Segment) -> List<u8> { label_bytes(segment) + link_bytes(0) }

// What the writer has after `head`, once `done` of a directory's segments have their data.
spec fn half_linked(head: [u8], segments: [Segment], done: Int) -> List<u8> {
  require 0 <= done <= segments.size

  head
    + entries_bytes(segments[..done], head.size + entries_size(segments))
    + segments[done..].flat_map(unlinked_entry_bytes)
    + segments[..done].flat_map(data_bytes)
}

proof fn unlinked_size(segments: [Segment]) {
  claim segments.flat_map(unlinked_entry_bytes).size == entries_size(segments)
}

proof fn linking_one_more(head: [u8], segments: [Segment], done: Int) {
  require 0 <= done < segments.size

  spec out = half_linked(head, segments, done)
  spec link = head.size + entries_size(segments[..=done]) - 8
  claim 0 <= link <= out.size - 8
  claim half_linked(head, segments, done + 1)
    == out[..link] + link_bytes(out.size) + out[link + 8..] + data_bytes(segments[done])

  unlinked_size(segments[done..])
  spec data_at = head.size + entries_size(segments)
  spec front = head + entries_bytes(segments[..done], data_at) + label_bytes(segments[done])
  spec back =
    segments[done + 1..].flat_map(unlinked_entry_bytes) + segments[..done].flat_map(data_bytes)
  prove out == front + link_bytes(0) + back
  prove front.size == link
  prove out[..link] == front and out[link + 8..] == back
  prove out.size == data_at + segments[..done].flat_map(data_bytes).size
  prove entries_bytes(segments[..=done], data_at)
    == entries_bytes(segments[..done], data_at) + label_bytes(segments[done]) + link_bytes(out.size)
}

spec fn entry_for(segment: Segment, data_link: u64) -> Entry {
  Entry { object: segment.object, center: segment.center, span: segment.span, data_link }
}

spec fn are_entries_for(entries: [Entry], segments: [Segment], data_at: Int) -> Bool {
  entries.size == segments.size and every i, entry in entries {
    entry == entry_for(segments[i], u64.wrap(data_at + segments[..i].flat_map(data_bytes).size))
  }
}

proof fn entry_comes_next(segments: [Segment], data_at: Int, i: Int) {
  require 0 <= i < segments.size
  claim entries_bytes(segments, data_at).starts_with(
    entries_bytes(segments[..i], data_at)
      + label_bytes(segments[i])
      + link_bytes(data_at + segments[..i].flat_map(data_bytes).size)
  )

  if i < segments.size - 1 { entry_comes_next(segments[..segments.size - 1], data_at, i) }
}
