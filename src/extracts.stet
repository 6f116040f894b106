// Cuts a file's segments down to a range of time.
import ./chains { Query, links_at, position, state }
import ./segment_file { decode, encode }
import ./segments { Segment, clipping_keeps_states }
import ./times { Span, Time }

pub fn extract(segments: [Segment], range: Span) -> List<Segment> {
  // An extract covers no time outside its range.
  claim every part in result {
    range.start <= part.span.start and part.span.end <= range.end
  }

  // Each part is clipped from a segment, so its coefficients are copies.
  claim every part in result {
    any segment in segments { identical(segment.clipped(range), some(part)) }
  }

  segments.filter_map(segment => segment.clipped(range))
}

// Inside its range, an extract gives the same position and state to the last bit, or refuses them
// as the whole file does.
pub proof fn answers_are_unchanged(segments: [Segment], range: Span, query: Query) {
  require range.start <= query.at <= range.end
  claim identical(position(extract(segments, range), query), position(segments, query))
  claim identical(state(extract(segments, range), query), state(segments, query))

  links_are_unchanged(segments, range, query.at)
}

// So it does once it has been saved and read back.
pub proof fn saved_answers_are_unchanged(file: [u8], range: Span, query: Query) {
  require range.start <= query.at <= range.end
  claim if decode(file) returns whole {
    identical(position(decode(encode(extract(whole, range))), query), position(whole, query))
      and identical(state(decode(encode(extract(whole, range))), query), state(whole, query))
  }

  if decode(file) returns whole { answers_are_unchanged(whole, range, query) }
}

pub proof fn links_are_unchanged(segments: [Segment], range: Span, at: Time) {
  require range.has(at)
  claim identical(links_at(extract(segments, range), at), links_at(segments, at))

  if segments.last() is some(last) {
    links_are_unchanged(segments[..segments.size - 1], range, at)
    if last.span.has(at) { clipping_keeps_states(last, range, at) }
  }
}
