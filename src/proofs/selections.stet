// Lemmas about the links that a selection keeps.
part of selections

proof fn steady_links(segments: [Segment], range: Span, at: Time) {
  require is_steady(segments, range), range.has(at)
  claim chains.have_same_bodies(links_at(segments, at), links_at(segments, range.start))

  if segments.size > 0 { steady_links(segments[..segments.size - 1], range, at) }
}

proof fn parts_keep_link(segment: Segment, spans: [Span], object: Body, at: Time) {
  claim identical(
    newest(links_at(spans.filter_map(span => segment.clipped(span)), at), object),
    if segment.object == object and any_has(spans, at) {
      chains.link_at(segment, at)
    } else {
      none
    },
  )

  if spans.last() is some(last) {
    parts_keep_link(segment, spans[..spans.size - 1], object, at)
    if segment.span.has(at) and last.has(at) { clipping_keeps_states(segment, last, at) }
  }
}

spec fn keeps_link(
  parts: [Segment],
  segments: [Segment],
  taken: TakenSpans,
  selection: Selection,
  object: Body,
  at: Time,
) -> Bool {
  kept = newest(links_at(parts, at), object)
  if not is_listed(taken, object, at) { return kept is none }
  link = newest(links_at(segments, at), object) else return true
  not selection.matches(object, link.center) or identical(kept, some(link))
}

proof fn parts_keep_winner(
  segments: [Segment],
  taken: TakenSpans,
  selection: Selection,
  object: Body,
  at: Time,
) {
  spec parts = segments.flat_map(segment => parts_of(segment, taken, selection))

  require parts.size <= Size.max_items()

  claim keeps_link(parts, segments, taken, selection, object, at)

  if segments.last() is some(last) {
    spec older = segments[..segments.size - 1]
    spec older_parts = older.flat_map(segment => parts_of(segment, taken, selection))
    parts_keep_winner(older, taken, selection, object, at)
    chains.added_segments_win(older_parts, parts_of(last, taken, selection), object, at)
    chains.last_added_wins(older, last, object, at)
  }
}
