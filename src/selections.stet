// Decides what an extract holds. Every extract goes through `select`, which without a name only
// cuts each segment to the range. With a name, just leaving out the other segments would bring back
// whatever they override, so each is cut to the times when its object's link is taken.
part proofs/selections

import ./bodies { Body }
import ./chains { Link, Query, gives_way, links_at, newest, oldest_in_loop, position, state }
import ./extracts { extract }
import ./segment_file { decode, encode }
import ./segments { Segment, clipping_keeps_states }
import ./times { Span, Time }

// A name that isn't given matches any body.
pub data Selection { object: Body? = none, center: Body? = none }

pub fn Selection.matches(self, object: Body, center: Body) -> Bool {
  (@object is none or @object == object) and (@center is none or @center == center)
}

// Every link that matches has this body at one of its ends.
fn Selection.named_body(self) -> Body? { @object else @center }

// A link is taken if no newer one overrides it, it matches, and it doesn't give way in a loop.
pub spec fn is_taken(links: [Link], selection: Selection, object: Body) -> Bool {
  newest(links, object) is some(link)
    and (if selection.object is some(wanted) { object == wanted })
    and (if selection.center is some(wanted) { link.center == wanted })
    and not gives_way(links, object)
}

fn taken_objects(links: [Link], selection: Selection) -> Set<Body> {
  require selection.named_body() is not none
  claim every object: Body { result.has(object) == is_taken(links, selection, object) }

  var objects = Set<Body>()
  for i, link in links {
    invariant every object: Body {
      objects.has(object)
        == (newest(links[..i], object) is some(last) and selection.matches(object, last.center))
    }

    if selection.matches(link.object, link.center) {
      objects.add(link.object)
    } else {
      objects.swap_remove(link.object)
    }
  }

  if selection.named_body() is some(named) {
    if oldest_in_loop(links, named) is some(oldest) { objects.swap_remove(oldest) }
    prove every object: Body {
      if objects.has(object) and gives_way(links, object) { false }
    } by {
      if newest(links, object) is some(link) {
        chains.giving_way_is_found_from_ends(links, link, named)
      }
    }
  }

  objects
}

spec fn any_has(spans: [Span], at: Time) -> Bool {
  any span in spans { span.has(at) }
}

// Joins the span to the last one if they touch, so that no segment is split without need.
fn add_span(edit spans: List<Span>, span: Span) {
  claim every at: Time {
    any_has(spans, at) == (any_has(old spans, at) or span.has(at))
  }

  if spans.last() is some(last) and Int(last.end) + 1 == Int(span.start) {
    spans[spans.size - 1] = Span { start: last.start, end: span.end }
  } else {
    spans.push(span)
  }
}

// Each segment covers all of the range, or none of it.
spec fn is_steady(segments: [Segment], range: Span) -> Bool {
  every segment in segments {
    (segment.span.start <= range.start and range.end <= segment.span.end)
      or segment.span.end < range.start
      or range.end < segment.span.start
  }
}

// Divides a range where a segment starts or ends, with about half of such places on each side.
fn halves(segments: [Segment], range: Span) -> (Span, Span)? {
  claim if result is some((early, late)) {
    early.start == range.start and Int(early.end) + 1 == Int(late.start) and late.end == range.end
  } else {
    is_steady(segments, range)
  }

  cuts = (
    segments.map(segment => Int(segment.span.start))
      + segments.map(segment => Int(segment.span.end) + 1)
  ).filter(cut => Int(range.start) < cut <= Int(range.end))
  middle = try cuts.sorted().get(cuts.size / 2)
  (Span { start: range.start, end: Time(middle - 1) }, Span { start: Time(middle), end: range.end })
}

// For each object, the spans in which its link is taken, in order.
type TakenSpans = Map<Body, List<Span>>

spec fn is_listed(taken: TakenSpans, object: Body, at: Time) -> Bool {
  taken.get(object) is some(spans) and any_has(spans, at)
}

// Each half only gets its own segments, so that a long file isn't searched again for every span.
fn add_taken_spans(edit taken: TakenSpans, segments: [Segment], range: Span, selection: Selection) {
  require selection.named_body() is not none
  claim every object: Body {
    every at: Time {
      is_listed(taken, object, at)
        == (is_listed(old taken, object, at)
          or (range.has(at) and is_taken(links_at(segments, at), selection, object)))
    }
  } by {
    if halves(segments, range) is some((early, late)) {
      if early.has(at) { extracts.links_are_unchanged(segments, early, at) }
      if late.has(at) { extracts.links_are_unchanged(segments, late, at) }
    } else if range.has(at) {
      steady_links(segments, range, at)
      chains.same_links_win(links_at(segments, at), links_at(segments, range.start), object)
      chains.same_links_win(links_at(segments, range.start), links_at(segments, at), object)
    }
  }

  if halves(segments, range) is some((early, late)) {
    add_taken_spans(edit taken, extract(segments, early), early, selection)
    add_taken_spans(edit taken, extract(segments, late), late, selection)
    return
  }

  // The same segments cover all of the range, so any time stands for the rest.
  objects = taken_objects(links_at(segments, range.start), selection)
  for object in objects {
    invariant every body: Body {
      every at: Time {
        is_listed(taken, body, at)
          == (is_listed(old taken, body, at)
            or (range.has(at) and objects.has(body) and not _rest.has(body)))
      }
    }

    add_span(edit taken.get_or_insert(object, []), range)
  }
}

fn parts_of(segment: Segment, taken: TakenSpans, selection: Selection) -> List<Segment> {
  claim every part in result {
    selection.matches(part.object, part.center)
      and identical(segment.clipped(part.span), some(part))
      and is_listed(taken, part.object, part.span.start)
      and is_listed(taken, part.object, part.span.end)
  }

  claim every object: Body {
    every at: Time {
      identical(
        newest(links_at(result, at), object),
        if segment.object == object
            and selection.matches(object, segment.center)
            and is_listed(taken, object, at) {
          chains.link_at(segment, at)
        } else {
          none
        },
      )
    }
  } by {
    if taken.get(segment.object) is some(spans) { parts_keep_link(segment, spans, object, at) }
  }

  if not selection.matches(segment.object, segment.center) { return [] }
  spans = taken.get(segment.object) else return []
  spans.filter_map(span => segment.clipped(span))
}

pub fn select(segments: [Segment], range: Span, selection: Selection) -> List<Segment> {
  // Every part matches each name that was given.
  claim every part in result {
    (if selection.object is some(object) { part.object == object })
      and (if selection.center is some(center) { part.center == center })
  }

  // It's inside the range, and it's clipped from a segment, so its coefficients are copies.
  claim every part in result {
    range.start <= part.span.start and part.span.end <= range.end
  }

  claim every part in result {
    any segment in segments { identical(segment.clipped(part.span), some(part)) }
  }

  // With a name, an object has the whole file's link just when that's taken, and otherwise none.
  claim if selection.object is none and selection.center is none {
    identical(result, extract(segments, range))
  } else {
    every object: Body {
      every at: Time {
        identical(
          newest(links_at(result, at), object),
          if range.has(at) and is_taken(links_at(segments, at), selection, object) {
            newest(links_at(segments, at), object)
          } else {
            none
          },
        )
      }
    }
  }

  if selection.named_body() is none { return extract(segments, range) }

  var taken: TakenSpans = Map()
  add_taken_spans(edit taken, segments, range, selection)
  parts = segments.flat_map(segment => parts_of(segment, taken, selection))
  prove every object: Body {
    every at: Time { keeps_link(parts, segments, taken, selection, object, at) }
  } by {
    parts_keep_winner(segments, taken, selection, object, at)
  }

  parts
}

// Whatever the names, a saved extract gives the whole file's position and state to the last bit, or
// else reports a missing link.
pub proof fn answers_are_unchanged(
  whole: [Segment],
  range: Span,
  selection: Selection,
  query: Query,
) {
  require range.start <= query.at <= range.end

  spec saved = decode(encode(select(whole, range, selection)))
  claim if position(saved, query) is not :missing_link(_, _) {
    identical(position(saved, query), position(whole, query))
      and identical(state(saved, query), state(whole, query))
  }

  if selection.named_body() is none {
    extracts.answers_are_unchanged(whole, range, query)
  } else {
    chains.winners_give_same_answers(select(whole, range, selection), whole, query)
  }
}
