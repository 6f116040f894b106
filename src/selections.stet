// Extracts the segments of one object, or of one center. Just leaving out the others would bring
// back whatever they override, so each segment is cut to the times when its object's link is taken.
import ./bodies { Body }
import ./chains { Link, links_at, oldest_in_loop }
import ./extracts { extract }
import ./segments { Segment }
import ./times { Span, Time }

// A name that isn't given matches any body.
pub data Selection { object: Body? = none, center: Body? = none }

pub fn Selection.matches(self, object: Body, center: Body) -> Bool {
  (@object is none or @object == object) and (@center is none or @center == center)
}

// Every link that matches has this body at one of its ends.
fn Selection.named_body(self) -> Body? { @object else @center }

// Returns the objects whose newest link matches, and doesn't give way in a loop.
fn taken_objects(links: [Link], selection: Selection) -> Set<Body> {
  var objects = Set<Body>()
  for link in links {
    if selection.matches(link.object, link.center) {
      objects.add(link.object)
    } else {
      objects.swap_remove(link.object)
    }
  }

  if selection.named_body() is some(named) and oldest_in_loop(links, named) is some(oldest) {
    objects.swap_remove(oldest)
  }

  objects
}

// Joins the span to the last one if they touch, so that no segment is split without need.
fn add_span(edit spans: List<Span>, span: Span) {
  if spans.last() is some(last) and Int(last.end) + 1 == Int(span.start) {
    spans[spans.size - 1] = Span { start: last.start, end: span.end }
  } else {
    spans.push(span)
  }
}

// Divides a range where a segment starts or ends, with about half of such places on each side.
fn halves(segments: [Segment], range: Span) -> (Span, Span)? {
  cuts = (
    segments.map(segment => Int(segment.span.start))
      + segments.map(segment => Int(segment.span.end) + 1)
  ).filter(cut => Int(range.start) < cut <= Int(range.end))
  middle = try cuts.sorted().get(cuts.size / 2)
  (Span { start: range.start, end: Time(middle - 1) }, Span { start: Time(middle), end: range.end })
}

// For each object, the spans in which its link is taken, in order.
type Coverage = Map<Body, List<Span>>

// Each half only gets its own segments, so that a long file isn't searched again for every span.
fn add_coverage(edit coverage: Coverage, segments: [Segment], range: Span, selection: Selection) {
  if halves(segments, range) is some((early, late)) {
    add_coverage(edit coverage, extract(segments, early), early, selection)
    add_coverage(edit coverage, extract(segments, late), late, selection)
    return
  }

  // The same segments cover all of the range, so any time stands for the rest.
  for object in taken_objects(links_at(segments, range.start), selection) {
    add_span(edit coverage.get_or_insert(object, []), range)
  }
}

pub fn select(segments: [Segment], range: Span, selection: Selection) -> List<Segment> {
  if selection.named_body() is none { return extract(segments, range) }

  var coverage: Coverage = Map()
  add_coverage(edit coverage, segments, range, selection)

  var parts = List<Segment>()
  for segment in segments {
    if selection.matches(segment.object, segment.center)
        and coverage.get(segment.object) is some(spans) {
      parts.append(spans.filter_map(span => segment.clipped(span)))
    }
  }

  parts
}
