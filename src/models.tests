// Plain models that several tests share. They look at every segment, and use none of the code that
// finds links, so that they can check it.
import ./bodies { Body }
import ./segments { Segment }

// The place of the last segment that covers a body at a tick.
pub fn winner_at(segments: [Segment], body: Body, tick: Int) -> Int? {
  segments.find_last_where(segment => {
    segment.object == body and Int(segment.span.start) <= tick <= Int(segment.span.end)
  })
}

// Whether newer winning segments lead from the center of the body's own back to it.
pub fn gives_way(segments: [Segment], body: Body, tick: Int) -> Bool {
  own = winner_at(segments, body, tick) else return false
  var reached = own
  for _ in segments {
    reached = winner_at(segments, segments[reached].center, tick) else return false
    if reached <= own { return reached == own }
  }

  false
}
