// An index finds the links that a query needs, without looking at a file's other segments.
part proofs/indexes

import ./bodies { Body }
import ./chains { Answer, Link, Query, Route, State, agree_on, link_at, links_at, newest, rank }
import ./pieces { Vector }
import ./segments { Segment }
import ./timelines { Entry, Timeline, last_entry }
import ./times { Span, Time }

// Each body's timeline has the places of its segments in the list. It only serves for the span, so
// that a long file isn't all indexed for the sake of one time.
pub type Index {
  pub readonly segments: [Segment],
  pub readonly span: Span,
  timelines: Map<Body, Timeline>,
}
  claim every body: Body {
    every at: Time {
      if @span.has(at) {
        winner_in(@timelines, body, at) == last_covering(@segments, body, at)
      }
    }
  }

spec fn last_covering(segments: [Segment], body: Body, at: Time) -> Int? {
  segments.find_last_where(segment => segment.object == body and segment.span.has(at))
}

fn winner_in(timelines: Map<Body, Timeline>, body: Body, at: Time) -> Int? {
  (try timelines.get(body)).winner(at)
}

pub fn Index.of(segments: [Segment], span: Span) -> Index {
  claim identical(result.segments, segments) and result.span == span
  claim terminates

  var entries = Map<Body, List<Entry>>()
  for place, segment in segments {
    invariant every body: Body {
      every at: Time {
        if span.has(at) {
          last_covering(segments[..place], body, at)
            == if entries.get(body) is some(own) { last_entry(own, at) } else { none }
        }
      }
    }

    if segment.span.overlap(span) is not none {
      entries.get_or_insert(segment.object, []).push(Entry { span: segment.span, number: place })
    }
  }

  var timelines = Map<Body, Timeline>()
  for object, own in entries {
    invariant every body: Body {
      every at: Time {
        winner_in(timelines, body, at)
          == if entries.get(body) is some(done) and not _rest.has(body) {
            last_entry(done, at)
          } else {
            none
          }
      }
    }

    timelines[object] = Timeline.of(own)
  }

  Index { segments, span, timelines }
}

// The place is that of its object's last segment that covers the time.
spec fn wins(segments: [Segment], place: Int, at: Time) -> Bool {
  0 <= place < segments.size and last_covering(segments, segments[place].object, at) == place
}

spec fn has_winner(segments: [Segment], places: [Int], body: Body, at: Time) -> Bool {
  if last_covering(segments, body, at) is some(place) { places.has(place) }
}

// Each place is a winner's, and so is that of its center's winner.
spec fn is_closed(segments: [Segment], places: [Int], at: Time) -> Bool {
  every place in places {
    wins(segments, place, at) and has_winner(segments, places, segments[place].center, at)
  }
}

fn Index.add_winners(self, edit places: List<Int>, start: Body, at: Time) {
  proved require @span.has(at) and is_closed(@segments, places, at)
  claim is_closed(@segments, places, at) and has_winner(@segments, places, start, at)
  claim every place in old places { places.has(place) }
  claim terminates

  var next = winner_in(@timelines, start, at)
  while next is some(place) and not places.has(place) {
    invariant if next is some(pending) { wins(@segments, pending, at) }
    invariant has_winner(@segments, places, start, at)
      or last_covering(@segments, start, at) == next
    invariant every found in places {
      wins(@segments, found, at)
        and (has_winner(@segments, places, @segments[found].center, at)
          or last_covering(@segments, @segments[found].center, at) == next)
    }

    decreases range_list(0, @segments.size).count(other => not places.has(other))

    prove range_list(0, @segments.size)[place] == place
    places.push(place)
    next = winner_in(@timelines, @segments[place].center, at)
  }
}

// The winning links of the query's bodies, of their centers and so on. They're oldest first, since
// that decides which link of a loop gives way.
fn Index.links_for(self, query: Query) -> List<Link> {
  spec all = links_at(@segments, query.at)

  proved require @span.has(query.at)
  claim agree_on(result, all, query.object) and agree_on(result, all, query.center)
  claim chains.agree_upward(result, all) and chains.agree_in_order(result, all)

  var places = List<Int>()
  @add_winners(edit places, query.object, query.at)
  @add_winners(edit places, query.center, query.at)
  places.sort()
  prove is_closed(@segments, places, query.at)
  links =
    places.map(place => link_at(@segments[place], query.at) else panic("a winner covers its time"))
  proof winners_agree(@segments, places, links, query.at)
  links
}

fn Index.route_for(self, query: Query) -> Route {
  proved require @span.has(query.at)
  claim if chains.route_for(links_at(@segments, query.at), query) returns whole {
    identical(result, whole)
  }

  links = @links_for(query)
  proof chains.routes_agree(links, links_at(@segments, query.at), query)
  chains.route_for(links, query)
}

pub fn Index.position(self, query: Query) -> Answer<Vector> {
  proved require @span.has(query.at)
  claim identical(result, chains.position(@segments, query))
  claim terminates

  @route_for(query).position()
}

pub fn Index.state(self, query: Query) -> Answer<State> {
  proved require @span.has(query.at)
  claim identical(result, chains.state(@segments, query))
  claim terminates

  @route_for(query).state(query.at)
}
