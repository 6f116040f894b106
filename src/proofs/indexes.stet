// Lemmas that the links which an index finds are the whole file's winners, in the same order.
part of indexes

proof fn newest_is_last_covering(segments: [Segment], body: Body, at: Time) {
  claim identical(
    newest(links_at(segments, at), body),
    if last_covering(segments, body, at) is some(place) {
      link_at(segments[place], at)
    } else {
      none
    },
  )

  if segments.size > 0 {
    newest_is_last_covering(segments[..segments.size - 1], body, at)
  }
}

proof fn ranks_follow_places(segments: [Segment], a: Body, b: Body, at: Time) {
  claim (rank(links_at(segments, at), a) <= rank(links_at(segments, at), b))
    == ((last_covering(segments, a, at) else -1) <= (last_covering(segments, b, at) else -1))

  if segments.size > 0 { ranks_follow_places(segments[..segments.size - 1], a, b, at) }
}

spec fn are_links_of(segments: [Segment], places: [Int], links: [Link], at: Time) -> Bool {
  links.size == places.size and every i in 0..places.size {
    wins(segments, places[i], at) and identical(link_at(segments[places[i]], at), some(links[i]))
  }
}

proof fn found_link_wins(segments: [Segment], places: [Int], links: [Link], body: Body, at: Time) {
  require are_links_of(segments, places, links, at)
  claim agree_on(links, links_at(segments, at), body) == has_winner(segments, places, body, at)
  claim if has_winner(segments, places, body, at) {
    last_covering(segments, body, at) == places.get(rank(links, body))
  }

  newest_is_last_covering(segments, body, at)
}

proof fn winners_agree(segments: [Segment], places: [Int], links: [Link], at: Time) {
  spec all = links_at(segments, at)

  require places.is_sorted(),
    is_closed(segments, places, at),
    are_links_of(segments, places, links, at)

  claim every body: Body {
    agree_on(links, all, body) == has_winner(segments, places, body, at)
  }

  claim chains.agree_upward(links, all) and chains.agree_in_order(links, all)

  prove every body: Body {
    agree_on(links, all, body) == has_winner(segments, places, body, at)
  } by {
    found_link_wins(segments, places, links, body, at)
  }

  prove every a: Body {
    every b: Body {
      if agree_on(links, all, a) and agree_on(links, all, b) {
        (rank(links, a) <= rank(links, b)) == (rank(all, a) <= rank(all, b))
      }
    }
  } by {
    found_link_wins(segments, places, links, a, at)
    found_link_wins(segments, places, links, b, at)
    ranks_follow_places(segments, a, b, at)
  }
}
