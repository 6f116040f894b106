// Lemmas about which link of a loop gives way.
part of chains

spec fn has_link_of(ring: [Link], body: Body) -> Bool { ring.any(link => link.object == body) }

proof fn stays_in_loop(links: [Link], ring: [Link], start: Body, chain: [Link]) {
  require is_loop(links, ring), has_link_of(ring, start), is_chain(links, start, chain)
  claim has_link_of(ring, end_of(start, chain))

  if chain.last() is some(last) {
    stays_in_loop(links, ring, start, chain[..chain.size - 1])
    prove every i in 0..ring.size {
      if ring[i].object == last.object { has_link_of(ring, last.center) }
    } by {
      prove ring[if i + 1 < ring.size { i + 1 } else { 0 }].object == last.center
    }
  }
}

// A body in a loop leads to just the bodies of that loop.
proof fn loop_has_every_body(links: [Link], ring: [Link], start: Body) {
  require is_loop(links, ring), has_link_of(ring, start)
  claim every body: Body { leads_to(links, start, body) == has_link_of(ring, body) }

  prove every chain: List<Link> {
    if is_chain(links, start, chain) { has_link_of(ring, end_of(start, chain)) }
  } by {
    stays_in_loop(links, ring, start, chain)
  }

  if ring.find_where(link => link.object == start) is some(i) {
    prove every j in 0..ring.size { leads_to(links, start, ring[j].object) } by {
      spec way = if i <= j { ring[i..j] } else { ring[i..] + ring[..j] }
      prove is_chain(links, start, way) and end_of(start, way) == ring[j].object
    }
  }
}

// A link that gives way is found from either of its ends.
pub proof fn giving_way_is_found_from_ends(links: [Link], link: Link, start: Body) {
  require identical(newest(links, link.object), some(link)), gives_way(links, link.object)
  require start == link.object or start == link.center
  claim oldest_in_loop(links, start) == link.object

  prove is_chain(links, link.object, [link]) and leads_to(links, link.object, link.center)

  loop_leads_back(links, link.object, link.center)
  giving_way_is_found_from_below(links, start, link.object)
}

proof fn oldest_leads_to_newer(links: [Link], oldest: Body, body: Body) {
  require gives_way(links, oldest), leads_to(links, oldest, body)
  claim rank(links, oldest) <= rank(links, body)

  prove every ring: List<Link> {
    if is_loop(links, ring) and has_link_of(ring, oldest) { has_link_of(ring, body) }
  } by {
    loop_has_every_body(links, ring, oldest)
  }
}

// Whatever a body in a loop leads to has a link, and leads back to it.
proof fn loop_leads_back(links: [Link], start: Body, body: Body) {
  require gives_way(links, start), leads_to(links, start, body)
  claim leads_to(links, body, start) and newest(links, body) is not none

  prove every ring: List<Link> {
    if is_loop(links, ring) and has_link_of(ring, start) {
      leads_to(links, body, start) and newest(links, body) is not none
    }
  } by {
    loop_has_every_body(links, ring, body)
  }
}

// A link that gives way is found from anywhere below it.
proof fn giving_way_is_found_from_below(links: [Link], start: Body, body: Body) {
  require leads_to(links, start, body), gives_way(links, body)
  claim oldest_in_loop(links, start) == body

  prove every top: Body {
    if is_top(links, start, top) { false }
  } by {
    one_is_above(links, start, body, top)
    prove leads_to(links, body, top)
    loop_leads_back(links, body, top)
  }

  if oldest_in_loop(links, start) is some(oldest) {
    // One is above the other, and each is in a loop, so they're in the same loop.
    one_is_above(links, start, body, oldest)
    oldest_leads_to_newer(links, oldest, body)

    // Neither link is newer than the other, so they're the same one.
    prove rank(links, oldest) == rank(links, body)
  }
}

pub spec fn have_same_bodies(one: [Link], other: [Link]) -> Bool {
  one.size == other.size and every i in 0..one.size {
    one[i].object == other[i].object and one[i].center == other[i].center
  }
}

// Which links win depends on their bodies and their order, and not on their numbers.
pub proof fn same_links_win(one: [Link], other: [Link], object: Body) {
  require have_same_bodies(one, other)
  claim newest(one, object)?.center == newest(other, object)?.center
  claim if gives_way(one, object) { gives_way(other, object) }

  prove every body: Body {
    rank(one, body) == rank(other, body)
      and newest(one, body)?.center == newest(other, body)?.center
  }

  prove every ring: List<Link> {
    if is_loop(one, ring)
        and has_link_of(ring, object)
        and every link in ring { rank(one, object) <= rank(one, link.object) } {
      gives_way(other, object)
    }
  } by {
    spec twin = ring.map(link => newest(other, link.object) else link)
    prove have_same_bodies(ring, twin)
    prove is_loop(other, twin)
  }
}
