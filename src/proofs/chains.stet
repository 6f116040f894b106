// Lemmas about chains. They all rest on each body having one newest link.
part of chains

proof fn stays_on_whole_chain(links: [Link], start: Body, whole: [Link], chain: [Link]) {
  require is_whole_chain(links, start, whole), is_chain(links, start, chain)
  claim passes(start, whole, end_of(start, chain))

  if chain.size > 0 {
    stays_on_whole_chain(links, start, whole, chain[..chain.size - 1])
  }
}

proof fn whole_chain_has_every_body(links: [Link], start: Body, whole: [Link]) {
  require is_whole_chain(links, start, whole)
  claim every body: Body { leads_to(links, start, body) == passes(start, whole, body) }

  prove every chain: List<Link> {
    if is_chain(links, start, chain) { passes(start, whole, end_of(start, chain)) }
  } by {
    stays_on_whole_chain(links, start, whole, chain)
  }

  prove is_chain(links, start, whole[..0]) and leads_to(links, start, start)
  prove every i in 0..whole.size { leads_to(links, start, whole[i].center) } by {
    prove is_chain(links, start, whole[..=i]) and end_of(start, whole[..=i]) == whole[i].center
  }
}

proof fn chains_agree(links: [Link], start: Body, one: [Link], other: [Link], count: Int) {
  require is_chain(links, start, one), is_chain(links, start, other)
  require 0 <= count <= min(one.size, other.size)
  claim identical(one[..count], other[..count])

  if count > 0 { chains_agree(links, start, one, other, count - 1) }
}

proof fn approaches_agree(links: [Link], start: Body, other: Body, a: [Link], b: [Link]) {
  require is_approach(links, start, a, other), is_approach(links, start, b, other)
  claim identical(a, b)

  chains_agree(links, start, a, b, min(a.size, b.size))
}

proof fn route_is_unique(links: [Link], object: Body, center: Body, found: Route) {
  require found is :joined(up, down) and is_route(links, object, center, up, down)
  claim every up: List<Link> {
    every down: List<Link> {
      if is_route(links, object, center, up, down) { identical(found, Route.joined(up, down)) }
    }
  } by {
    if found is :joined(found_up, found_down) {
      approaches_agree(links, object, center, up, found_up)
      approaches_agree(links, center, object, down, found_down)
    }
  }
}

// If a chain ends at a body that has no link, every other chain from its start is a part of it.
proof fn leads_on_to_top(links: [Link], start: Body, whole: [Link], chain: [Link]) {
  require is_chain(links, start, whole), newest(links, end_of(start, whole)) is none
  require is_chain(links, start, chain)
  claim chain.size <= whole.size
  claim is_chain(links, end_of(start, chain), whole[chain.size..])
  claim end_of(end_of(start, chain), whole[chain.size..]) == end_of(start, whole)

  chains_agree(links, start, whole, chain, min(whole.size, chain.size))
}

// Of two bodies that `start` leads to, one leads to the other.
proof fn one_is_above(links: [Link], start: Body, a: Body, b: Body) {
  require leads_to(links, start, a), leads_to(links, start, b)
  claim leads_to(links, a, b) or leads_to(links, b, a)

  prove every short: List<Link> {
    every long: List<Link> {
      if is_chain(links, start, short)
          and is_chain(links, start, long)
          and short.size <= long.size {
        leads_to(links, end_of(start, short), end_of(start, long))
      }
    }
  } by {
    chains_agree(links, start, short, long, short.size)
    prove is_chain(links, end_of(start, short), long[short.size..])
      and end_of(end_of(start, short), long[short.size..]) == end_of(start, long)
  }
}

proof fn top_is_unique(links: [Link], start: Body, top: Body) {
  require is_top(links, start, top)
  claim every body: Body {
    if is_top(links, start, body) { body == top }
  } by {
    if is_top(links, start, body) { one_is_above(links, start, top, body) }
  }
}

// No loop is above a body that has a top.
proof fn no_way_back(links: [Link], start: Body, chain: [Link], out: [Link], back: [Link]) {
  spec near = end_of(start, chain)
  spec far = end_of(near, out)

  require has_top(links, start), is_chain(links, start, chain)
  require is_chain(links, near, out), is_chain(links, far, back), end_of(far, back) == near

  claim out.is_empty() and back.is_empty()

  prove every whole: List<Link> {
    if is_chain(links, start, whole) and newest(links, end_of(start, whole)) is none {
      out.is_empty() and back.is_empty()
    }
  } by {
    leads_on_to_top(links, start, whole, chain)
    spec rest = whole[chain.size..]
    leads_on_to_top(links, near, rest, out)
    leads_on_to_top(links, far, rest[out.size..], back)
    leads_on_to_top(links, near, rest[out.size..][back.size..], rest)
  }
}

proof fn whole_chain_reaches_top(links: [Link], start: Body, whole: [Link]) {
  require has_top(links, start), is_whole_chain(links, start, whole)
  claim newest(links, end_of(start, whole)) is none

  if newest(links, end_of(start, whole)) is some(closing) {
    prove every i in 0..=whole.size {
      if body_after(start, whole, i) == closing.center { false }
    } by {
      no_way_back(links, start, whole[..i], whole[i..], [closing])
    }

    prove body_after(start, whole, 0) != closing.center
  }
}

// Every body that both lead to is at the end of the approach, or above it.
proof fn approach_leads_on(links: [Link], start: Body, approach: [Link], other: Body, body: Body) {
  require is_approach(links, start, approach, other)
  require leads_to(links, start, body), leads_to(links, other, body)
  claim leads_to(links, end_of(start, approach), body)

  spec end = end_of(start, approach)
  prove every chain: List<Link> {
    if is_chain(links, start, chain) and end_of(start, chain) == body { leads_to(links, end, body) }
  } by {
    chains_agree(links, start, approach, chain, min(approach.size, chain.size))
    prove approach.size <= chain.size
    prove is_chain(links, end, chain[approach.size..])
      and end_of(end, chain[approach.size..]) == body
  }
}

proof fn approaches_meet(links: [Link], object: Body, center: Body, up: [Link], down: [Link]) {
  require has_top(links, object)
  require is_approach(links, object, up, center), is_approach(links, center, down, object)
  claim end_of(object, up) == end_of(center, down)

  spec near = end_of(object, up)
  spec far = end_of(center, down)
  approach_leads_on(links, object, up, center, far)
  approach_leads_on(links, center, down, object, near)
  prove every out: List<Link> {
    every back: List<Link> {
      if is_chain(links, near, out)
          and end_of(near, out) == far
          and is_chain(links, far, back)
          and end_of(far, back) == near {
        near == far
      }
    }
  } by {
    no_way_back(links, object, up, out, back)
  }
}

spec fn is_part_of(kept: [Link], links: [Link]) -> Bool {
  every body: Body {
    newest(kept, body) is none or identical(newest(kept, body), newest(links, body))
  }
}

proof fn chain_is_kept_or_cut(links: [Link], kept: [Link], start: Body, chain: [Link]) {
  require is_part_of(kept, links), is_chain(links, start, chain)
  claim is_chain(kept, start, chain) or has_top(kept, start)

  if chain.size > 0 {
    spec earlier = chain[..chain.size - 1]
    chain_is_kept_or_cut(links, kept, start, earlier)
  }
}

proof fn cut_gives_top(links: [Link], kept: [Link], start: Body) {
  require is_part_of(kept, links)
  require any body: Body { leads_to(links, start, body) and newest(kept, body) is none }
  claim has_top(kept, start)

  prove every chain: List<Link> {
    if is_chain(links, start, chain) and newest(kept, end_of(start, chain)) is none {
      has_top(kept, start)
    }
  } by {
    chain_is_kept_or_cut(links, kept, start, chain)
  }
}

proof fn last_link_is_the_route(all: List<Link>, link: Link) {
  require identical(all.last(), some(link)), link.object != link.center

  spec links = without_loops(all, link.object, link.center)
  claim is_route(links, link.object, link.center, [link], [])

  prove identical(newest(all, link.object), some(link))

  // Any loop through this link also has its center's, which is older.
  prove rank(all, link.center) < rank(all, link.object)
  prove every ring: List<Link> {
    every i in 0..ring.size {
      if is_loop(all, ring) and ring[i].object == link.object {
        ring.any(next => next.object == link.center)
      }
    }
  } by {
    prove ring[if i + 1 < ring.size { i + 1 } else { 0 }].object == link.center
  }

  prove not gives_way(all, link.object)
  prove every back: List<Link> {
    if is_chain(links, link.center, back) and end_of(link.center, back) == link.object { false }
  } by {
    no_way_back(links, link.object, [], [link], back)
  }

  prove is_chain(links, link.center, []) and leads_to(links, link.center, link.center)
}
