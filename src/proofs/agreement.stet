// Lemmas that an answer only depends on the winning links above its two bodies, and on their order.
part of chains

pub spec fn agree_on(one: [Link], other: [Link], body: Body) -> Bool {
  identical(newest(one, body), newest(other, body))
}

// Following a link that they agree on leads to another body that they agree on.
pub spec fn agree_upward(one: [Link], other: [Link]) -> Bool {
  every body: Body {
    if agree_on(one, other, body) and newest(one, body) is some(link) {
      agree_on(one, other, link.center)
    }
  }
}

pub spec fn agree_in_order(one: [Link], other: [Link]) -> Bool {
  every a: Body {
    every b: Body {
      if agree_on(one, other, a) and agree_on(one, other, b) {
        (rank(one, a) <= rank(one, b)) == (rank(other, a) <= rank(other, b))
      }
    }
  }
}

proof fn chain_is_shared(one: [Link], other: [Link], start: Body, chain: [Link]) {
  require agree_upward(one, other), agree_on(one, other, start), is_chain(one, start, chain)
  claim is_chain(other, start, chain) and agree_on(one, other, end_of(start, chain))

  if chain.size > 0 { chain_is_shared(one, other, start, chain[..chain.size - 1]) }
}

proof fn bodies_are_shared(one: [Link], other: [Link], start: Body) {
  require agree_upward(one, other), agree_on(one, other, start)
  claim every body: Body {
    if leads_to(one, start, body) { leads_to(other, start, body) and agree_on(one, other, body) }
  }

  prove every chain: List<Link> {
    if is_chain(one, start, chain) {
      is_chain(other, start, chain) and agree_on(one, other, end_of(start, chain))
    }
  } by {
    chain_is_shared(one, other, start, chain)
  }
}

proof fn loop_is_shared(one: [Link], other: [Link], body: Body) {
  require agree_upward(one, other), agree_in_order(one, other)
  require agree_on(one, other, body), gives_way(one, body)
  claim gives_way(other, body)

  bodies_are_shared(one, other, body)
  prove every ring: List<Link> {
    if is_loop(one, ring)
        and has_link_of(ring, body)
        and every link in ring { rank(one, body) <= rank(one, link.object) } {
      gives_way(other, body)
    }
  } by {
    loop_has_every_body(one, ring, body)
    prove every link in ring { agree_on(one, other, link.object) }
    prove is_loop(other, ring)
  }
}

proof fn oldest_is_shared(one: [Link], other: [Link], start: Body) {
  require agree_upward(one, other), agree_in_order(one, other), agree_on(one, other, start)
  claim if oldest_in_loop(one, start) is some(body) { oldest_in_loop(other, start) == body }

  if oldest_in_loop(one, start) is some(body) {
    bodies_are_shared(one, other, start)
    loop_is_shared(one, other, body)
    giving_way_is_found_from_below(other, start, body)
  }
}

proof fn route_is_shared(one: [Link], other: [Link], object: Body, center: Body) {
  require agree_upward(one, other), agree_on(one, other, object), agree_on(one, other, center)
  require has_top(one, object), has_top(one, center), has_top(other, object), has_top(other, center)
  claim identical(route(one, object, center), route(other, object, center))

  bodies_are_shared(one, other, object)
  bodies_are_shared(one, other, center)
  bodies_are_shared(other, one, object)
  bodies_are_shared(other, one, center)
  match route(one, object, center) {
    :joined(up, down) => {
      chain_is_shared(one, other, object, up)
      chain_is_shared(one, other, center, down)
      prove is_route(other, object, center, up, down)
    }
    :apart(object_top, center_top) => {
      prove are_apart(other, object, center)
      top_is_unique(other, object, object_top)
      top_is_unique(other, center, center_top)
    }
  }
}

pub proof fn routes_agree(one: List<Link>, other: List<Link>, query: Query) {
  require agree_upward(one, other), agree_in_order(one, other)
  require agree_on(one, other, query.object), agree_on(one, other, query.center)
  claim identical(route_for(one, query), route_for(other, query))

  prove agree_upward(other, one) and agree_in_order(other, one)

  // The same link gives way above the object.
  oldest_is_shared(one, other, query.object)

  // So it does above the center.
  oldest_is_shared(one, other, query.center)
  route_is_shared(
    without_loops(one, query.object, query.center),
    without_loops(other, query.object, query.center),
    query.object,
    query.center,
  )
}
