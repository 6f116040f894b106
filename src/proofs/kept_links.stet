// Lemmas that a file which keeps only winning links, as an extract by name does, changes no answer
// that it gives.
part of chains

// Each link that wins in `kept` wins in `all` too, and doesn't give way there.
pub spec fn keeps_only_winners(kept: [Link], all: [Link]) -> Bool {
  every body: Body {
    newest(kept, body) is none
      or (identical(newest(kept, body), newest(all, body)) and not gives_way(all, body))
  }
}

// More links can only shorten an approach by making a loop.
proof fn approach_stays(
  kept: [Link],
  links: [Link],
  start: Body,
  other: Body,
  up: [Link],
  down: [Link],
) {
  require is_part_of(kept, links), has_top(links, other)
  require is_route(kept, start, other, up, down)
  claim is_approach(links, start, up, other)

  prove is_chain(links, start, up) and is_chain(links, other, down)
  prove every i in 0..up.size {
    every chain: List<Link> {
      if is_chain(links, other, chain) and end_of(other, chain) == up[i].object { false }
    }
  } by {
    chains_agree(links, other, down, chain, min(down.size, chain.size))
    if chain.size <= down.size {
      prove is_chain(kept, other, chain)
    } else {
      no_way_back(links, other, down, chain[down.size..], up[i..])
    }
  }
}

pub proof fn winners_give_same_answers(part: [Segment], whole: [Segment], query: Query) {
  require keeps_only_winners(links_at(part, query.at), links_at(whole, query.at))
  claim if position(part, query) is not :missing_link(_, _) {
    identical(position(part, query), position(whole, query))
      and identical(state(part, query), state(whole, query))
  }

  spec kept = without_loops(links_at(part, query.at), query.object, query.center)
  spec links = without_loops(links_at(whole, query.at), query.object, query.center)
  if route(kept, query.object, query.center) is :joined(up, down) {
    approach_stays(kept, links, query.object, query.center, up, down)
    approach_stays(kept, links, query.center, query.object, down, up)
    prove is_route(links, query.object, query.center, up, down)
  }
}
