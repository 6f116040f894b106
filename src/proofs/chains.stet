// Lemmas about chains. They all rest on each body having one newest link.
part of chains

proof fn stays_on_whole_chain(links: [Link], start: Body, whole: [Link], chain: [Link]) {
  require is_whole_chain(links, start, whole), is_chain(links, start, chain)
  claim passes(start, whole, end_of(start, chain))

  if chain.size > 0 {
    stays_on_whole_chain(links, start, whole, chain[..chain.size - 1])
  }
}

proof fn whole_chain_has_every_body(links: [Link], start: Body, whole: [Link]) {
  require is_whole_chain(links, start, whole)
  claim every body: Body { leads_to(links, start, body) == passes(start, whole, body) }

  prove every chain: List<Link> {
    if is_chain(links, start, chain) { passes(start, whole, end_of(start, chain)) }
  } by {
    stays_on_whole_chain(links, start, whole, chain)
  }

  prove is_chain(links, start, whole[..0]) and leads_to(links, start, start)
  prove every i in 0..whole.size { leads_to(links, start, whole[i].center) } by {
    prove is_chain(links, start, whole[..=i]) and end_of(start, whole[..=i]) == whole[i].center
  }
}

proof fn chains_agree(links: [Link], start: Body, one: [Link], other: [Link], count: Int) {
  require is_chain(links, start, one), is_chain(links, start, other)
  require 0 <= count <= min(one.size, other.size)
  claim identical(one[..count], other[..count])

  if count > 0 { chains_agree(links, start, one, other, count - 1) }
}

proof fn approaches_agree(links: [Link], start: Body, other: Body, a: [Link], b: [Link]) {
  require is_approach(links, start, a, other), is_approach(links, start, b, other)
  claim identical(a, b)

  chains_agree(links, start, a, b, min(a.size, b.size))
}

proof fn approach_is_unique(links: [Link], start: Body, chain: [Link], other: Body) {
  require is_approach(links, start, chain, other)
  claim every rival: List<Link> {
    if is_approach(links, start, rival, other) { identical(rival[..], chain) }
  } by {
    approaches_agree(links, start, other, rival, chain)
  }
}
