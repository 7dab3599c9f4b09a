// Gives each context a *rank*, which never falls along a link, so that two share one exactly when
// each leads to the other. The graph library doesn't prove that of its answer, so it's checked
// here. Strata ranks twice, by different links, for its groups and for its levels.
import graph
import ./chains { Link, Links, Route, connects, is_chain, leads_by, leads_to, takes_any }

pub spec fn never_falls(ranks: [Size], links: [Link]) -> Bool {
  every link in links {
    link.from < ranks.size and link.to < ranks.size and ranks[link.from] <= ranks[link.to]
  }
}

pub spec fn rises(ranks: [Size], link: Link) -> Bool {
  link.from < ranks.size and link.to < ranks.size and ranks[link.from] < ranks[link.to]
}

pub spec fn are_joined(ranks: [Size], links: [Link]) -> Bool {
  every a in 0..ranks.size {
    every b in 0..ranks.size {
      if ranks[a] == ranks[b] { leads_to(links, a, b) }
    }
  }
}

pub fn find_ranks(count: Size, links: [Link]) -> List<Size> {
  claim result.size == count and never_falls(result, links) and are_joined(result, links)

  downward = graph.Graph.from_edges(count, links.map(link => (Int(link.to), Int(link.from))))
    else panic("the links are between known contexts, and fewer than 2^30")
  ranks = downward.strongly_connected_components().labels.map(label => Size(label))
  if not are_right(ranks, links) { panic("components are the loops, from the bottom up") }
  ranks
}

// Searches both ways from the first context of each rank, which has to reach all the others. Most
// contexts are alone in their rank, and need no search.
fn are_right(ranks: [Size], links: [Link]) -> Bool {
  claim if result { never_falls(ranks, links) and are_joined(ranks, links) }

  for link in links {
    if ranks[link.from] > ranks[link.to] { return false }
  }

  firsts = first_of_rank(ranks)
  var starts = List<Size>()
  for context, first in firsts {
    if first != context { starts.push(first) }
  }

  flat = Links(ranks.size, links.filter(link => ranks[link.from] == ranks[link.to]))
  (up, down) = (flat.search(starts), flat.reversed().search(starts))
  for context, first in firsts {
    // Any two contexts of a rank are then joined by way of its first.
    invariant every done in 0..context {
      leads_to(flat.all, firsts[done], done) and leads_to(flat.all, done, firsts[done])
    }

    proof chains.chain_leads(flat.all, [Size(context)])
    if first == context { continue }
    if up.origin(context) != first or down.origin(context) != first { return false }
    proof chains.leads_back(down.links, flat.all, first, context)
  }

  prove every a in 0..ranks.size {
    every b in 0..ranks.size {
      if ranks[a] == ranks[b] { leads_to(links, a, b) }
    }
  } by {
    chains.leads_on(flat.all, a, firsts[a], b)
    chains.leads_with_more(flat.all, links, a, b)
  }

  true
}

// For each context, the first that shares its rank.
fn first_of_rank(ranks: [Size]) -> List<Size> {
  claim result.size == ranks.size
  claim every a in 0..ranks.size {
    every b in 0..ranks.size {
      if ranks[a] == ranks[b] { result[a] == result[b] }
    }
  }

  var by_rank = List.filled(ranks.size, Size(0))
  for context, rank in reverse ranks { by_rank[rank] = context }
  ranks.map(rank => by_rank[rank])
}

pub proof fn ranks_along(ranks: [Size], links: [Link], chain: [Size]) {
  require never_falls(ranks, links) and is_chain(links, chain) and chain[0] < ranks.size
  claim chain[chain.size - 1] < ranks.size and ranks[chain[0]] <= ranks[chain[chain.size - 1]]
  claim if chain.size > 1 and every link in links { rises(ranks, link) } {
    ranks[chain[0]] < ranks[chain[chain.size - 1]]
  }

  if chain.size > 1 { ranks_along(ranks, links, chain[..chain.size - 1]) }
}

pub proof fn leads_no_lower(ranks: [Size], links: [Link], from: Size, to: Size) {
  require never_falls(ranks, links) and from < ranks.size and to < ranks.size
  claim if leads_to(links, from, to) { ranks[from] <= ranks[to] }

  prove every route: Route {
    if connects(links, route.chain, from, to) { ranks[from] <= ranks[to] }
  } by {
    ranks_along(ranks, links, route.chain)
  }
}

// A chain that ends in the rank where it began never left it.
pub proof fn keeps_rank(ranks: [Size], links: [Link], chain: [Size]) {
  require never_falls(ranks, links) and is_chain(links, chain) and chain[0] < ranks.size
  claim every i in 0..chain.size {
    chain[i] < ranks.size
      and chain[chain.size - 1] < ranks.size
      and ranks[chain[0]] <= ranks[chain[i]] <= ranks[chain[chain.size - 1]]
  } by {
    ranks_along(ranks, links, chain[i..])
  }
}

pub spec fn lies_in(ranks: [Size], link: Link, rank: Size) -> Bool {
  link.from < ranks.size
    and link.to < ranks.size
    and ranks[link.from] == rank
    and ranks[link.to] == rank
}

// So it only needs the links that lie in that rank.
pub proof fn leads_within_rank(ranks: [Size], links: [Link], fewer: [Link], from: Size, to: Size) {
  require never_falls(ranks, links) and from < ranks.size and to < ranks.size
  require ranks[from] == ranks[to] and leads_to(links, from, to)
  require every link in links {
    if lies_in(ranks, link, ranks[from]) { fewer.has(link) }
  }

  claim leads_to(fewer, from, to)

  prove every route: Route {
    if connects(links, route.chain, from, to) { leads_to(fewer, from, to) }
  } by {
    keeps_rank(ranks, links, route.chain)
  }
}

// Within a rank, a chain can take a needed link just if one lies in that rank.
pub proof fn leads_by_within_rank(
  ranks: [Size],
  links: [Link],
  needed: [Link],
  from: Size,
  to: Size,
) {
  require never_falls(ranks, links) and are_joined(ranks, links)
  require every link in needed { links.has(link) }
  require from < ranks.size and to < ranks.size and ranks[from] == ranks[to]
  claim leads_by(links, needed, from, to)
    == any link in needed { lies_in(ranks, link, ranks[from]) }

  prove every link in needed {
    if lies_in(ranks, link, ranks[from]) { leads_by(links, needed, from, to) }
  } by {
    chains.leads_by_link(links, needed, from, link, to)
  }

  prove every route: Route {
    if connects(links, route.chain, from, to) and takes_any(route.chain, needed) {
      any link in needed { lies_in(ranks, link, ranks[from]) }
    }
  } by {
    keeps_rank(ranks, links, route.chain)
  }
}
