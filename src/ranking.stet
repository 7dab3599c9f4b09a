// Gives each context a level, so that two share one exactly when each leads to the other. The graph
// library doesn't prove that of its answer, so both halves are checked here.
import graph
import ./chains { Link, Links, Route, connects, is_chain, leads_by, leads_to, takes_any }

pub spec fn never_falls(levels: [Size], links: [Link]) -> Bool {
  every link in links {
    link.from < levels.size and link.to < levels.size and levels[link.from] <= levels[link.to]
  }
}

pub spec fn rises(levels: [Size], link: Link) -> Bool {
  link.from < levels.size and link.to < levels.size and levels[link.from] < levels[link.to]
}

pub spec fn are_joined(levels: [Size], links: [Link]) -> Bool {
  every a in 0..levels.size {
    every b in 0..levels.size {
      if levels[a] == levels[b] { leads_to(links, a, b) }
    }
  }
}

pub fn find_levels(count: Size, relations: [Link]) -> List<Size> {
  claim result.size == count and never_falls(result, relations) and are_joined(result, relations)

  downward = graph.Graph.from_edges(count, relations.map(link => (Int(link.to), Int(link.from))))
    else panic("the relations are between known contexts, and fewer than 2^30")
  levels = downward.strongly_connected_components().labels.map(label => Size(label))
  if not are_right(levels, relations) { panic("components are the loops, from the bottom up") }
  levels
}

// Searches both ways from the first context on each level, which has to reach all the others. Most
// contexts are alone on their level, and need no search.
fn are_right(levels: [Size], relations: [Link]) -> Bool {
  claim if result {
    never_falls(levels, relations) and are_joined(levels, relations)
  }

  for link in relations {
    if levels[link.from] > levels[link.to] { return false }
  }

  firsts = first_on_level(levels)
  var starts = List<Size>()
  for context, first in firsts {
    if first != context { starts.push(first) }
  }

  flat = Links(levels.size, relations.filter(link => levels[link.from] == levels[link.to]))
  (up, down) = (flat.search(starts), flat.reversed().search(starts))
  for context, first in firsts {
    // Any two contexts on a level are then joined by way of its first.
    invariant every done in 0..context {
      leads_to(flat.all, firsts[done], done) and leads_to(flat.all, done, firsts[done])
    }

    proof chains.chain_leads(flat.all, [Size(context)])
    if first == context { continue }
    if up.origin(context) != first or down.origin(context) != first { return false }
    proof chains.leads_back(down.links, flat.all, first, context)
  }

  prove every a in 0..levels.size {
    every b in 0..levels.size {
      if levels[a] == levels[b] { leads_to(relations, a, b) }
    }
  } by {
    chains.leads_on(flat.all, a, firsts[a], b)
    chains.leads_with_more(flat.all, relations, a, b)
  }

  true
}

// For each context, the first that shares its level.
fn first_on_level(levels: [Size]) -> List<Size> {
  claim result.size == levels.size
  claim every a in 0..levels.size {
    every b in 0..levels.size {
      if levels[a] == levels[b] { result[a] == result[b] }
    }
  }

  var by_level = List.filled(levels.size, Size(0))
  for context, level in reverse levels { by_level[level] = context }
  levels.map(level => by_level[level])
}

pub proof fn levels_along(levels: [Size], links: [Link], chain: [Size]) {
  require never_falls(levels, links) and is_chain(links, chain) and chain[0] < levels.size
  claim chain[chain.size - 1] < levels.size and levels[chain[0]] <= levels[chain[chain.size - 1]]
  claim if chain.size > 1 and every link in links { rises(levels, link) } {
    levels[chain[0]] < levels[chain[chain.size - 1]]
  }

  if chain.size > 1 { levels_along(levels, links, chain[..chain.size - 1]) }
}

pub proof fn leads_no_lower(levels: [Size], links: [Link], from: Size, to: Size) {
  require never_falls(levels, links) and from < levels.size and to < levels.size
  claim if leads_to(links, from, to) { levels[from] <= levels[to] }

  prove every route: Route {
    if connects(links, route.chain, from, to) { levels[from] <= levels[to] }
  } by {
    levels_along(levels, links, route.chain)
  }
}

// A chain that ends on the level where it began never left it.
pub proof fn stays_level(levels: [Size], links: [Link], chain: [Size]) {
  require never_falls(levels, links) and is_chain(links, chain) and chain[0] < levels.size
  claim every i in 0..chain.size {
    chain[i] < levels.size
      and chain[chain.size - 1] < levels.size
      and levels[chain[0]] <= levels[chain[i]] <= levels[chain[chain.size - 1]]
  } by {
    levels_along(levels, links, chain[i..])
  }
}

pub spec fn lies_on(levels: [Size], link: Link, level: Size) -> Bool {
  link.from < levels.size
    and link.to < levels.size
    and levels[link.from] == level
    and levels[link.to] == level
}

// So it only needs the links that lie on that level.
pub proof fn leads_on_level(levels: [Size], links: [Link], fewer: [Link], from: Size, to: Size) {
  require never_falls(levels, links) and from < levels.size and to < levels.size
  require levels[from] == levels[to] and leads_to(links, from, to)
  require every link in links {
    if lies_on(levels, link, levels[from]) { fewer.has(link) }
  }

  claim leads_to(fewer, from, to)

  prove every route: Route {
    if connects(links, route.chain, from, to) { leads_to(fewer, from, to) }
  } by {
    stays_level(levels, links, route.chain)
  }
}

// Within a level, a chain can take a needed link just if one lies on that level.
pub proof fn leads_by_on_level(
  levels: [Size],
  links: [Link],
  needed: [Link],
  from: Size,
  to: Size,
) {
  require never_falls(levels, links) and are_joined(levels, links)
  require every link in needed { links.has(link) }
  require from < levels.size and to < levels.size and levels[from] == levels[to]
  claim leads_by(links, needed, from, to)
    == any link in needed { lies_on(levels, link, levels[from]) }

  prove every link in needed {
    if lies_on(levels, link, levels[from]) { leads_by(links, needed, from, to) }
  } by {
    chains.leads_by_link(links, needed, from, link, to)
  }

  prove every route: Route {
    if connects(links, route.chain, from, to) and takes_any(route.chain, needed) {
      any link in needed { lies_on(levels, link, levels[from]) }
    }
  } by {
    stays_level(levels, links, route.chain)
  }
}
