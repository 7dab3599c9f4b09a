// Follows one-way links between numbered nodes. Every order, date and loop that the browser shows
// comes from the one search in this module.

pub data Link { from: Size, to: Size }

pub fn Link.reversed(self) -> Link { Link { from: @to, to: @from } }

// The link that leaves this position of a chain.
pub fn link_at(chain: [Size], at: Size) -> Link { Link { from: chain[at], to: chain[at + 1] } }

// A chain is one node or more, each of which is linked to the next.
pub spec fn is_chain(links: [Link], chain: [Size]) -> Bool {
  chain.size > 0
    and every i in 1..chain.size { links.has(Link { from: chain[i - 1], to: chain[i] }) }
}

pub spec fn connects(links: [Link], chain: [Size], from: Int, to: Int) -> Bool {
  is_chain(links, chain) and chain[0] == from and chain[chain.size - 1] == to
}

// A chain that only a proof holds, so it can be of any length.
pub spec data Route { chain: List<Size> }

// Every node leads to itself, by a chain with no links.
pub spec fn leads_to(links: [Link], from: Int, to: Int) -> Bool {
  any route: Route { connects(links, route.chain, from, to) }
}

pub spec fn takes(chain: [Size], link: Link) -> Bool {
  any i in 1..chain.size { link == Link { from: chain[i - 1], to: chain[i] } }
}

pub spec fn takes_any(chain: [Size], needed: [Link]) -> Bool {
  any i in 1..chain.size { needed.has(Link { from: chain[i - 1], to: chain[i] }) }
}

// Whether a chain leads from one node to the other, and takes one of the `needed` links on its way.
pub spec fn leads_by(links: [Link], needed: [Link], from: Int, to: Int) -> Bool {
  any route: Route {
    connects(links, route.chain, from, to) and takes_any(route.chain, needed)
  }
}

pub spec fn is_reverse(links: [Link], of: [Link]) -> Bool {
  every link in links { of.has(Link { from: link.to, to: link.from }) }
    and every link in of { links.has(Link { from: link.to, to: link.from }) }
}

// `next` has, for each node, the nodes that it's linked to.
pub type Links { pub readonly all: List<Link>, pub readonly next: List<List<Size>> }
  claim every link in @all {
    link.from < @next.size and link.to < @next.size and @next[link.from].has(link.to)
  }
  claim every from in 0..@next.size {
    every to in @next[from] { @all.has(Link { from, to }) }
  }

pub fn Links.new(node_count: Size, take all: List<Link>) -> Links {
  require all.all(link => link.from < node_count and link.to < node_count)
  claim result.all == old all and result.next.size == node_count

  var next = List.filled(node_count, List<Size>())
  for link in all { next[link.from].push(link.to) }
  Links { all, next }
}

pub fn Links.reversed(self) -> Links {
  claim is_reverse(result.all, @all) and result.next.size == @next.size

  Links(@next.size, @all.map(link => link.reversed()))
}

// How a search came to a node: from `starts[start]`, in `steps` links, the last from `previous`.
pub data Visit { start: Size, steps: Size, previous: Size }

spec fn is_explained(links: [Link], starts: [Size], visits: [Visit?], node: Size) -> Bool {
  visit = visits[node] else return true
  if visit.start >= starts.size { return false }
  if visit.steps == 0 { return starts[visit.start] == node }
  visit.previous < visits.size
    and links.has(Link { from: visit.previous, to: node })
    and visits[visit.previous] is some(before)
    and before.start == visit.start
    and before.steps + 1 == visit.steps
}

// Whether the node was reached from `starts[start]` or from a start that's listed before it.
pub spec fn is_reached_by(visits: [Visit?], node: Int, start: Int) -> Bool {
  0 <= node < visits.size and visits[node] is some(visit) and visit.start <= start
}

spec fn is_followed(visits: [Visit?], link: Link) -> Bool {
  link.from < visits.size
    and if visits[link.from] is some(visit) { is_reached_by(visits, link.to, visit.start) }
}

// For each node, the first of `starts` that leads to it, and the way from there.
pub type Search {
  pub readonly links: ProofOnly<List<Link>>,
  pub readonly starts: List<Size>,
  pub readonly visits: List<Visit?>,
}
  claim every node in 0..@visits.size { is_explained(@links, @starts, @visits, node) }
  claim every link in @links { is_followed(@visits, link) }
  claim every at, start in @starts { is_reached_by(@visits, start, at) }
  claim if @starts.size > 0 { @visits[@starts[0]]?.steps == 0 }

// Searches breadth first from each start in turn. It visits no node twice, so it takes linear time
// however many starts there are.
pub fn Links.search(self, take starts: List<Size>) -> Search {
  require starts.all(start => start < @next.size)
  claim result.links == @all and result.starts == old starts and result.visits.size == @next.size

  var visits = List<Visit?>.filled(@next.size, none)
  for at, start in starts {
    // All that the earlier starts lead to is taken, so a start that's been visited adds nothing.
    invariant every link in @all { is_followed(visits, link) }

    if visits[start] is none { @spread(starts, at, edit visits) }
  }

  Search { links: proof_only(@all), starts, visits }
}

// Visits all that `starts[start]` leads to, apart from what earlier starts have taken.
fn Links.spread(self, starts: [Size], start: Size, edit visits: List<Visit?>) {
  proved require visits.size == @next.size and start < starts.size and starts[start] < visits.size
  proved require visits[starts[start]] is none
  proved require every node in 0..visits.size { is_explained(@all, starts, visits, node) }
  proved require every node in 0..visits.size {
    if visits[node] is some(visit) { visit.start <= start }
  }

  proved require every link in @all { is_followed(visits, link) }
  claim visits.size == @next.size and is_reached_by(visits, starts[start], start)
  claim visits[starts[start]]?.steps == 0
  claim every node in 0..visits.size { is_explained(@all, starts, visits, node) }
  claim every node in 0..visits.size {
    if (old visits)[node] is not none { visits[node] == (old visits)[node] }
  }

  claim every node in 0..visits.size {
    if visits[node] is some(visit) { visit.start <= start }
  }

  claim every link in @all { is_followed(visits, link) }

  first = starts[start]
  visits[first] = Visit { start, steps: 0, previous: first }
  var queue: List<Size> = [first], done: Size = 0
  while done < queue.size {
    invariant every node in 0..visits.size {
      if (old visits)[node] is none and visits[node] is some(visit) {
        visit.start == start and queue.has(node)
      }
    }

    invariant every node in queue {
      node < visits.size and visits[node] is some(visit) and visit.start == start
    }

    invariant every at in 0..done {
      every to in @next[queue[at]] { visits[to] is not none }
    }

    @step_from(queue[done], starts, edit visits, edit queue)
    done += 1
  }
}

// Visits and queues the nodes that `from` is linked to, unless they've been visited.
fn Links.step_from(
  self,
  from: Size,
  starts: [Size],
  edit visits: List<Visit?>,
  edit queue: List<Size>,
) {
  proved require visits.size == @next.size and from < visits.size and visits[from] is not none
  proved require every node in 0..visits.size { is_explained(@all, starts, visits, node) }
  claim visits.size == @next.size and (old queue).is_prefix_of(queue)
  claim every node in 0..visits.size { is_explained(@all, starts, visits, node) }
  claim every node in 0..visits.size {
    if (old visits)[node] is not none { visits[node] == (old visits)[node] }
  }

  claim every node in 0..visits.size {
    if (old visits)[node] is none and visits[node] is not none { queue.has(node) }
  }

  claim every at in (old queue).size..queue.size {
    queue[at] < visits.size and visits[queue[at]]?.start == (old visits)[from]?.start
  }

  claim every to in @next[from] { visits[to] is not none }

  here = visits[from] else panic("a queued node has been visited")
  for to in @next[from] {
    if visits[to] is not none { continue }
    visits[to] = Visit { start: here.start, steps: here.steps + 1, previous: from }
    queue.push(to)
  }
}

// Whether the search reached this node by following one link or more.
pub spec fn Search.went_to(self, node: Size) -> Bool {
  node < @visits.size and @visits[node] is some(visit) and visit.steps > 0
}

// Returns the start from which this node was reached.
pub fn Search.origin(self, node: Size) -> Size? {
  require node < @visits.size
  claim if result is some(start) { leads_to(@links, start, node) } by {
    invents_nothing(self, node)
  }

  @starts[(try @visits[node]).start]
}

// Returns the chain from a start to this node, or none if no start leads to it.
pub fn Search.chain_to(self, node: Size) -> List<Size>? {
  require node < @visits.size
  claim (result is none) == (@visits[node] is none)
  claim if result is some(chain) and @visits[node] is some(visit) {
    visit.start < @starts.size and connects(@links, chain, @starts[visit.start], node)
  }

  last = try @visits[node]
  var chain = List.filled(last.steps + 1, node)
  for step in reverse 0..last.steps {
    invariant chain[step] < @visits.size
      and @visits[chain[step]] is some(visit)
      and visit.start == last.start
      and visit.steps == step
    invariant every i in step + 1..chain.size {
      @links.has(Link { from: chain[i - 1], to: chain[i] })
    }

    visit = @visits[chain[step + 1]] else panic("a search only passes through what it has visited")
    chain[step] = visit.previous
  }

  chain
}

// Returns a shortest chain from one node to another.
pub fn Links.chain(self, from: Size, to: Size) -> List<Size>? {
  require from < @next.size and to < @next.size
  claim if result is some(found) { connects(@all, found, from, to) }
  claim every chain: List<Size> {
    if connects(@all, chain, from, to) { result is not none }
  }

  claim (result is not none) == leads_to(@all, from, to)

  @search([from]).chain_to(to)
}

// A search misses nothing: whatever a chain from a start leads to was reached, from that start or
// an earlier one.
pub proof fn misses_nothing(search: Search, start: Size, chain: [Size]) {
  require start < search.starts.size
  require is_chain(search.links, chain) and chain[0] == search.starts[start]
  claim is_reached_by(search.visits, chain[chain.size - 1], start)

  if chain.size > 1 { misses_nothing(search, start, chain[..chain.size - 1]) }
}

// And it invents nothing.
pub proof fn invents_nothing(search: Search, node: Size) {
  require node < search.visits.size
  claim if search.visits[node] is some(visit) {
    visit.start < search.starts.size and leads_to(search.links, search.starts[visit.start], node)
  }

  decreases search.visits[node]?.steps else 0

  visit = search.visits[node] else return
  if visit.steps == 0 {
    chain_leads(search.links, [node])
  } else {
    invents_nothing(search, visit.previous)
    chain_leads(search.links, [visit.previous, node])
    leads_on(search.links, search.starts[visit.start], visit.previous, node)
  }
}

// Whether the node was reached from the first start that leads to it, and that start from itself.
pub spec fn Search.knows_first_start(self, node: Size) -> Bool {
  node < @visits.size
    and @visits[node] is some(visit)
    and visit.start < @starts.size
    and leads_to(@links, @starts[visit.start], node)
    and @starts[visit.start] < @visits.size
    and @visits[@starts[visit.start]]?.start == visit.start
    and every at in 0..visit.start { not leads_to(@links, @starts[at], node) }
}

pub proof fn finds_first_start(search: Search, node: Size) {
  require node < search.visits.size and search.visits[node] is not none
  claim search.knows_first_start(node)

  invents_nothing(search, node)
  prove every at, start in search.starts {
    every route: Route {
      if connects(search.links, route.chain, start, node) { is_reached_by(search.visits, node, at) }
    }
  } by {
    misses_nothing(search, at, route.chain)
  }

  visit = search.visits[node] else return
  first = search.starts[visit.start]

  // An earlier start that led to this one would lead on to the node.
  invents_nothing(search, first)
  before = search.visits[first] else return
  leads_on(search.links, search.starts[before.start], first, node)
}

pub proof fn goes_where_start_leads(search: Search, start: Size, node: Size) {
  require search.starts == [start] and node < search.visits.size
  claim search.went_to(node) == (node != start and leads_to(search.links, start, node))

  invents_nothing(search, node)
}

pub proof fn chain_leads(links: [Link], chain: [Size]) {
  require is_chain(links, chain)
  claim leads_to(links, chain[0], chain[chain.size - 1])
}

pub proof fn leads_on(links: [Link], from: Size, through: Size, to: Size) {
  require leads_to(links, from, through) and leads_to(links, through, to)
  claim leads_to(links, from, to)

  prove every first: Route {
    every second: Route {
      if connects(links, first.chain, from, through)
          and connects(links, second.chain, through, to) {
        leads_to(links, from, to)
      }
    }
  } by {
    chain_leads(links, first.chain + second.chain[1..])
  }
}

pub proof fn leads_back(links: [Link], reversed: [Link], from: Size, to: Size) {
  require is_reverse(links, reversed)
  claim if leads_to(links, from, to) { leads_to(reversed, to, from) }

  prove every route: Route {
    if connects(links, route.chain, from, to) { leads_to(reversed, to, from) }
  } by {
    chain_leads(reversed, route.chain.reversed())
  }
}

pub proof fn leads_with_more(links: [Link], more: [Link], from: Size, to: Size) {
  require leads_to(links, from, to) and every link in links { more.has(link) }
  claim leads_to(more, from, to)
}

// Two chains make one, where a link joins them.
pub proof fn link_joins(links: [Link], needed: [Link], before: [Size], after: [Size]) {
  require is_chain(links, before) and is_chain(links, after)
  require links.has(Link { from: before[before.size - 1], to: after[0] })
  claim connects(links, before + after, before[0], after[after.size - 1])
  claim if needed.has(Link { from: before[before.size - 1], to: after[0] }) {
    takes_any(before + after, needed)
  }
}

pub proof fn chain_turns_round(links: [Link], chain: [Size]) {
  require is_reverse(links, links) and is_chain(links, chain)
  claim connects(links, chain.reversed(), chain[chain.size - 1], chain[0])
}

pub proof fn leads_by_link(links: [Link], needed: [Link], from: Size, link: Link, to: Size) {
  require links.has(link) and needed.has(link)
  require leads_to(links, from, link.from) and leads_to(links, link.to, to)
  claim leads_by(links, needed, from, to)

  prove every first: Route {
    every second: Route {
      if connects(links, first.chain, from, link.from)
          and connects(links, second.chain, link.to, to) {
        leads_by(links, needed, from, to)
      }
    }
  } by {
    link_joins(links, needed, first.chain, second.chain)
  }
}

// Returns the position after the last needed link that the chain takes.
pub spec fn last_taken(chain: [Size], needed: [Link]) -> Int {
  claim if takes_any(chain, needed) {
    1 <= result < chain.size and needed.has(Link { from: chain[result - 1], to: chain[result] })
  }

  claim 0 <= result
  claim every i in result + 1..chain.size {
    not needed.has(Link { from: chain[i - 1], to: chain[i] })
  }

  if chain.size < 2 { return 0 }
  if needed.has(Link { from: chain[chain.size - 2], to: chain[chain.size - 1] }) {
    return chain.size - 1
  }

  last_taken(chain[..chain.size - 1], needed)
}
