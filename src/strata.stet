// What the recorded relations say about the order of the contexts, which are known here only by
// their positions. Links and chains run upward, from the lower context to the upper one.
import ./chains { Link, Links, Route, Search, connects, is_chain, is_in_loop, is_reverse, leads_to }
import ./ranking { are_joined, find_levels, levels_along, never_falls, rises }

// A relation is *disputed* if it's part of a loop, and *trusted* otherwise. `levels` tells them
// apart: it never falls along a relation, so it can't rise along one that's in a loop. Levels also
// rank contexts that no chain connects, so a difference in level says nothing about age.
pub type Strata {
  pub readonly recorded: Links,
  pub readonly trusted: Links,
  trusted_downward: Links,
  pub readonly levels: List<Size>,
}
  claim @recorded.next.size == @levels.size and @trusted.next.size == @levels.size
  claim @trusted_downward.next.size == @levels.size
  claim is_reverse(@trusted_downward.all, @trusted.all)
  claim never_falls(@levels, @recorded.all) and are_joined(@levels, @recorded.all)
  claim every link in @trusted.all { @recorded.all.has(link) and rises(@levels, link) }
  claim every link in @recorded.all {
    if rises(@levels, link) { @trusted.all.has(link) }
  }

pub fn Strata.new(count: Size, relations: [Link]) -> Strata {
  require relations.all(link => link.from < count and link.to < count)
  claim result.recorded.all == relations and result.recorded.next.size == count

  levels = find_levels(count, relations)
  trusted = Links(count, relations.filter(link => levels[link.from] < levels[link.to]))
  Strata {
    recorded: Links(count, relations),
    trusted_downward: trusted.reversed(),
    trusted,
    levels,
  }
}

pub fn Strata.count(self) -> Size { @recorded.next.size }

// For sorting only. A context is higher than all that must be earlier than it.
pub fn Strata.height(self, context: Size) -> Size { @levels[context] }

// The disputed relations in which this context is the upper or the lower one.
pub fn Strata.disputed_at(self, context: Size) -> List<Link> {
  @recorded.all.filter(link => (link.from == context or link.to == context) and @is_disputed(link))
}

pub fn Strata.is_disputed(self, relation: Link) -> Bool {
  // A relation is disputed exactly when the records lead back from its upper context to its lower,
  // and every other relation is trusted.
  claim if @recorded.all.has(relation) {
    result == leads_to(@recorded.all, relation.to, relation.from)
      and result != @trusted.all.has(relation)
  } by {
    ranking.leads_no_lower(@levels, @recorded.all, relation.to, relation.from)
  }

  @levels[relation.from] == @levels[relation.to]
}

// Everything that must be later than this context, along with the context itself.
pub fn Strata.search_up(self, context: Size) -> Search {
  claim result.visits.size == @count()
  claim every other in 0..@count() {
    result.went_to(other) == (other != context and leads_to(@trusted.all, context, other))
  } by {
    chains.goes_where_start_leads(result, context, other)
  }

  @trusted.search([context])
}

// The same for what must be earlier. Its chains run downward.
pub fn Strata.search_down(self, context: Size) -> Search {
  claim result.visits.size == @count()
  claim every other in 0..@count() {
    result.went_to(other) == (other != context and leads_to(@trusted.all, other, context))
  } by {
    chains.goes_where_start_leads(result, context, other)
    chains.leads_back(@trusted.all, @trusted_downward.all, other, context)

    // And a way down is a way up, read backward.
    chains.leads_back(@trusted_downward.all, @trusted.all, context, other)
  }

  @trusted_downward.search([context])
}

// Every context that's in a loop is in a tangle, and no other is. Two of them are in the same
// tangle exactly when each leads to the other, so separate contradictions aren't counted as one.
pub spec fn are_tangles(tangles: [List<Size>], count: Size, links: [Link]) -> Bool {
  every context in 0..count {
    is_in_loop(links, context) == any tangle in tangles { tangle.has(context) }
  }
    and every tangle in tangles {
      tangle.size > 0 and every context in tangle { context < count }
    }
    and every i in 0..tangles.size {
      every j in 0..tangles.size {
        every a in tangles[i] {
          every b in tangles[j] {
            (i == j) == (leads_to(links, a, b) and leads_to(links, b, a))
          }
        }
      }
    }
}

// What's recorded as lying above itself, in groups whose members are all in loops with each other.
// Both the groups and their members are in order of position.
pub fn Strata.tangles(self) -> List<List<Size>> {
  claim are_tangles(result, @count(), @recorded.all)

  prove every a in 0..@count() {
    every b in 0..@count() {
      (@levels[a] == @levels[b])
        == (leads_to(@recorded.all, a, b) and leads_to(@recorded.all, b, a))
    }
  } by {
    ranking.leads_no_lower(@levels, @recorded.all, a, b)

    // If each leads to the other, neither can be the lower.
    ranking.leads_no_lower(@levels, @recorded.all, b, a)
  }

  looped = List.filled_by(@count(), at => Size(at)).filter(context => @is_looped(context))
  prove every context in 0..@count() { looped.has(context) == is_in_loop(@recorded.all, context) }
  by_level(looped, @levels)
}

fn by_level(contexts: [Size], levels: [Size]) -> List<List<Size>> {
  proved require every context in contexts { context < levels.size }
  claim every context in contexts {
    any group in result { group.has(context) }
  }

  claim every group in result {
    group.size > 0 and every context in group { contexts.has(context) }
  }

  claim every i, first in result {
    every j, second in result {
      every a in first {
        every b in second { (i == j) == (levels[a] == levels[b]) }
      }
    }
  }

  contexts.group_by(context => levels[context]).values()
}

fn Strata.is_looped(self, context: Size) -> Bool {
  require context < @count()
  claim result == is_in_loop(@recorded.all, context)

  proof chains.loop_is_link_and_way_back(@recorded.all, context)
  prove every link in @recorded.all {
    @is_disputed(link) == leads_to(@recorded.all, link.to, link.from)
  }

  @recorded.next[context].any(upper => @levels[upper] == @levels[context])
}

// Returns a shortest loop of relations that begins and ends at this context.
pub fn Strata.loop_through(self, context: Size) -> List<Size>? {
  require context < @count()
  claim if result is some(found) {
    found.size > 1 and connects(@recorded.all, found, context, context)
  }

  claim if is_in_loop(@recorded.all, context) { result is not none }

  search = @recorded.search([context])
  closing =
    @recorded.all.filter(link => link.to == context and search.visits[link.from] is not none)
  prove every route: Route {
    if route.chain.size > 1 and connects(@recorded.all, route.chain, context, context) {
      closing.size > 0
    }
  } by {
    chains.misses_nothing(search, 0, route.chain[..route.chain.size - 1])
  }

  last = try closing.min_by(link => search.visits[link.from]?.steps else 0)
  var found = search.chain_to(last.from) else panic("the search reached it")
  found.push(context)
  found
}

// Returns a shortest loop that begins with this relation.
pub fn Strata.loop_along(self, relation: Link) -> List<Size>? {
  require @recorded.all.has(relation)
  claim if result is some(found) {
    found.size > 1
      and found[1] == relation.to
      and connects(@recorded.all, found, relation.from, relation.from)
  }

  claim if leads_to(@recorded.all, relation.to, relation.from) { result is not none }

  var found = try @recorded.chain(relation.to, relation.from)
  found.insert(0, relation.from)
  found
}

// The relations that are in the same tangle as this loop, but aren't steps of it.
pub fn Strata.disputed_beside(self, found: [Size]) -> List<Link> {
  require found.size > 0 and found[0] < @count()
  claim every link in result { @recorded.all.has(link) }

  // The harm: showing one loop never hides a relation that's only in another.
  claim every link in @recorded.all {
    result.has(link)
      == (leads_to(@recorded.all, found[0], link.from)
        and leads_to(@recorded.all, link.to, found[0])
        and not any i in 1..found.size { link == Link { from: found[i - 1], to: found[i] } })
  } by {
    ranking.leads_no_lower(@levels, @recorded.all, found[0], link.from)
    ranking.leads_no_lower(@levels, @recorded.all, link.to, found[0])
  }

  level = @levels[found[0]]
  var steps = Set<Link>()
  for i in 1..found.size { steps.add(Link { from: found[i - 1], to: found[i] }) }
  @recorded.all.filter(link => {
    @levels[link.from] == level and @levels[link.to] == level and not steps.has(link)
  })
}

// How one context stands to another, with the chain that says so.
pub type Order =
  | same
  | earlier(List<Size>)
  | later(List<Size>)
  | in_loop(List<Size>)   // from the first to the second and back
  | doubtful(List<Size>)  // one way only, but through a disputed relation
  | unconnected

pub fn Strata.compare(self, a: Size, b: Size) -> Order {
  require a < @count() and b < @count()
  claim (result is :same) == (a == b)
  claim if result is :earlier(chain) { connects(@recorded.all, chain, a, b) }
  claim if result is :later(chain) { connects(@recorded.all, chain, b, a) }
  claim if result is :earlier(chain) | :later(chain) { is_chain(@trusted.all, chain) }
  claim if result is :in_loop(chain) { connects(@recorded.all, chain, a, a) and chain.has(b) }
  claim if result is :doubtful(chain) {
    connects(@recorded.all, chain, a, b) or connects(@recorded.all, chain, b, a)
  }

  claim every there: List<Size> {
    every back: List<Size> {
      if a != b and connects(@recorded.all, there, a, b) and connects(@recorded.all, back, b, a) {
        result is :in_loop(_)
      }
    }
  }

  claim every chain: List<Size> {
    if a != b and connects(@trusted.all, chain, a, b) { result is :earlier(_) }
  }

  claim every chain: List<Size> {
    if a != b and connects(@trusted.all, chain, b, a) { result is :later(_) }
  }

  // The harm: an answer is never one that some chain of records speaks against.
  claim every chain: List<Size> {
    if result is :later(_) | :unconnected { not connects(@recorded.all, chain, a, b) }
  }

  claim every chain: List<Size> {
    if result is :earlier(_) | :unconnected { not connects(@recorded.all, chain, b, a) }
  }

  if a == b { return :same }
  if @trusted_chain(a, b) is some(chain) { return :earlier(chain) }
  if @trusted_chain(b, a) is some(chain) { return :later(chain) }
  match (@recorded.chain(a, b), @recorded.chain(b, a)) {
    (some(there), some(back)) => :in_loop(there + back[1..])
    (some(chain), none) | (none, some(chain)) => :doubtful(chain)
    (none, none) => :unconnected
  }
}

fn Strata.trusted_chain(self, lower: Size, upper: Size) -> List<Size>? {
  require lower < @count() and upper < @count() and lower != upper
  claim if result is some(found) { connects(@recorded.all, found, lower, upper) }
  claim if result is some(found) { is_chain(@trusted.all, found) }
  claim every chain: List<Size> {
    if connects(@trusted.all, chain, lower, upper) { result is not none }
  }

  claim every back: List<Size> {
    if result is not none {
      not connects(@recorded.all, back, upper, lower)
        and not connects(@trusted.all, back, upper, lower)
    }
  }

  found = try @trusted.chain(lower, upper)
  prove every back: List<Size> { not connects(@recorded.all, back, upper, lower) } by {
    trusted_is_uncontradicted(self, found, back)
  }

  found
}

// If trusted relations lead up from one context to another, then no records at all lead back.
pub proof fn trusted_is_uncontradicted(strata: Strata, up: [Size], back: [Size]) {
  require is_chain(strata.trusted.all, up) and up.size > 1
  claim not connects(strata.recorded.all, back, up[up.size - 1], up[0])

  // The level rises on the way up, so it would have to fall on the way back.
  levels_along(strata.levels, strata.trusted.all, up)
  if connects(strata.recorded.all, back, up[up.size - 1], up[0]) {
    levels_along(strata.levels, strata.recorded.all, back)
  }
}
