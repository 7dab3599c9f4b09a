// The contradictions in the records, and the loops that show them.
part of strata

// Every context that's in a loop is in a contradiction, and no other is. Two of them are in the
// same one exactly when each leads to the other, so separate contradictions aren't counted as one.
pub spec fn are_contradictions(
  contradictions: [List<Size>],
  count: Size,
  links: [Link],
  relations: [Link],
) -> Bool {
  every context in 0..count {
    leads_by(links, relations, context, context)
      == any contradiction in contradictions { contradiction.has(context) }
  }
    and every contradiction in contradictions {
      contradiction.size > 0 and every context in contradiction { context < count }
    }
    and every i in 0..contradictions.size {
      every j in 0..contradictions.size {
        every a in contradictions[i] {
          every b in contradictions[j] {
            (i == j) == (leads_to(links, a, b) and leads_to(links, b, a))
          }
        }
      }
    }
}

// The looped groups, each of which is one *contradiction*. Both they and their contexts are in
// order of position.
pub fn Strata.contradictions(self) -> List<List<Size>> {
  claim are_contradictions(result, @count(), @recorded.all, @relations)

  prove every a in 0..@count() {
    every b in 0..@count() {
      (@groups[a] == @groups[b])
        == (leads_to(@recorded.all, a, b) and leads_to(@recorded.all, b, a))
    }
  } by {
    ranking.leads_no_lower(@groups, @recorded.all, a, b)

    // If each leads to the other, neither can be the lower.
    ranking.leads_no_lower(@groups, @recorded.all, b, a)
  }

  looped = List.filled_by(@count(), at => Size(at)).filter(context => @looped[context])
  prove every context in 0..@count() { looped.has(context) == @puts_below(context, context) } by {
    within_group(self, context, context)
  }

  split_by_group(looped, @groups)
}

fn split_by_group(contexts: [Size], groups: [Size]) -> List<List<Size>> {
  proved require every context in contexts { context < groups.size }
  claim every context in contexts {
    any members in result { members.has(context) }
  }

  claim every members in result {
    members.size > 0 and every context in members { contexts.has(context) }
  }

  claim every i, first in result {
    every j, second in result {
      every a in first {
        every b in second { (i == j) == (groups[a] == groups[b]) }
      }
    }
  }

  contexts.group_by(context => groups[context]).values()
}

// Whether the chain is a loop: it returns to its start, by recorded steps, and has a relation.
pub spec fn Strata.is_loop(self, chain: [Size], start: Size) -> Bool {
  connects(@recorded.all, chain, start, start) and takes_any(chain, @relations)
}

// Returns a shortest chain that has a relation. After its last one, it can only take "same as".
fn Strata.rising_chain(self, from: Size, to: Size) -> List<Size>? {
  require from < @count() and to < @count()
  claim if result is some(found) {
    connects(@recorded.all, found, from, to) and takes_any(found, @relations)
  }

  claim if @puts_below(from, to) { result is not none }

  (up, across) = (@recorded.search([from]), @same.search([to]))
  closing = @relations.filter(link => {
    across.visits[link.to] is not none and up.visits[link.from] is not none
  })

  prove every route: Route {
    if connects(@recorded.all, route.chain, from, to) and takes_any(route.chain, @relations) {
      closing.size > 0
    }
  } by {
    spec at = chains.last_taken(route.chain, @relations)
    chains.misses_nothing(up, 0, route.chain[..at])
    prove is_chain(@same.all, route.chain[at..])
    chains.misses_nothing(across, 0, route.chain[at..].reversed())
  }

  last = try closing.min_by(link => {
    (up.visits[link.from]?.steps else 0) + (across.visits[link.to]?.steps else 0)
  })

  before = up.chain_to(last.from) else panic("the search reached it")
  after = across.chain_to(last.to) else panic("the search reached it")
  proof chains.chain_turns_round(@same.all, after)
  before + after.reversed()
}

// Returns a shortest loop that begins and ends at this context.
pub fn Strata.loop_through(self, context: Size) -> List<Size>? {
  require context < @count()
  claim if result is some(found) { @is_loop(found, context) }
  claim if @puts_below(context, context) { result is not none }

  proof within_group(self, context, context)
  if @looped[context] { @rising_chain(context, context) } else { none }
}

// Returns a shortest loop that begins with this step, which a "same as" may take either way.
pub fn Strata.loop_along(self, step: Step) -> List<Size>? {
  require match step {
    :above(link) => @relations.has(link)
    :same(link) => @same.all.has(link)
  }

  claim if step is :above(link) {
    (if leads_to(@recorded.all, link.to, link.from) { result is not none })
      and if result is some(found) { @is_loop(found, link.from) and found[1] == link.to }
  }

  // The rest of the loop has a relation, so this step can be the "same as".
  claim if step is :same(link) {
    (if @puts_below(link.from, link.from) { result is not none })
      and if result is some(found) {
        found.size > 1
          and @is_loop(found, found[0])
          and takes_any(found[1..], @relations)
          and [link, link.reversed()].has(Link { from: found[0], to: found[1] })
      }
  }

  match step {
    :above(link) => [link.from] + try @recorded.chain(link.to, link.from)
    :same(link) => {
      proof same_stays_in_group(self, link)
      (back, there) = (try @rising_chain(link.to, link.from), try @rising_chain(link.from, link.to))
      (start, rest) = if there.size < back.size { (link.to, there) } else { (link.from, back) }
      [start] + rest
    }
  }
}

// The steps that are in the same contradiction as this loop, but aren't in the loop. Where one of
// its links is recorded both ways, the loop is taken to have the relation.
pub fn Strata.steps_beside(self, found: [Size]) -> List<Step> {
  require found.size > 0 and found[0] < @count()
  claim every step in result {
    match step {
      :above(link) => @relations.has(link)
      :same(link) => @same.all.has(link) and link.from <= link.to
    }
  }

  // The harm: showing one loop never hides a step that's only in another.
  claim every link in @relations {
    result.has(:above(link)) == (@shares_contradiction(found[0], link) and not takes(found, link))
  }

  claim every link in @same.all {
    if link.from <= link.to {
      result.has(:same(link))
        == (@shares_contradiction(found[0], link)
          and not @takes_same(found, link)
          and not @takes_same(found, link.reversed()))
    }
  }

  group = @groups[found[0]]
  links = links_in(found)
  prove every link in @recorded.all {
    @shares_contradiction(found[0], link) == lies_in(@groups, link, group)
  } by {
    ranking.leads_no_lower(@groups, @recorded.all, found[0], link.from)
    ranking.leads_no_lower(@groups, @recorded.all, link.to, found[0])
  }

  prove every link in @same.all { @groups[link.from] == @groups[link.to] } by {
    same_stays_in_group(self, link)
  }

  relations = @relations.filter(link => @groups[link.from] == group and @groups[link.to] == group)
  beside = relations.filter(link => not links.has(link)).map(link => Step.above(link))
  pairs = @same.all.filter(link => link.from <= link.to and @groups[link.from] == group)
  if pairs.is_empty() { return beside }

  pairs_taken = links.difference(Set.of(relations))
  left_out =
    pairs.filter(link => not pairs_taken.has(link) and not pairs_taken.has(link.reversed()))
  beside + left_out.map(link => Step.same(link))
}

fn links_in(chain: [Size]) -> Set<Link> {
  claim every link: Link { result.has(link) == takes(chain, link) }

  var links = Set<Link>()
  for i in 1..chain.size { links.add(Link { from: chain[i - 1], to: chain[i] }) }
  links
}

pub spec fn Strata.shares_contradiction(self, context: Size, link: Link) -> Bool {
  leads_to(@recorded.all, context, link.from) and leads_to(@recorded.all, link.to, context)
}

pub spec fn Strata.takes_same(self, chain: [Size], link: Link) -> Bool {
  takes(chain, link) and not @relations.has(link)
}
