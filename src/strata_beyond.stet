// What must be later or earlier than a context, and which of that is nearest.
part of strata

// Everything that must be later than this context, along with its own deposit.
pub fn Strata.search_up(self, context: Size) -> Search {
  claim result.visits.size == @count()
  claim every other in 0..@count() {
    result.went_to(other) == (other != context and leads_to(@trusted.all, context, other))
  } by {
    chains.goes_where_start_leads(result, context, other)
  }

  @trusted.search([context])
}

// The same for what must be earlier. Its chains run downward.
pub fn Strata.search_down(self, context: Size) -> Search {
  claim result.visits.size == @count()
  claim every other in 0..@count() {
    result.went_to(other) == (other != context and leads_to(@trusted.all, other, context))
  } by {
    chains.goes_where_start_leads(result, context, other)
    chains.leads_back(@trusted.all, @trusted_downward.all, other, context)

    // And a way down is a way up, read backward.
    chains.leads_back(@trusted_downward.all, @trusted.all, context, other)
  }

  @trusted_downward.search([context])
}

// Those of these contexts that needn't be earlier than another of them. One search does for all,
// since it starts from the highest first, and so takes each context from the highest that leads to
// it. If that's no higher than the context itself, it's only the same deposit.
pub fn Strata.latest_of(self, contexts: [Size]) -> Set<Size> {
  require contexts.all(context => context < @count())
  claim every context in result { contexts.has(context) }
  claim every context in result {
    every other in contexts { not @is_before(context, other) }
  }

  claim every context in contexts {
    result.has(context) or any other in result { @is_before(context, other) }
  }

  search = @trusted_downward.search(contexts.sorted_by(context => -@levels[context]))
  prove every a in contexts {
    every b in contexts {
      @is_before(a, b) == (leads_to(search.links, b, a) and @levels[a] < @levels[b])
        and if leads_to(search.links, b, a) { @levels[a] <= @levels[b] }
    }
  } by {
    before_is_lower(self, a, b)
    chains.leads_back(@trusted.all, @trusted_downward.all, a, b)
    chains.leads_back(@trusted_downward.all, @trusted.all, b, a)
  }

  prove every context in contexts { search.knows_first_start(context) } by {
    chains.finds_first_start(search, context)
  }

  @reached_on_level(search)
}

// The same for those that needn't be later than another.
pub fn Strata.earliest_of(self, contexts: [Size]) -> Set<Size> {
  require contexts.all(context => context < @count())
  claim every context in result { contexts.has(context) }
  claim every context in result {
    every other in contexts { not @is_before(other, context) }
  }

  claim every context in contexts {
    result.has(context) or any other in result { @is_before(other, context) }
  }

  search = @trusted.search(contexts.sorted_by(context => @levels[context]))
  prove every a in contexts {
    every b in contexts {
      @is_before(a, b) == (leads_to(search.links, a, b) and @levels[a] < @levels[b])
        and if leads_to(search.links, a, b) { @levels[a] <= @levels[b] }
    }
  } by {
    before_is_lower(self, a, b)
  }

  prove every context in contexts { search.knows_first_start(context) } by {
    chains.finds_first_start(search, context)
  }

  @reached_on_level(search)
}

// The starts that this search first reached from their own level.
fn Strata.reached_on_level(self, search: Search) -> Set<Size> {
  proved require search.visits.size == @count()
  claim every start in result { search.starts.has(start) }
  claim every start in search.starts {
    search.visits[start] is some(visit)
      and result.has(start) == (@levels[search.starts[visit.start]] == @levels[start])
  }

  Set.of(search.starts.filter(start => {
    origin = search.origin(start) else panic("a search reaches all its starts")
    @levels[origin] == @levels[start]
  }))
}
