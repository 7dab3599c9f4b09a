// What must be later or earlier than a context, and which of that is nearest.
part of strata

// Which way to look from a context. What lies above it is later.
pub type Side = above | below

// Whether `far` must be later than `near`, or for the side below, earlier.
pub spec fn Strata.is_beyond(self, side: Side, near: Size, far: Size) -> Bool {
  if side is :above { @is_before(near, far) } else { @is_before(far, near) }
}

// The same, except that it may be in the same deposit.
pub spec fn Strata.leads_toward(self, side: Side, near: Size, far: Size) -> Bool {
  if side is :above { leads_to(@trusted.all, near, far) } else { leads_to(@trusted.all, far, near) }
}

fn Strata.links_toward(self, side: Side) -> read Links {
  if side is :above { @trusted } else { @trusted_downward }
}

// The context's level, counted toward that side.
fn Strata.level_toward(self, side: Side, context: Size) -> Int {
  if side is :above { @levels[context] } else { -@levels[context] }
}

// Everything on that side of this context, along with its own deposit.
pub fn Strata.search_toward(self, side: Side, context: Size) -> Search {
  claim result.visits.size == @count()
  claim every other in 0..@count() {
    result.went_to(other) == (other != context and @leads_toward(side, context, other))
  } by {
    chains.goes_where_start_leads(result, context, other)
    links_lead_toward(self, side, context, other)
  }

  @links_toward(side).search([context])
}

// Those of these contexts that needn't lie beyond another of them: for the side above, the
// earliest, and for the side below, the latest. One search does for all, since it starts from the
// nearest level first, and so takes each context from the nearest that leads to it. If that's on
// the context's own level, it's only the same deposit.
pub fn Strata.nearest_of(self, side: Side, contexts: [Size]) -> Set<Size> {
  require contexts.all(context => context < @count())
  claim every context in result { contexts.has(context) }
  claim every context in result {
    every other in contexts { not @is_beyond(side, other, context) }
  }

  claim every context in contexts {
    result.has(context) or any other in result { @is_beyond(side, other, context) }
  }

  search = @links_toward(side).search(contexts.sorted_by(context => @level_toward(side, context)))
  prove every a in contexts {
    every b in contexts {
      @is_beyond(side, a, b) == (leads_to(search.links, a, b) and @levels[a] != @levels[b])
        and if leads_to(search.links, a, b) { @level_toward(side, a) <= @level_toward(side, b) }
    }
  } by {
    links_lead_toward(self, side, a, b)
    beyond_is_off_level(self, side, a, b)
  }

  prove every context in contexts { search.knows_first_start(context) } by {
    chains.finds_first_start(search, context)
  }

  @reached_on_level(search)
}

// The starts that this search first reached from their own level.
fn Strata.reached_on_level(self, search: Search) -> Set<Size> {
  proved require search.visits.size == @count()
  claim every start in result { search.starts.has(start) }
  claim every start in search.starts {
    search.visits[start] is some(visit)
      and result.has(start) == (@levels[search.starts[visit.start]] == @levels[start])
  }

  Set.of(search.starts.filter(start => {
    origin = search.origin(start) else panic("a search reaches all its starts")
    @levels[origin] == @levels[start]
  }))
}
