// An excavation's records, with all that follows from them.
import ./chains { Link, connects, leads_by, leads_to, link_at }
import ./dating { Dates, Evidence }
import ./ranking
import ./records { Number, Records, Source }
import ./strata { Step, Strata }
import ./years { Year }

// `dates_if_trusting` also follows the disputed steps. It's only for saying what was left out.
pub type Site {
  pub readonly records: Records,
  pub readonly strata: Strata,
  pub readonly contradictions: List<List<Size>>,
  dates: Dates,
  dates_if_trusting: Dates,
}
  claim @strata.relations == @records.relations.keys()
  claim every link: Link {
    @strata.same.all.has(link) == (@records.same.has(link) or @records.same.has(link.reversed()))
  }
  claim @strata.count() == @records.contexts.size
  claim strata.are_contradictions(
    @contradictions,
    @strata.count(),
    @strata.recorded.all,
    @strata.relations,
  )
  claim identical(@dates.records, @records) and @dates.search.links == @strata.trusted.all
  claim @dates.search.visits.size == @records.contexts.size and @dates.levels == @strata.levels
  claim identical(@dates_if_trusting.records, @records)
  claim @dates_if_trusting.search.links == @strata.recorded.all
  claim @dates_if_trusting.search.visits.size == @records.contexts.size

pub fn Site.new(take records: Records) -> Site {
  claim identical(result.records, old records)

  strata = Strata(records.contexts.size, records.relations.keys(), records.same.keys())
  Site {
    dates: Dates(strata.trusted, records, strata.levels),
    dates_if_trusting: Dates(strata.recorded, records, strata.levels),
    contradictions: strata.contradictions(),
    strata,
    records,
  }
}

pub fn Site.number_of(self, context: Size) -> Number { @records.contexts[context].number }

// How a link of a chain reads. If it's recorded both ways, then its "same as" is disputed.
pub fn Site.step_of(self, link: Link) -> Step {
  claim if @strata.recorded.all.has(link) {
    result == if @strata.relations.has(link) { Step.above(link) } else { Step.same(link) }
  }

  is_pair = @records.same.has(link) or @records.same.has(link.reversed())
  if is_pair and not @records.relations.has(link) { :same(link) } else { :above(link) }
}

pub fn Site.step_at(self, chain: [Size], at: Size) -> Step { @step_of(link_at(chain, at)) }

// A loop is one step, and the chain that leads back from there. It keeps that step, since a chain
// can't tell a "same as" from a relation between the same two contexts, and each has its own loop.
pub data Loop { first: Step, way_back: List<Size> }

pub fn Loop.start(self) -> Size { @way_back[@way_back.size - 1] }

pub fn Loop.step_count(self) -> Size { @way_back.size }

pub fn Loop.step_at(self, site: Site, at: Size) -> Step {
  if at == 0 { @first } else { site.step_at(@way_back, at - 1) }
}

// For a chain that returns to its start.
pub fn Site.loop_of(self, chain: [Size]) -> Loop {
  Loop { first: @step_at(chain, 0), way_back: chain[1..] }
}

// Returns a shortest loop that begins with this step, which a "same as" may take either way.
pub fn Site.loop_along(self, step: Step) -> Loop? {
  chain = try @strata.loop_along(step)
  Loop {
    first: if step is :same(_) { :same(link_at(chain, 0)) } else { step },
    way_back: chain[1..],
  }
}

pub fn Site.has_dates(self) -> Bool { not @dates.is_empty() }

// The earliest year in which the context could have formed, or none if nothing limits it.
pub fn Site.earliest(self, context: Size) -> Year? {
  require context < @records.contexts.size

  // A datable find or range limits its own deposit and all above it.
  claim every source: Source {
    every chain: List<Size> {
      if @records.has(source)
          and @records.range_of(source).from is some(from)
          and connects(@strata.trusted.all, chain, @records.context_of(source), context) {
        result is some(limit) and limit >= from
      }
    }
  } by {
    dating.every_date_counts(@dates, source, chain, context)
  }

  @dates.earliest(context)
}

pub fn Site.evidence(self, context: Size) -> Evidence? {
  require context < @records.contexts.size
  claim result?.year == @earliest(context)

  // The date is a real find's or range's, and each step up from there was recorded.
  claim if result is some(evidence) {
    @records.has(evidence.source)
      and @records.range_of(evidence.source).from == evidence.year
      and connects(
        @strata.recorded.all,
        evidence.chain,
        @records.context_of(evidence.source),
        context,
      )
  }

  // No step is disputed.
  claim if result is some(evidence) { chains.is_chain(@strata.trusted.all, evidence.chain) }

  // The harm: no layer is dated by anything that the records put above it, even by disputed
  // relations, unless that takes a disputed "same as".
  claim if result is some(evidence) and @records.context_of(evidence.source) != context {
    not leads_by(@strata.firm(), @strata.relations, context, @records.context_of(evidence.source))
  } by {
    if result is some(cited) and cited.chain[0] != context {
      strata.trusted_is_uncontradicted(@strata, cited.chain, cited.chain[0], context)
    }
  }

  // Of sources that tie, the one that's cited is never known to lie below another.
  claim every source: Source {
    every onward: List<Size> {
      if result is some(cited)
          and @records.has(source)
          and @records.range_of(source).from == cited.year
          and connects(@strata.trusted.all, onward, @records.context_of(source), context) {
        not @strata.is_before(cited.chain[0], onward[0])
      }
    }
  } by {
    if result is some(cited) { strata.before_is_lower(@strata, cited.chain[0], onward[0]) }
  }

  // And one in the context itself always wins, even over the rest of its deposit.
  claim every source: Source {
    if result is some(cited)
        and @records.has(source)
        and @records.range_of(source).from == cited.year
        and @records.context_of(source) == context {
      cited.chain == [context]
    }
  }

  // A range is never cited in place of a find with its date in the same context.
  claim every find in @records.finds {
    if result is some(cited) and cited.source == :range(find.context) {
      find.made.from != cited.year
    }
  }

  @dates.evidence(context)
}

// Returns the latest find or range that would have made this context's date later, if it didn't
// take a disputed step to reach it.
pub fn Site.uncounted(self, context: Size) -> Source? {
  require context < @records.contexts.size

  // What's named is later than the date, and the records do lead up from it.
  claim if result is some(named) {
    @records.has(named)
      and is_later(@records.range_of(named).from, @earliest(context))
      and leads_to(@strata.recorded.all, @records.context_of(named), context)
  }

  // The harm: nothing that any records put below the context is later than all that the page says.
  claim every source: Source {
    every chain: List<Size> {
      if @records.has(source)
          and connects(@strata.recorded.all, chain, @records.context_of(source), context)
          and is_later(@records.range_of(source).from, @earliest(context)) {
        result is some(named)
          and not is_later(@records.range_of(source).from, @records.range_of(named).from)
      }
    }
  } by {
    dating.every_date_counts(@dates_if_trusting, source, chain, context)
  }

  doubtful = try @dates_if_trusting.evidence(context)
  if @earliest(context) is some(limit) and limit >= doubtful.year { none } else { doubtful.source }
}

// Whether the context's own range ends before it could have formed.
pub fn Site.has_conflict(self, context: Size) -> Bool {
  require context < @records.contexts.size
  claim result
    == (@records.contexts[context].formed.to is some(to) and is_later(@earliest(context), to))

  @records.contexts[context].formed.ends_before(@earliest(context))
}

// Any date is later than no limit at all.
spec fn is_later(date: Year?, limit: Year?) -> Bool {
  date is some(year) and if limit is some(other) { year > other }
}

// The harm: no row of same.csv, right or wrong, loses or reverses an order that the same records
// give without the file, or makes a date earlier or unknown.
pub proof fn same_as_only_adds(alone: Site, tied: Site, a: Size, b: Size) {
  require identical(alone.records, Records { ..tied.records, same: Map() })
  require a < tied.records.contexts.size and b < tied.records.contexts.size
  claim if alone.strata.is_before(a, b) {
    tied.strata.is_before(a, b) and not tied.strata.is_before(b, a)
  }

  claim if alone.evidence(a) is some(before) {
    tied.earliest(a) is some(limit) and limit >= before.year
  }

  strata.stays_trusted(alone.strata, tied.strata, a, b)
  strata.before_is_lower(tied.strata, a, b)
  strata.before_is_lower(tied.strata, b, a)
  if alone.evidence(a) is some(before) {
    prove connects(tied.strata.trusted.all, before.chain, tied.records.context_of(before.source), a)

    // The chain that gave the date is still trusted, so that date still counts.
    dating.every_date_counts(tied.dates, before.source, before.chain, a)
  }
}

// The contexts of one deposit have one earliest date, and neither is called earlier than the other.
pub proof fn deposit_is_of_one_age(site: Site, a: Size, b: Size) {
  require a < site.records.contexts.size and b < site.records.contexts.size
  require site.strata.are_one_deposit(a, b)
  claim site.evidence(a)?.year == site.evidence(b)?.year
  claim not site.strata.is_before(a, b) and not site.strata.is_before(b, a)

  strata.same_joins(site.strata, a, b)
  strata.before_is_lower(site.strata, a, b)
  strata.before_is_lower(site.strata, b, a)
  date_is_carried(site, a, b)

  // Each is then no earlier than the other.
  date_is_carried(site, b, a)
}

proof fn date_is_carried(site: Site, from: Size, to: Size) {
  require from < site.records.contexts.size and to < site.records.contexts.size
  require leads_to(site.strata.trusted.all, from, to)
  claim if site.evidence(from) is some(first) {
    site.earliest(to) is some(limit) and limit >= first.year
  }

  first = site.evidence(from) else return
  prove every route: chains.Route {
    if connects(site.strata.trusted.all, route.chain, from, to) {
      site.earliest(to) is some(limit) and limit >= first.year
    }
  } by {
    dating.every_date_counts(site.dates, first.source, first.chain + route.chain[1..], to)
  }
}
