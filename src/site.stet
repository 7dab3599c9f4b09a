// An excavation's records, with all that follows from them.
import ./chains { connects }
import ./dating { Dates, Evidence }
import ./records { Records }
import ./strata { Strata }
import ./years { Year }

// `dates_if_trusting` also follows the disputed relations. It's only for saying what was left out.
pub type Site {
  pub readonly records: Records,
  pub readonly strata: Strata,
  pub readonly tangles: List<List<Size>>,
  dates: Dates,
  dates_if_trusting: Dates,
}
  claim @strata.recorded.all == @records.relations.keys()
  claim @strata.count() == @records.contexts.size
  claim strata.are_tangles(@tangles, @strata.count(), @strata.recorded.all)
  claim @dates.finds == @records.finds and @dates.search.links == @strata.trusted.all
  claim @dates.search.visits.size == @records.contexts.size

pub fn Site.new(take records: Records) -> Site {
  claim identical(result.records, old records)

  strata = Strata(records.contexts.size, records.relations.keys())
  Site {
    dates: Dates(strata.trusted, records.finds, context => strata.height(context)),
    dates_if_trusting: Dates(strata.recorded, records.finds, context => strata.height(context)),
    tangles: strata.tangles(),
    strata,
    records,
  }
}

// The earliest year in which the context could have formed, or none if nothing limits it.
pub fn Site.earliest(self, context: Size) -> Year? {
  require context < @records.contexts.size

  // A datable find limits its own layer and those above it.
  claim every find in 0..@records.finds.size {
    every chain: List<Size> {
      if @records.finds[find].made.from is some(made)
          and connects(@strata.trusted.all, chain, @records.finds[find].context, context) {
        result is some(limit) and limit >= made
      }
    }
  } by {
    dating.every_find_counts(@dates, find, chain, context)
  }

  @dates.earliest(context)
}

pub fn Site.evidence(self, context: Size) -> Evidence? {
  require context < @records.contexts.size
  claim result?.year == @earliest(context)

  // The date is a real find's, and each step up from that find was recorded.
  claim if result is some(evidence) {
    evidence.find < @records.finds.size
      and @records.finds[evidence.find].made.from == evidence.year
      and connects(
        @records.relations.keys(),
        evidence.chain,
        @records.finds[evidence.find].context,
        context,
      )
  }

  // The harm: no layer is dated by a find that any records, disputed or not, put above it.
  claim every back: List<Size> {
    if result is some(evidence) and @records.finds[evidence.find].context != context {
      not connects(@records.relations.keys(), back, context, @records.finds[evidence.find].context)
    }
  }

  evidence = try @dates.evidence(context)
  prove every back: List<Size> {
    if evidence.chain.size > 1 {
      not connects(@strata.recorded.all, back, context, evidence.chain[0])
    }
  } by {
    strata.trusted_is_uncontradicted(@strata, evidence.chain, back)
  }

  evidence
}

// Returns the latest find that would have made this context's date later, if it didn't take a
// disputed relation to reach it.
pub fn Site.uncounted_find(self, context: Size) -> Size? {
  doubtful = try @dates_if_trusting.evidence(context)
  if @earliest(context) is some(limit) and limit >= doubtful.year { none } else { doubtful.find }
}
