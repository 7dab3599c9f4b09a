// Carries the date of each find, and of each context's own range, along the links that it's given.
// A layer can't have formed before the things in it and under it, so its limit is the latest of
// their earliest dates. The end of a range limits nothing, since a thing may be buried long after.
import ./chains { Links, Search, connects }
import ./records { Records, Source }
import ./years { Year }

// A find or a range that has a `from`.
data Clue { source: Source, context: Size, year: Year }

// Why a context can't be older than `year`. The chain leads from the source's context to that one.
pub data Evidence { source: Source, year: Year, chain: List<Size> }

// The search starts from the latest clue first, so each context is taken by the latest that
// reaches it.
pub type Dates {
  pub readonly records: ProofOnly<Records>,
  pub readonly levels: ProofOnly<List<Size>>,
  clues: List<Clue>,
  pub readonly search: Search,
}
  claim @search.starts == @clues.map(clue => clue.context)
  claim every clue in @clues { is_true_to(@records, clue) and clue.context < @levels.size }
  claim has_every_date(@clues, @records)
  claim every i in 0..@clues.size {
    every j in i..@clues.size { @clues[i].year >= @clues[j].year }
  }
  claim every i in 0..@clues.size {
    every j in i..@clues.size {
      if @clues[i].year == @clues[j].year {
        @levels[@clues[i].context] >= @levels[@clues[j].context]
      }
    }
  }
  claim every i in 0..@clues.size {
    every j in i..@clues.size {
      if @clues[i].year == @clues[j].year and @clues[i].context == @clues[j].context {
        are_in_turn(@clues[i], @clues[j])
      }
    }
  }

spec fn are_in_turn(first: Clue, second: Clue) -> Bool {
  first.source is :find(_) or second.source is :range(_)
}

spec fn is_true_to(records: Records, clue: Clue) -> Bool {
  records.has(clue.source)
    and records.context_of(clue.source) == clue.context
    and records.range_of(clue.source).from == clue.year
}

spec fn has_every_date(clues: [Clue], records: Records) -> Bool {
  every source: Source {
    if records.has(source) and records.range_of(source).from is not none {
      any clue in clues { clue.source == source }
    }
  }
}

// Of sources with the same date, the one whose context is on the higher level is cited, and then a
// find before a range.
pub fn Dates.new(links: Links, records: Records, levels: [Size]) -> Dates {
  require levels.size == links.next.size and records.contexts.size == links.next.size
  require records.finds.all(find => find.context < links.next.size)
  claim identical(result.records, records) and result.levels == levels
  claim result.search.links == links.all and result.search.visits.size == links.next.size

  var clues = clues_in(records)
  clues.sort_by(clue => -levels[clue.context])
  clues.sort_by(clue => -clue.year)
  Dates {
    records: proof_only(records),
    levels: proof_only(levels),
    search: links.search(clues.map(clue => clue.context)),
    clues,
  }
}

fn clues_in(records: Records) -> List<Clue> {
  claim every clue in result { is_true_to(records, clue) }
  claim has_every_date(result, records)
  claim every i in 0..result.size {
    every j in i..result.size { are_in_turn(result[i], result[j]) }
  }

  var clues = List<Clue>()
  for at, find in records.finds {
    year = find.made.from else continue
    clues.push(Clue { source: :find(at), context: find.context, year })
  }

  for at, context in records.contexts {
    year = context.formed.from else continue
    clues.push(Clue { source: :range(at), context: at, year })
  }

  clues
}

pub fn Dates.is_empty(self) -> Bool { @clues.is_empty() }

// Returns none if no date reaches the context.
pub fn Dates.earliest(self, context: Size) -> Year? {
  require context < @search.visits.size

  @clues[(try @search.visits[context]).start].year
}

pub fn Dates.evidence(self, context: Size) -> Evidence? {
  require context < @search.visits.size
  claim result?.year == @earliest(context)
  claim if result is some(evidence) {
    @records.has(evidence.source)
      and @records.range_of(evidence.source).from == evidence.year
      and connects(@search.links, evidence.chain, @records.context_of(evidence.source), context)
  }

  // Of the sources that reach the context with that date, none is higher than the one that's cited,
  // unless that's the context's own.
  claim every source: Source {
    every way: List<Size> {
      if result is some(evidence)
          and evidence.chain != [context]
          and @records.has(source)
          and @records.range_of(source).from == evidence.year
          and connects(@search.links, way, @records.context_of(source), context) {
        @levels[@records.context_of(source)] <= @levels[@records.context_of(evidence.source)]
      }
    }
  } by {
    if @clues.find_where(other => other.source == source) is some(start) {
      chains.misses_nothing(@search, start, way)
    }
  }

  claim every source: Source {
    if result is some(evidence)
        and @records.has(source)
        and @records.range_of(source).from == evidence.year
        and @records.context_of(source) == context {
      evidence.chain == [context]
    }
  }

  claim every at, find in @records.finds {
    if result is some(evidence) and evidence.source == :range(find.context) {
      find.made.from != evidence.year
    }
  } by {
    if result is some(evidence) and evidence.source == :range(find.context) {
      prove @records.has(:find(at)) and @records.context_of(:find(at)) == find.context
      find_comes_first(self, at, evidence.chain, context)
    }
  }

  clue = @clues[(try @search.visits[context]).start]

  // The search gave the whole deposit to one clue, but a context's own comes first in a tie.
  if @own_clue(context, clue.year) is some(own) {
    return Evidence { source: own.source, year: own.year, chain: [context] }
  }

  chain = @search.chain_to(context) else panic("the search reached it")
  Evidence { source: clue.source, year: clue.year, chain }
}

// The find in this context that has this date, or failing that its range.
fn Dates.own_clue(self, context: Size, year: Year) -> Clue? {
  claim if result is some(own) {
    is_true_to(@records, own) and own.context == context and own.year == year
  }

  claim every source: Source {
    if @records.has(source)
        and @records.range_of(source).from == year
        and @records.context_of(source) == context {
      result is some(own) and (own.source is :find(_) or source is :range(_))
    }
  }

  @clues[try @clues.find_where(clue => clue.context == context and clue.year == year)]
}

// Every datable find or range limits each context that a chain leads to from its own.
pub proof fn every_date_counts(dates: Dates, source: Source, chain: [Size], context: Size) {
  require dates.records.has(source) and context < dates.search.visits.size
  require connects(dates.search.links, chain, dates.records.context_of(source), context)
  claim if dates.records.range_of(source).from is some(from) {
    dates.earliest(context) is some(limit) and limit >= from
  }

  if dates.clues.find_where(clue => clue.source == source) is some(start) {
    chains.misses_nothing(dates.search, start, chain)
  }
}

// A find with the date of its context's range is searched from first, and takes all that it would.
proof fn find_comes_first(dates: Dates, at: Size, chain: [Size], context: Size) {
  require at < dates.records.finds.size and context < dates.search.visits.size
  require connects(dates.search.links, chain, dates.records.finds[at].context, context)
  claim if dates.search.visits[context] is some(visit)
      and dates.clues[visit.start].source == :range(dates.records.finds[at].context) {
    dates.records.finds[at].made.from != dates.clues[visit.start].year
  }

  if dates.records.finds[at].made.from is none { return }
  prove dates.records.has(:find(at)) and dates.records.range_of(:find(at)).from is not none
  if dates.clues.find_where(clue => clue.source == :find(at)) is some(start) {
    chains.misses_nothing(dates.search, start, chain)
  }
}
