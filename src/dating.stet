// Carries each find's date along the links that it's given. A layer can't have formed before the
// things in it and under it were made, so its limit is the latest of their earliest dates. The end
// of a find's range limits nothing, since a thing may be buried long after it was made.
import ./chains { Links, Search, connects }
import ./records { Find }
import ./years { Year }

// A datable find, by its position in the list of finds.
data Clue { find: Size, context: Size, year: Year }

// Why a context can't be older than `year`. The chain leads from the find's context to that one.
pub data Evidence { find: Size, year: Year, chain: List<Size> }

// The search starts from the latest clue first, so each context is taken by the latest that
// reaches it.
pub type Dates {
  pub readonly finds: ProofOnly<List<Find>>,
  pub readonly heights: ProofOnly<List<Size>>,
  clues: List<Clue>,
  pub readonly search: Search,
}
  claim @search.starts == @clues.map(clue => clue.context)
  claim every clue in @clues { is_true_to(@finds, clue) and clue.context < @heights.size }
  claim has_every_date(@clues, @finds)
  claim every i in 0..@clues.size {
    every j in i..@clues.size { @clues[i].year >= @clues[j].year }
  }
  claim every i in 0..@clues.size {
    every j in i..@clues.size {
      if @clues[i].year == @clues[j].year {
        @heights[@clues[i].context] >= @heights[@clues[j].context]
      }
    }
  }

spec fn is_true_to(finds: [Find], clue: Clue) -> Bool {
  clue.find < finds.size
    and finds[clue.find].context == clue.context
    and finds[clue.find].made.from == clue.year
}

spec fn has_every_date(clues: [Clue], finds: [Find]) -> Bool {
  every at, find in finds {
    if find.made.from is not none {
      any clue in clues { clue.find == at }
    }
  }
}

// Of finds with the same date, the one whose context has the greater height is cited.
pub fn Dates.new(links: Links, finds: [Find], heights: [Size]) -> Dates {
  require heights.size == links.next.size
  require finds.all(find => find.context < links.next.size)
  claim result.finds == finds and result.heights == heights
  claim result.search.links == links.all and result.search.visits.size == links.next.size

  var clues = clues_in(finds)
  clues.sort_by(clue => -heights[clue.context])
  clues.sort_by(clue => -clue.year)
  Dates {
    finds: proof_only(finds),
    heights: proof_only(heights),
    search: links.search(clues.map(clue => clue.context)),
    clues,
  }
}

fn clues_in(finds: [Find]) -> List<Clue> {
  claim every clue in result { is_true_to(finds, clue) }
  claim has_every_date(result, finds)

  var clues = List<Clue>()
  for at, find in finds {
    if find.made.from is some(year) { clues.push(Clue { find: at, context: find.context, year }) }
  }

  clues
}

// Returns none if no datable find reaches the context.
pub fn Dates.earliest(self, context: Size) -> Year? {
  require context < @search.visits.size

  @clues[(try @search.visits[context]).start].year
}

pub fn Dates.evidence(self, context: Size) -> Evidence? {
  require context < @search.visits.size
  claim result?.year == @earliest(context)
  claim if result is some(evidence) {
    evidence.find < @finds.size
      and @finds[evidence.find].made.from == evidence.year
      and connects(@search.links, evidence.chain, @finds[evidence.find].context, context)
  }

  // Of the finds that reach the context with that date, none is higher than the one that's cited.
  claim every find in 0..@finds.size {
    every way: List<Size> {
      if result is some(evidence)
          and @finds[find].made.from == evidence.year
          and connects(@search.links, way, @finds[find].context, context) {
        @heights[@finds[find].context] <= @heights[@finds[evidence.find].context]
      }
    }
  } by {
    if @clues.find_where(other => other.find == find) is some(start) {
      chains.misses_nothing(@search, start, way)
    }
  }

  clue = @clues[(try @search.visits[context]).start]
  chain = @search.chain_to(context) else panic("the search reached it")
  Evidence { find: clue.find, year: clue.year, chain }
}

// Every datable find limits each context that a chain leads to from its own.
pub proof fn every_find_counts(dates: Dates, find: Size, chain: [Size], context: Size) {
  require find < dates.finds.size and context < dates.search.visits.size
  require connects(dates.search.links, chain, dates.finds[find].context, context)
  claim if dates.finds[find].made.from is some(made) {
    dates.earliest(context) is some(limit) and limit >= made
  }

  if dates.clues.find_where(clue => clue.find == find) is some(start) {
    chains.misses_nothing(dates.search, start, chain)
  }
}
