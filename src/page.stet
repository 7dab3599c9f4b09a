// What a context's page has on it. It's worked out once, when the page is opened.
import ./chains { Search, leads_to }
import ./dating { Evidence }
import ./records { Find, Source }
import ./site { Site }
import ./strata
import ./years { Year }

// How another context stands to the page's own.
pub table Standing | is_disputed: Bool {
  later            | false
  directly_later   | false
  disputed_later   | true
  itself           | false
  same             | false
  disputed_same    | true
  disputed_earlier | true
  directly_earlier | false
  earlier          | false
}

pub data Row { context: Size, standing: Standing }

pub data Page {
  context: Size,
  rows: List<Row>,  // from the top down
  own_row: Size,
  later_count: Size,
  earlier_count: Size,
  same: List<Size>,  // the rest of its deposit
  evidence: Evidence?,
  uncounted: Source?,
  has_conflict: Bool,  // between the context's own range and its earliest date
  own_loop: List<Size>?,
  finds: List<Size>,  // those in this context
}

// Lists the contexts that a Harris matrix draws directly above and below, or with `shows_all`,
// every context that must be later or earlier. Either way it lists the rest of the deposit.
pub fn Page.new(site: Site, context: Size, shows_all: Bool) -> Page {
  require context < site.records.contexts.size

  // What's proved of the site's dates and loops reaches the page, and is about the right context.
  claim result.context == context and result.evidence == site.evidence(context)
  claim result.uncounted == site.uncounted(context)
  claim result.has_conflict == site.has_conflict(context)
  claim result.same == site.strata.rest_of_deposit(context)
  claim result.own_loop == site.strata.loop_through(context)
  claim result.knows_the_ends(site)

  // The counts, like the dates, are the same whichever rows are listed.
  claim result.later_count == later_rows(site, context).size
  claim result.earlier_count == earlier_rows(site, context).size

  claim if not shows_all { result.has_only_real_forks(site) }

  claim every row in result.rows {
    if row.standing is :later | :directly_later { is_before(site, context, row.context) }
  }

  claim every row in result.rows {
    if row.standing is :earlier | :directly_earlier { is_before(site, row.context, context) }
  }

  claim every other in 0..site.records.contexts.size {
    if shows_all and is_before(site, context, other) {
      any row in result.rows {
        row.context == other and row.standing is :later | :directly_later
      }
    }
  }

  claim every other in 0..site.records.contexts.size {
    if shows_all and is_before(site, other, context) {
      any row in result.rows {
        row.context == other and row.standing is :earlier | :directly_earlier
      }
    }
  }

  // The harm: a row is only left out if it lies beyond one that the same key still offers.
  claim every row in later_rows(site, context) {
    if row.standing is :directly_later {
      result.rows.has(row) or any kept in result.rows {
        kept.standing is :directly_later and is_before(site, kept.context, row.context)
      }
    }
  }

  claim every row in earlier_rows(site, context) {
    if row.standing is :directly_earlier {
      result.rows.has(row) or any kept in result.rows {
        kept.standing is :directly_earlier and is_before(site, row.context, kept.context)
      }
    }
  }

  claim every other in result.same { result.rows.has(Row { context: other, standing: :same }) }
  claim every row in result.rows {
    if row.standing is :same { result.same.has(row.context) }
  }

  (later, earlier) = (later_rows(site, context), earlier_rows(site, context))
  prove (later.size == 0) == is_top(site, context)
  prove (earlier.size == 0) == is_bottom(site, context)
  above = if shows_all { later } else { nearest_above(site, later) }
  below = if shows_all { earlier } else { nearest_below(site, earlier) }
  disputed = site.strata.disputed_at(context)

  var rows = List<Row>()
  for link in disputed {
    if link.from == context {
      rows.push(Row { context: link.to, standing: :disputed_later })
    }
  }

  own_row = above.size + rows.size
  rows.push(Row { context, standing: :itself })
  same = site.strata.rest_of_deposit(context)
  rows += same.map(other => Row { context: other, standing: :same })
  rows += site.strata.disputed_same_as(context)
    .map(other => Row { context: other, standing: :disputed_same })
  for link in disputed {
    if link.to == context {
      rows.push(Row { context: link.from, standing: :disputed_earlier })
    }
  }

  prove every row in rows {
    row.standing is not :later | :directly_later | :earlier | :directly_earlier
  }

  prove every row in rows {
    if row.standing is :same { same.has(row.context) }
  }

  rows = above + rows + below

  var finds = List<Size>()
  for at, find in site.records.finds {
    if find.context == context { finds.push(at) }
  }

  Page {
    context,
    rows,
    own_row,
    later_count: later.size,
    earlier_count: earlier.size,
    same,
    evidence: site.evidence(context),
    uncounted: site.uncounted(context),
    has_conflict: site.has_conflict(context),
    own_loop: site.strata.loop_through(context),
    finds,
  }
}

// A find is residual if it was already old when its layer formed.
pub fn is_residual(find: Find, earliest: Year?) -> Bool { find.made.ends_before(earliest) }

pub spec fn is_before(site: Site, lower: Size, upper: Size) -> Bool {
  opaque
  site.strata.is_before(lower, upper)
}

// Whether no context must be later than this one.
pub spec fn is_top(site: Site, context: Size) -> Bool {
  every other in 0..site.records.contexts.size { not is_before(site, context, other) }
}

pub spec fn is_bottom(site: Site, context: Size) -> Bool {
  every other in 0..site.records.contexts.size { not is_before(site, other, context) }
}

// Whether a count is 0 just where the known sequence ends.
pub spec fn Page.knows_the_ends(self, site: Site) -> Bool {
  (@later_count == 0) == is_top(site, @context)
    and (@earlier_count == 0) == is_bottom(site, @context)
}

// Whether no choice for `u` must be later than another, and none for `d` earlier than another.
pub spec fn Page.has_only_real_forks(self, site: Site) -> Bool {
  every a in @rows {
    every b in @rows {
      if a.standing == b.standing and a.standing is :directly_later | :directly_earlier {
        not is_before(site, a.context, b.context)
      }
    }
  }
}

fn later_rows(site: Site, context: Size) -> List<Row> {
  proved require context < site.records.contexts.size
  claim every row in result {
    row.standing is :later | :directly_later and is_before(site, context, row.context)
  }

  claim every other in 0..site.records.contexts.size {
    if is_before(site, context, other) {
      any row in result { row.context == other }
    }
  }

  prove every other in 0..site.records.contexts.size {
    is_before(site, context, other)
      == (leads_to(site.strata.trusted.all, context, other)
        and site.strata.levels[other] != site.strata.levels[context])
  } by {
    strata.before_is_lower(site.strata, context, other)
  }

  rows_of(site, context, site.strata.search_toward(:above, context), :directly_later, :later)
}

fn earlier_rows(site: Site, context: Size) -> List<Row> {
  proved require context < site.records.contexts.size
  claim every row in result {
    row.standing is :earlier | :directly_earlier and is_before(site, row.context, context)
  }

  claim every other in 0..site.records.contexts.size {
    if is_before(site, other, context) {
      any row in result { row.context == other }
    }
  }

  prove every other in 0..site.records.contexts.size {
    is_before(site, other, context)
      == (leads_to(site.strata.trusted.all, other, context)
        and site.strata.levels[other] != site.strata.levels[context])
  } by {
    strata.before_is_lower(site.strata, other, context)
  }

  rows_of(site, context, site.strata.search_toward(:below, context), :directly_earlier, :earlier)
}

// The rows that are directly above, less each that must be later than another of them.
fn nearest_above(site: Site, later: [Row]) -> List<Row> {
  claim every row in result { later.has(row) and row.standing is :directly_later }
  claim every a in result {
    every b in result { not is_before(site, a.context, b.context) }
  }

  claim every row in later {
    if row.standing is :directly_later {
      result.has(row) or any kept in result { is_before(site, kept.context, row.context) }
    }
  }

  direct = later.filter(row => row.standing is :directly_later)
  nearest = site.strata.nearest_of(:above, direct.map(row => row.context))
  prove every context in nearest { direct.has(Row { context, standing: :directly_later }) }
  prove every row in direct {
    nearest.has(row.context) or any other in nearest { is_before(site, other, row.context) }
  }

  direct.filter(row => nearest.has(row.context))
}

fn nearest_below(site: Site, earlier: [Row]) -> List<Row> {
  claim every row in result { earlier.has(row) and row.standing is :directly_earlier }
  claim every a in result {
    every b in result { not is_before(site, a.context, b.context) }
  }

  claim every row in earlier {
    if row.standing is :directly_earlier {
      result.has(row) or any kept in result { is_before(site, row.context, kept.context) }
    }
  }

  direct = earlier.filter(row => row.standing is :directly_earlier)
  nearest = site.strata.nearest_of(:below, direct.map(row => row.context))
  prove every context in nearest { direct.has(Row { context, standing: :directly_earlier }) }
  prove every row in direct {
    nearest.has(row.context) or any other in nearest { is_before(site, row.context, other) }
  }

  direct.filter(row => nearest.has(row.context))
}

// Leaves out the context's own deposit, which is on its own level. Sorts by level, so that no
// context is listed above one that must be later than it.
fn rows_of(
  site: Site,
  context: Size,
  search: Search,
  direct: Standing,
  indirect: Standing,
) -> List<Row> {
  claim every row in result {
    (row.standing == direct or row.standing == indirect)
      and search.went_to(row.context)
      and site.strata.levels[row.context] != site.strata.levels[context]
  }

  claim every other in 0..search.visits.size {
    if search.went_to(other) and site.strata.levels[other] != site.strata.levels[context] {
      any row in result { row.context == other }
    }
  }

  var rows = List<Row>()
  for other, visit in search.visits {
    if visit?.steps is some(steps)
        and steps > 0
        and site.strata.levels[other] != site.strata.levels[context] {
      rows.push(Row { context: other, standing: if steps == 1 { direct } else { indirect } })
    }
  }

  rows.sort_by_int(row => -site.strata.levels[row.context])
  rows
}
