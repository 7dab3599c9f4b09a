// What a context's page has on it. It's worked out once, when the page is opened.
import ./chains { Search }
import ./dating { Evidence }
import ./records { Find, Source }
import ./site { Site }
import ./strata { Side }
import ./years { Year }

// How another context stands to the page's own.
pub table Standing | is_disputed: Bool {
  later            | false
  directly_later   | false
  disputed_later   | true
  itself           | false
  same             | false
  disputed_same    | true
  disputed_earlier | true
  directly_earlier | false
  earlier          | false
}

pub data Row { context: Size, standing: Standing }

pub data Page {
  context: Size,
  rows: List<Row>,  // from the top down
  own_row: Size,
  later_count: Size,
  earlier_count: Size,
  same: List<Size>,  // the rest of its deposit
  evidence: Evidence?,
  uncounted: Source?,
  has_conflict: Bool,  // between the context's own range and its earliest date
  own_loop: List<Size>?,
  finds: List<Size>,  // those in this context
}

// Lists the contexts that a Harris matrix draws directly above and below, or with `shows_all`,
// every context that must be later or earlier. Either way it lists the rest of the deposit.
pub fn Page.new(site: Site, context: Size, shows_all: Bool) -> Page {
  require context < site.records.contexts.size

  // What's proved of the site's dates and loops reaches the page, and is about the right context.
  claim result.context == context and result.evidence == site.evidence(context)
  claim result.uncounted == site.uncounted(context)
  claim result.has_conflict == site.has_conflict(context)
  claim result.same == site.strata.rest_of_deposit(context)
  claim result.own_loop == site.strata.loop_through(context)
  claim result.knows_the_ends(site)

  // The counts, like the dates, are the same whichever rows are listed.
  claim result.later_count == rows_beyond(site, context, :above).size
  claim result.earlier_count == rows_beyond(site, context, :below).size

  claim if not shows_all { result.has_only_real_forks(site) }

  claim every row in result.rows {
    if row.standing is :later | :directly_later { is_before(site, context, row.context) }
  }

  claim every row in result.rows {
    if row.standing is :earlier | :directly_earlier { is_before(site, row.context, context) }
  }

  claim every other in 0..site.records.contexts.size {
    if shows_all and is_before(site, context, other) {
      any row in result.rows {
        row.context == other and row.standing is :later | :directly_later
      }
    }
  }

  claim every other in 0..site.records.contexts.size {
    if shows_all and is_before(site, other, context) {
      any row in result.rows {
        row.context == other and row.standing is :earlier | :directly_earlier
      }
    }
  }

  // The harm: a row is only left out if it lies beyond one that the same key still offers.
  claim every row in rows_beyond(site, context, :above) {
    if row.standing is :directly_later {
      result.rows.has(row) or any kept in result.rows {
        kept.standing is :directly_later and is_before(site, kept.context, row.context)
      }
    }
  }

  claim every row in rows_beyond(site, context, :below) {
    if row.standing is :directly_earlier {
      result.rows.has(row) or any kept in result.rows {
        kept.standing is :directly_earlier and is_before(site, row.context, kept.context)
      }
    }
  }

  claim every other in result.same { result.rows.has(Row { context: other, standing: :same }) }
  claim every row in result.rows {
    if row.standing is :same { result.same.has(row.context) }
  }

  (later, earlier) = (rows_beyond(site, context, :above), rows_beyond(site, context, :below))
  prove (later.size == 0) == is_top(site, context)
  prove (earlier.size == 0) == is_bottom(site, context)
  above = if shows_all { later } else { nearest_rows(site, later, :above) }
  below = if shows_all { earlier } else { nearest_rows(site, earlier, :below) }
  disputed = site.strata.disputed_at(context)

  var rows = List<Row>()
  for link in disputed {
    if link.from == context {
      rows.push(Row { context: link.to, standing: :disputed_later })
    }
  }

  own_row = above.size + rows.size
  rows.push(Row { context, standing: :itself })
  same = site.strata.rest_of_deposit(context)
  rows += same.map(other => Row { context: other, standing: :same })
  rows += site.strata.disputed_same_as(context)
    .map(other => Row { context: other, standing: :disputed_same })
  for link in disputed {
    if link.to == context {
      rows.push(Row { context: link.from, standing: :disputed_earlier })
    }
  }

  prove every row in rows {
    row.standing is not :later | :directly_later | :earlier | :directly_earlier
  }

  prove every row in rows {
    if row.standing is :same { same.has(row.context) }
  }

  rows = above + rows + below

  var finds = List<Size>()
  for at, find in site.records.finds {
    if find.context == context { finds.push(at) }
  }

  Page {
    context,
    rows,
    own_row,
    later_count: later.size,
    earlier_count: earlier.size,
    same,
    evidence: site.evidence(context),
    uncounted: site.uncounted(context),
    has_conflict: site.has_conflict(context),
    own_loop: site.strata.loop_through(context),
    finds,
  }
}

// A find is residual if it was already old when its layer formed.
pub fn is_residual(find: Find, earliest: Year?) -> Bool { find.made.ends_before(earliest) }

pub spec fn is_before(site: Site, lower: Size, upper: Size) -> Bool {
  opaque
  site.strata.is_before(lower, upper)
}

spec fn is_beyond(site: Site, side: Side, near: Size, far: Size) -> Bool {
  if side is :above { is_before(site, near, far) } else { is_before(site, far, near) }
}

// Whether no context must be later than this one.
pub spec fn is_top(site: Site, context: Size) -> Bool {
  every other in 0..site.records.contexts.size { not is_before(site, context, other) }
}

pub spec fn is_bottom(site: Site, context: Size) -> Bool {
  every other in 0..site.records.contexts.size { not is_before(site, other, context) }
}

// Whether a count is 0 just where the known sequence ends.
pub spec fn Page.knows_the_ends(self, site: Site) -> Bool {
  (@later_count == 0) == is_top(site, @context)
    and (@earlier_count == 0) == is_bottom(site, @context)
}

// Whether no choice for `u` must be later than another, and none for `d` earlier than another.
pub spec fn Page.has_only_real_forks(self, site: Site) -> Bool {
  every a in @rows {
    every b in @rows {
      if a.standing == b.standing and a.standing is :directly_later | :directly_earlier {
        not is_before(site, a.context, b.context)
      }
    }
  }
}

// How a context on this side stands, if one relation leads there and if it takes more steps.
table standing_on(side: Side, is_direct: Bool) -> Standing {
  :above | true  => :directly_later
  :above | false => :later
  :below | true  => :directly_earlier
  :below | false => :earlier
}

// A row for each context that must be later, or for the side below, earlier. They're sorted by
// level, so that none is listed above one that must be later than it.
fn rows_beyond(site: Site, context: Size, side: Side) -> List<Row> {
  proved require context < site.records.contexts.size
  claim every row in result {
    (row.standing == standing_on(side, true) or row.standing == standing_on(side, false))
      and is_beyond(site, side, context, row.context)
  }

  claim every other in 0..site.records.contexts.size {
    if is_beyond(site, side, context, other) {
      any row in result { row.context == other }
    }
  }

  prove every other in 0..site.records.contexts.size {
    is_beyond(site, side, context, other)
      == (site.strata.leads_toward(side, context, other)
        and site.strata.levels[other] != site.strata.levels[context])
  } by {
    strata.beyond_is_off_level(site.strata, side, context, other)
  }

  rows_of(site.strata.search_toward(side, context), side, site.strata.levels, context)
}

// The search also reaches the context's own deposit, which is on its own level.
fn rows_of(search: Search, side: Side, levels: [Size], context: Size) -> List<Row> {
  proved require levels.size == search.visits.size and context < levels.size
  claim every row in result {
    (row.standing == standing_on(side, true) or row.standing == standing_on(side, false))
      and search.went_to(row.context)
      and levels[row.context] != levels[context]
  }

  claim every other in 0..search.visits.size {
    if search.went_to(other) and levels[other] != levels[context] {
      any row in result { row.context == other }
    }
  }

  var rows = List<Row>()
  for other, visit in search.visits {
    if visit?.steps is some(steps) and steps > 0 and levels[other] != levels[context] {
      rows.push(Row { context: other, standing: standing_on(side, steps == 1) })
    }
  }

  rows.sort_by_int(row => -levels[row.context])
  rows
}

// The direct rows on one side, less each that must lie beyond another of them.
fn nearest_rows(site: Site, rows: [Row], side: Side) -> List<Row> {
  claim every row in result { rows.has(row) and row.standing == standing_on(side, true) }
  claim every a in result {
    every b in result { not is_beyond(site, side, a.context, b.context) }
  }

  claim every row in rows {
    if row.standing == standing_on(side, true) {
      result.has(row) or any kept in result { is_beyond(site, side, kept.context, row.context) }
    }
  }

  standing = standing_on(side, true)
  direct = rows.filter(row => row.standing == standing)
  nearest = site.strata.nearest_of(side, direct.map(row => row.context))
  prove every context in nearest { direct.has(Row { context, standing }) }
  prove every row in direct {
    nearest.has(row.context) or any other in nearest { is_beyond(site, side, other, row.context) }
  }

  direct.filter(row => nearest.has(row.context))
}
