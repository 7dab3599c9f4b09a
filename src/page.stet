// What a context's page has on it. It's worked out once, when the page is opened.
part page_rules

import ./chains { Search }
import ./dating { Evidence }
import ./records { Find, Source }
import ./site { Site }
import ./strata { Side }
import ./years { Year }

// How another context stands to the page's own.
pub table Standing | is_disputed: Bool {
  later            | false
  directly_later   | false
  disputed_later   | true
  itself           | false
  same             | false
  disputed_same    | true
  disputed_earlier | true
  directly_earlier | false
  earlier          | false
}

pub data Row { context: Size, standing: Standing }

pub data Page {
  context: Size,
  rows: List<Row>,  // from the top down
  own_row: Size,
  later_count: Size,
  earlier_count: Size,
  same: List<Size>,  // the rest of its deposit
  evidence: Evidence?,
  uncounted: Source?,
  has_conflict: Bool,  // between the context's own range and its earliest date
  own_loop: List<Size>?,
  finds: List<Size>,  // those in this context
}

// Lists the contexts that a Harris matrix draws directly above and below, or with `shows_all`,
// every context that must be later or earlier. Either way it lists the rest of the deposit.
pub fn Page.new(site: Site, context: Size, shows_all: Bool) -> Page {
  require context < site.records.contexts.size

  // What's proved of the site's dates and loops reaches the page, and is about the right context.
  claim result.context == context and result.evidence == site.evidence(context)
  claim result.uncounted == site.uncounted(context)
  claim result.has_conflict == site.has_conflict(context)
  claim result.same == site.strata.rest_of_deposit(context)
  claim result.own_loop == site.strata.loop_through(context)
  claim result.knows_the_ends(site)

  // The counts, like the dates, are the same whichever rows are listed.
  claim result.later_count == rows_beyond(site, context, :above).size
  claim result.earlier_count == rows_beyond(site, context, :below).size

  claim result.lists_only_known_orders(site) and result.lists_just_its_deposit()
  claim if shows_all { result.lists_every_order(site) } else { result.has_only_real_forks(site) }

  // The harm: a row is only left out if it lies beyond one that the same key still offers.
  claim result.keeps_a_way_up(site, rows_beyond(site, context, :above))
  claim result.keeps_a_way_down(site, rows_beyond(site, context, :below))

  (later, earlier) = (rows_beyond(site, context, :above), rows_beyond(site, context, :below))
  (later_count, earlier_count) = (later.size, earlier.size)
  above = if shows_all { later } else { nearest_rows(site, later, :above) }
  below = if shows_all { earlier } else { nearest_rows(site, earlier, :below) }
  same = site.strata.rest_of_deposit(context)
  (middle, own_row) = middle_rows(site, context, same)
  Page {
    context,
    own_row: above.size + own_row,
    rows: above + middle + below,
    later_count,
    earlier_count,
    same,
    evidence: site.evidence(context),
    uncounted: site.uncounted(context),
    has_conflict: site.has_conflict(context),
    own_loop: site.strata.loop_through(context),
    finds: finds_in(site, context),
  }
}

// The rows that put nothing in order: the context's own, the `same` contexts and those that a
// disputed step joins it to. Also returns where its own row is among them.
fn middle_rows(site: Site, context: Size, same: [Size]) -> (List<Row>, Size) {
  claim every row in result.0 {
    row.standing is not :later | :directly_later | :earlier | :directly_earlier
      and if row.standing is :same { same.has(row.context) }
  }

  claim every other in same { result.0.has(Row { context: other, standing: :same }) }

  disputed = site.strata.disputed_at(context)
  uppers = disputed.filter(link => link.from == context).map(link => link.to)
  lowers = disputed.filter(link => link.to == context).map(link => link.from)
  rows = rows_with(:disputed_later, uppers)
    + rows_with(:itself, [context])
    + rows_with(:same, same)
    + rows_with(:disputed_same, site.strata.disputed_same_as(context))
    + rows_with(:disputed_earlier, lowers)
  (rows, uppers.size)
}

fn rows_with(standing: Standing, contexts: [Size]) -> List<Row> {
  contexts.map(context => Row { context, standing })
}

fn finds_in(site: Site, context: Size) -> List<Size> {
  var finds = List<Size>()
  for at, find in site.records.finds {
    if find.context == context { finds.push(at) }
  }

  finds
}

// How a context on this side stands, if one relation leads there and if it takes more steps.
table standing_on(side: Side, is_direct: Bool) -> Standing {
  :above | true  => :directly_later
  :above | false => :later
  :below | true  => :directly_earlier
  :below | false => :earlier
}

// A row for each context that must be later, or for the side below, earlier. They're sorted by
// level, so that none is listed above one that must be later than it.
fn rows_beyond(site: Site, context: Size, side: Side) -> List<Row> {
  proved require context < site.records.contexts.size
  claim every row in result {
    (row.standing == standing_on(side, true) or row.standing == standing_on(side, false))
      and site.strata.is_beyond(side, context, row.context)
  }

  claim every other in 0..site.records.contexts.size {
    if site.strata.is_beyond(side, context, other) {
      any row in result { row.context == other }
    }
  }

  claim if side is :above { (result.size == 0) == is_top(site, context) }
  claim if side is :below { (result.size == 0) == is_bottom(site, context) }

  prove every other in 0..site.records.contexts.size {
    site.strata.is_beyond(side, context, other)
      == (site.strata.leads_toward(side, context, other)
        and site.strata.levels[other] != site.strata.levels[context])
  } by {
    strata.beyond_is_off_level(site.strata, side, context, other)
  }

  rows_of(site.strata.search_toward(side, context), side, site.strata.levels, context)
}

// The search also reaches the context's own deposit, which is on its own level.
fn rows_of(search: Search, side: Side, levels: [Size], context: Size) -> List<Row> {
  proved require levels.size == search.visits.size and context < levels.size
  claim every row in result {
    (row.standing == standing_on(side, true) or row.standing == standing_on(side, false))
      and search.went_to(row.context)
      and levels[row.context] != levels[context]
  }

  claim every other in 0..search.visits.size {
    if search.went_to(other) and levels[other] != levels[context] {
      any row in result { row.context == other }
    }
  }

  var rows = List<Row>()
  for other, visit in search.visits {
    if visit?.steps is some(steps) and steps > 0 and levels[other] != levels[context] {
      rows.push(Row { context: other, standing: standing_on(side, steps == 1) })
    }
  }

  rows.sort_by_int(row => -levels[row.context])
  rows
}

// The direct rows on one side, less each that must lie beyond another of them.
fn nearest_rows(site: Site, rows: [Row], side: Side) -> List<Row> {
  claim every row in result { rows.has(row) and row.standing == standing_on(side, true) }
  claim every a in result {
    every b in result { not site.strata.is_beyond(side, a.context, b.context) }
  }

  claim every row in rows {
    if row.standing == standing_on(side, true) {
      result.has(row)
        or any kept in result { site.strata.is_beyond(side, kept.context, row.context) }
    }
  }

  standing = standing_on(side, true)
  direct = rows.filter(row => row.standing == standing)
  nearest = site.strata.nearest_of(side, direct.map(row => row.context))
  prove every row in direct {
    nearest.has(row.context)
      or any other in nearest { site.strata.is_beyond(side, other, row.context) }
  }

  direct.filter(row => nearest.has(row.context))
}

// A find is residual if it was already old when its layer formed.
pub fn is_residual(find: Find, earliest: Year?) -> Bool { find.made.ends_before(earliest) }
