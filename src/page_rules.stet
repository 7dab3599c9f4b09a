// What a page's claims say of it. The code does both sides at once, so these spell out each side by
// itself. Otherwise one slip in `standing_on` or `Strata.is_beyond` could turn both upside down.
part of page

// Whether no context must be later than this one.
pub spec fn is_top(site: Site, context: Size) -> Bool {
  every other in 0..site.records.contexts.size { not site.strata.is_before(context, other) }
}

pub spec fn is_bottom(site: Site, context: Size) -> Bool {
  every other in 0..site.records.contexts.size { not site.strata.is_before(other, context) }
}

// Whether a count is 0 just where the known sequence ends.
pub spec fn Page.knows_the_ends(self, site: Site) -> Bool {
  (@later_count == 0) == is_top(site, @context)
    and (@earlier_count == 0) == is_bottom(site, @context)
}

// Whether no choice for `u` must be later than another, and none for `d` earlier than another.
pub spec fn Page.has_only_real_forks(self, site: Site) -> Bool {
  every a in @rows {
    every b in @rows {
      if a.standing == b.standing and a.standing is :directly_later | :directly_earlier {
        not site.strata.is_before(a.context, b.context)
      }
    }
  }
}

// Whether each row that's called later or earlier must be so.
pub spec fn Page.lists_only_known_orders(self, site: Site) -> Bool {
  every row in @rows {
    (if row.standing is :later | :directly_later { site.strata.is_before(@context, row.context) })
      and if row.standing is :earlier | :directly_earlier {
        site.strata.is_before(row.context, @context)
      }
  }
}

// Whether each context that must be later or earlier has a row that says so.
pub spec fn Page.lists_every_order(self, site: Site) -> Bool {
  every other in 0..site.records.contexts.size {
    if site.strata.is_before(@context, other) {
      any row in @rows {
        row.context == other and row.standing is :later | :directly_later
      }
    }
  }
    and every other in 0..site.records.contexts.size {
      if site.strata.is_before(other, @context) {
        any row in @rows {
          row.context == other and row.standing is :earlier | :directly_earlier
        }
      }
    }
}

// Whether the "= same" rows are the rest of its deposit.
pub spec fn Page.lists_just_its_deposit(self) -> Bool {
  every other in @same { @rows.has(Row { context: other, standing: :same }) }
    and every row in @rows {
      if row.standing is :same { @same.has(row.context) }
    }
}

// Whether each direct row among the `later` ones is listed, or is later than one that is.
pub spec fn Page.keeps_a_way_up(self, site: Site, later: [Row]) -> Bool {
  every row in later {
    if row.standing is :directly_later {
      @rows.has(row) or any kept in @rows {
        kept.standing is :directly_later and site.strata.is_before(kept.context, row.context)
      }
    }
  }
}

pub spec fn Page.keeps_a_way_down(self, site: Site, earlier: [Row]) -> Bool {
  every row in earlier {
    if row.standing is :directly_earlier {
      @rows.has(row) or any kept in @rows {
        kept.standing is :directly_earlier and site.strata.is_before(row.context, kept.context)
      }
    }
  }
}
