import ./fixtures
import ./digs { Sketch }
import ./model { Model }

fn listed(page: Page, standing: Standing) -> List<Size> {
  page.rows.filter(row => row.standing == standing).map(row => row.context).sorted()
}

test "a page lists what the model does" (sketch: Sketch, choice: u8, shows_all: Bool) {
  for dig in sketch.digs() {
    expected = Model(dig)
    (recorded, trusted) = (expected.recorded, expected.trusted)
    here = Int(choice) % dig.layers.size
    page = Page(fixtures.site_of(dig), here, shows_all)
    expect page.rows[page.own_row] == Row { context: here, standing: :itself }

    later = expected.spots().filter(other => trusted.leads_up(here, other))
    earlier = expected.spots().filter(other => trusted.leads_up(other, here))
    expect (page.later_count, page.earlier_count) == (later.size, earlier.size)
    expect listed(page, :directly_later) == expected.listed_above(here, shows_all)
    expect listed(page, :directly_earlier) == expected.listed_below(here, shows_all)
    expect listed(page, :later) == later.filter(other => shows_all and not trusted.has(here, other))
    expect listed(page, :earlier)
      == earlier.filter(other => shows_all and not trusted.has(other, here))
    expect listed(page, :disputed_later) == expected.spots()
      .filter(other => recorded.has(here, other) and not trusted.has(here, other))
    expect listed(page, :disputed_earlier) == expected.spots()
      .filter(other => recorded.has(other, here) and not trusted.has(other, here))
    expect listed(page, :same) == expected.rest_of_deposit(here)
    expect listed(page, :disputed_same)
      == expected.spots().filter(other => expected.is_disputed_pair(here, other))

    // A disputed "same as" is listed beside the page's own context, wherever the other belongs.
    placed = page.rows.filter(row => row.standing is not :disputed_same)
    for at, row in placed {
      expect not placed[at..].any(below => trusted.leads_up(row.context, below.context))
    }

    expect page.finds.map(at => dig.things[at]) == dig.things.filter(thing => thing.spot == here)
  }
}

test "leaving rows out changes nothing else on a page, nor the order of the rest" (
  sketch: Sketch,
  choice: u8,
) {
  for dig in sketch.digs() {
    (site, here) = (fixtures.site_of(dig), Int(choice) % dig.layers.size)
    (short, full) = (Page(site, here, false), Page(site, here, true))
    expect short.rows == full.rows.filter(row => short.rows.has(row))
    expect Page { ..short, rows: full.rows, own_row: full.own_row } == full
  }
}

// The harm: a row that's left out could cut a context off from the walk.
test "u or d, with s, still leads to every context that must be later or earlier" (sketch: Sketch) {
  for dig in sketch.digs() {
    (site, expected) = (fixtures.site_of(dig), Model(dig))
    pages = expected.spots().map(spot => Page(site, spot, false))
    for start in expected.spots() {
      expect walked(pages, start, :directly_later)
        == expected.spots().filter(other => expected.trusted.leads(start, other))
      expect walked(pages, start, :directly_earlier)
        == expected.spots().filter(other => expected.trusted.leads(other, start))
    }
  }
}

// Every context that can be opened by following rows with this standing, and "= same".
fn walked(pages: [Page], start: Size, standing: Standing) -> List<Size> {
  var reached: List<Size> = [start], done = 0
  while done < reached.size {
    for row in pages[reached[done]].rows {
      if row.standing == standing or row.standing is :same { reached.push_unique(row.context) }
    }

    done += 1
  }

  reached.sorted()
}

test "a find is residual only if its whole range is before the layer's limit" {
  find = Find {
    label: "P",
    context: 0,
    kind: "pot",
    made: years.Range { from: -30, to: -20 },
    description: "",
  }

  expect is_residual(find, -19)
  expect not is_residual(find, each(-20, -30))
  expect not is_residual(Find { ..find, made: years.Range { from: -30 } }, -19)
}
