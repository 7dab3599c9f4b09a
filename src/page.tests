import ./fixtures
import ./digs { Sketch }
import ./model { Model }

fn listed(page: Page, standing: Standing) -> List<Size> {
  page.rows.filter(row => row.standing == standing).map(row => row.context).sorted()
}

test "a page lists what the model does" (sketch: Sketch, choice: u8, shows_all: Bool) {
  for dig in sketch.digs() {
    expected = Model(dig)
    (recorded, trusted) = (expected.recorded, expected.trusted)
    here = Int(choice) % dig.layers.size
    page = Page(fixtures.site_of(dig), here, shows_all)
    expect page.rows[page.own_row] == Row { context: here, standing: :itself }

    later = expected.spots().filter(other => trusted.leads_up(here, other))
    earlier = expected.spots().filter(other => trusted.leads_up(other, here))
    expect (page.later_count, page.earlier_count) == (later.size, earlier.size)
    expect listed(page, :directly_later) == expected.listed_above(here, shows_all)
    expect listed(page, :directly_earlier) == expected.listed_below(here, shows_all)
    expect listed(page, :later) == later.filter(other => shows_all and not trusted.has(here, other))
    expect listed(page, :earlier)
      == earlier.filter(other => shows_all and not trusted.has(other, here))
    expect listed(page, :disputed_later) == expected.spots()
      .filter(other => recorded.has(here, other) and not trusted.has(here, other))
    expect listed(page, :disputed_earlier) == expected.spots()
      .filter(other => recorded.has(other, here) and not trusted.has(other, here))
    expect listed(page, :same) == expected.rest_of_deposit(here)
    expect listed(page, :disputed_same)
      == expected.spots().filter(other => expected.is_disputed_pair(here, other))

    // A disputed "same as" is listed beside the page's own context, wherever the other belongs.
    placed = page.rows.filter(row => row.standing is not :disputed_same)
    for at, row in placed {
      expect not placed[at..].any(below => trusted.leads_up(row.context, below.context))
    }

    expect page.finds.map(at => dig.things[at]) == dig.things.filter(thing => thing.spot == here)
  }
}

test "a find is residual only if its whole range is before the layer's limit" {
  find = Find {
    label: "P",
    context: 0,
    kind: "pot",
    made: years.Range { from: -30, to: -20 },
    description: "",
  }

  expect is_residual(find, -19)
  expect not is_residual(find, each(-20, -30))
  expect not is_residual(Find { ..find, made: years.Range { from: -30 } }, -19)
}
