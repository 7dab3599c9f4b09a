import ./fixtures
import ./model { Pair, Spot, site_size }

fn listed(page: Page, standing: Standing) -> List<Size> {
  page.rows.filter(row => row.standing == standing).map(row => row.context).sorted()
}

test "a page lists what the model does" (
  drawn: List<Pair>,
  mistakes: Spot,
  here: Spot,
  shows_all: Bool,
) {
  pairs = model.mostly_consistent(drawn, mistakes)
  trusted = model.undisputed(pairs)
  page = Page(fixtures.small_site(pairs, []), here, shows_all)
  expect page.rows[page.own_row] == Row { context: here, standing: :itself }

  var later_count = 0, earlier_count = 0
  for other in 0..site_size {
    (up, down) = (Pair { lower: here, upper: other }, Pair { lower: other, upper: here })
    is_later = model.leads_up(trusted, here, other)
    is_earlier = model.leads_up(trusted, other, here)
    expect listed(page, :directly_later).has(other) == trusted.has(up)
    expect listed(page, :directly_earlier).has(other) == trusted.has(down)
    expect listed(page, :disputed_later).has(other) == (pairs.has(up) and not trusted.has(up))
    expect listed(page, :disputed_earlier).has(other) == (pairs.has(down) and not trusted.has(down))
    expect listed(page, :later).has(other) == (shows_all and is_later and not trusted.has(up))
    expect listed(page, :earlier).has(other) == (shows_all and is_earlier and not trusted.has(down))
    if is_later { later_count += 1 }
    if is_earlier { earlier_count += 1 }
  }

  expect (page.later_count, page.earlier_count) == (later_count, earlier_count)
  for at, row in page.rows {
    expect not page.rows[at..].any(below => model.leads_up(trusted, row.context, below.context))
  }
}

test "a find is residual only if its whole range is before the layer's limit" {
  find = Find {
    label: "P",
    context: 0,
    kind: "pot",
    made: years.Range { from: -30, to: -20 },
    description: "",
  }

  expect is_residual(find, -19)
  expect not is_residual(find, each(-20, -30))
  expect not is_residual(Find { ..find, made: years.Range { from: -30 } }, -19)
}
