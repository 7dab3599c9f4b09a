// The steps of a chain, as comparisons, loops and pages show them.
part of view

// Lists steps from the top down, each with the line that records it. `step_at` counts from the
// bottom, and is only asked for those in sight, since there may be 100,000.
fn step_list(site: Site, count: Size, height: ui.Length, step_at: fn(Size) -> Step) {
  ui.scroll_list("steps", count, height: height, row => step_row(site, step_at(count - 1 - row)))
}

fn step_row(site: Site, step: Step) {
  (link, words, file, found) = match step {
    :above(link) => (link, "lies above", records.relations_file, site.records.relations.get(link))
    :same(link) =>
      (link, "is the same as", records.same_file, site.records.same.get(records.pair_of(link)))
  }

  line = found else panic("only recorded steps are shown")
  numbers = "{site.number_of(link.to)} {words} {site.number_of(link.from)}"
  numbered_row(numbers, step_style(site, step), () => {
    label("{file}:{line}", style: muted, align: :right, width: :fill)
  })
}

fn step_style(site: Site, step: Step) -> Style {
  if site.strata.is_disputed(step) { warning } else { Style {} }
}
