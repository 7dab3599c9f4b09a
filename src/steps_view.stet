// The steps of a chain, as comparisons, loops and pages show them.
part of view

// Lists a chain's steps from the top down, each with the line that records it. A loop that
// was found `along` a "same as" begins with it, even if a relation joins the same two contexts.
fn step_list(site: Site, chain: [Size], height: ui.Length = :fill, along: Step? = none) {
  ui.scroll_list("steps", chain.size - 1, height: height, row => {
    at = chain.size - 2 - row
    link = link_at(chain, at)
    step_row(
      site,
      if at == 0 and along is some(:same(_)) { :same(link) } else { site.step_of(link) },
    )
  })
}

fn step_row(site: Site, step: Step) {
  (link, words, file, found) = match step {
    :above(link) => (link, "lies above", records.relations_file, site.records.relations.get(link))
    :same(link) =>
      (link, "is the same as", records.same_file, site.records.same.get(records.pair_of(link)))
  }

  line = found else panic("only recorded steps are shown")
  numbers = "{site.number_of(link.to)} {words} {site.number_of(link.from)}"
  numbered_row(numbers, step_style(site, step), () => {
    label("{file}:{line}", style: muted, align: :right, width: :fill)
  })
}

fn step_style(site: Site, step: Step) -> Style {
  if site.strata.is_disputed(step) { warning } else { Style {} }
}

// The link that leaves this position of a chain.
fn link_at(chain: [Size], at: Size) -> Link { Link { from: chain[at], to: chain[at + 1] } }
