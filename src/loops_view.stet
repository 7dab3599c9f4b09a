// The contradictions in the records.
part of view

fn loops_screen(edit app: App) {
  site = copy app.site
  label("Contradictions: {site.contradictions.size}", style: warning)
  whole_text(what_is_set_aside(site.value))
  ui.row(() => {
    ui.panel("Contexts caught", width: :percent(35), () => ui.with_size((columns, _) => {
      app.contradiction_cursor = ui.list(
        "contradictions",
        site.contradictions.size,
        app.contradiction_cursor,
        at => {
          label(numbers_within(site.value, site.contradictions[at], columns))
        },
      )
    }))

    contradiction = site.contradictions[app.contradiction_cursor]
    found = site.strata.loop_through(contradiction[0])
      else panic("a contradiction's contexts are in loops")
    beside = site.strata.steps_beside(found)
    if ui.has_changed("contradiction", "{contradiction[0]}") { app.beside_cursor = 0 }
    ui.component("loop {contradiction[0]}", () => ui.column(width: :fill, () => {
      ui.panel("Loop", () => {
        step_list(site.value, found)
        if not beside.is_empty() { whole_text("Other loops cross this one.", style: muted) }
      })

      if not beside.is_empty() { steps_beside_panel(edit app, beside) }
    }))
  })

  if ui.is_pressed(:enter, help: "open") {
    app.open(site.contradictions[app.contradiction_cursor][0])
  }

  if ui.is_pressed(:escape, help: "close") or ui.is_pressed(:char('b')) { app.close_loops() }
}

// Enough of these contexts' numbers to fill so many columns, as each takes one at least. There may
// be 100,000, and joining them all would slow every key.
fn numbers_within(site: Site, contexts: [Size], columns: Size) -> Text {
  contexts.first_items(columns).map(context => "{site.number_of(context)}").join(", ")
}

fn what_is_set_aside(site: Site) -> Str {
  if site.records.same.is_empty() {
    "A context can't lie above itself, so a relation in each loop is wrong. Until it's mended, the loop's relations order nothing and carry no dates."
  } else {
    `A context can't lie above itself, so a step in each loop is wrong. Until it's mended, the red steps order nothing and carry no dates: every "same as" in a loop, and any loop of "lies above" alone. The rest are still trusted.`
  }
}

fn steps_beside_panel(edit app: App, steps: [Step]) {
  site = copy app.site
  ui.panel("In other loops", () => {
    app.beside_cursor =
      ui.list("beside", steps.size, app.beside_cursor, at => { step_row(site.value, steps[at]) })

    if ui.is_pressed(:enter, help: "its loop") {
      step = steps[app.beside_cursor]
      found = site.strata.loop_along(step) else panic("each step of a contradiction is in a loop")
      app.open_loop(found, step)
    }
  })
}

// Lists a chain's steps from the top down, each with the line that records it. A loop that
// was found `along` a "same as" begins with it, even if a relation joins the same two contexts.
fn step_list(site: Site, chain: [Size], height: ui.Length = :fill, along: Step? = none) {
  ui.scroll_list("steps", chain.size - 1, height: height, row => {
    at = chain.size - 2 - row
    link = link_at(chain, at)
    step_row(
      site,
      if at == 0 and along is some(:same(_)) { :same(link) } else { site.step_of(link) },
    )
  })
}

fn step_row(site: Site, step: Step) {
  (link, words, file, found) = match step {
    :above(link) => (link, "lies above", records.relations_file, site.records.relations.get(link))
    :same(link) =>
      (link, "is the same as", records.same_file, site.records.same.get(records.pair_of(link)))
  }

  line = found else panic("only recorded steps are shown")
  numbers = "{site.number_of(link.to)} {words} {site.number_of(link.from)}"
  numbered_row(numbers, step_style(site, step), () => {
    label("{file}:{line}", style: muted, align: :right, width: :fill)
  })
}

fn step_style(site: Site, step: Step) -> Style {
  if site.strata.is_disputed(step) { warning } else { Style {} }
}

// The line on a context's page. A long loop is cut short, and is listed in full by `loop_dialog`.
// Each step's words have its color.
fn loop_warning(site: Site, found: [Size]) {
  ui.with_size(height: :fixed(1), (columns, _) => {
    ui.styled_text(loop_line(site, found, columns - widgets.margin), wraps: false)
  })
}

// As many steps as fit in so many columns, and then an ellipsis if there are more.
fn loop_line(site: Site, found: [Size], columns: Int) -> List<Run> {
  var runs: List<Run> = [
    Run { text: "In a loop (l lists it): {site.number_of(found[0])}", style: warning },
  ]
  for at in reverse 0..found.size - 1 {
    step = site.step_of(link_at(found, at))
    words = if step is :above(_) { "above" } else { "same as" }
    text = " {words} {site.number_of(found[at])}"
    style = step_style(site, step)
    if tui.row_width(runs) + text.size > columns { return runs + [Run { text: " …", style }] }
    runs.push(Run { text, style })
  }

  runs
}

fn loop_dialog(edit app: App, found: [Size], along: Step?) {
  widgets.dialog("loop", "Loop through {app.site.number_of(found[0])}", () => {
    step_list(app.site.value, found, room_for(found.size - 1), along)
    if ui.is_pressed(:escape, help: "close") or ui.is_pressed(:enter) { app.close_dialog() }
    ui.key_help()
  })
}
