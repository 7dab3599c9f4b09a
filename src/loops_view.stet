// The contradictions in the records.
part of view

fn loops_screen(edit app: App) {
  site = copy app.site
  label("Contradictions: {site.contradictions.size}", style: warning)
  whole_text(what_is_set_aside(site.value))
  ui.row(() => {
    ui.panel("Contexts caught", width: :percent(35), () => ui.with_size((columns, _) => {
      app.contradiction_cursor = ui.list(
        "contradictions",
        site.contradictions.size,
        app.contradiction_cursor,
        at => {
          label(numbers_within(site.value, site.contradictions[at], columns))
        },
      )
    }))

    contradiction = site.contradictions[app.contradiction_cursor]
    found = site.strata.loop_through(contradiction[0])
      else panic("a contradiction's contexts are in loops")
    beside = site.strata.steps_beside(found)
    if ui.has_changed("contradiction", "{contradiction[0]}") { app.beside_cursor = 0 }
    ui.component("loop {contradiction[0]}", () => ui.column(width: :fill, () => {
      ui.panel("Loop", () => {
        step_list(site.value, found.size - 1, :fill, at => site.step_at(found, at))
        if not beside.is_empty() { whole_text("Other loops cross this one.", style: muted) }
      })

      if not beside.is_empty() { steps_beside_panel(edit app, beside) }
    }))
  })

  if ui.is_pressed(:enter, help: "open") {
    app.open(site.contradictions[app.contradiction_cursor][0])
  }

  if ui.is_pressed(:escape, help: "close") or ui.is_pressed(:char('b')) { app.close_loops() }
}

// Enough of these contexts' numbers to fill so many columns, as each takes one at least. There may
// be 100,000, and joining them all would slow every key.
fn numbers_within(site: Site, contexts: [Size], columns: Size) -> Text {
  contexts.first_items(columns).map(context => "{site.number_of(context)}").join(", ")
}

fn what_is_set_aside(site: Site) -> Str {
  if site.records.same.is_empty() {
    "A context can't lie above itself, so a relation in each loop is wrong. Until it's mended, the loop's relations order nothing and carry no dates."
  } else {
    `A context can't lie above itself, so a step in each loop is wrong. Until it's mended, the red steps order nothing and carry no dates: every "same as" in a loop, and any loop of "lies above" alone. The rest are still trusted.`
  }
}

fn steps_beside_panel(edit app: App, steps: [Step]) {
  site = copy app.site
  ui.panel("In other loops", () => {
    app.beside_cursor =
      ui.list("beside", steps.size, app.beside_cursor, at => { step_row(site.value, steps[at]) })

    if ui.is_pressed(:enter, help: "its loop") {
      found = site.loop_along(steps[app.beside_cursor])
        else panic("each step of a contradiction is in a loop")
      app.open_loop(found)
    }
  })
}

fn loop_dialog(edit app: App, found: Loop) {
  (site, count) = (copy app.site, found.step_count())
  widgets.dialog("loop", "Loop through {site.number_of(found.start())}", () => {
    step_list(site.value, count, room_for(count), at => found.step_at(site.value, at))
    if ui.is_pressed(:escape, help: "close") or ui.is_pressed(:enter) { app.close_dialog() }
    ui.key_help()
  })
}
