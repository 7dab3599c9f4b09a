// The page of one context.
part of view

table standing_label(standing: Standing) -> Str {
  :later            => "⇡ later"
  :directly_later   => "↑ above"
  :disputed_later   => "? above"
  :itself           => "● here"
  :same             => "= same"
  :disputed_same    => "? same"
  :disputed_earlier => "? below"
  :directly_earlier => "↓ below"
  :earlier          => "⇣ earlier"
}

fn page_screen(edit app: App, shown: Page) {
  record = app.site.records.contexts[shown.context]
  label("Context {name_of(app.site.value, shown.context)}, trench {record.trench}", style: heading)
  if not record.description.is_empty() { clipped_text(record.description, max_rows: 3) }

  recorded_range(record.formed)
  earliest_date(app.site.value, shown)
  if shown.own_loop is some(found) { loop_warning(app.site.value, found) }

  // Each page is a component of its own, so that its focus and scrolling start afresh.
  ui.component("page {shown.context}", () => {
    ui.row(() => {
      sequence_panel(edit app, shown)
      if shown.evidence is some(evidence) { evidence_panel(edit app, evidence) }
    })

    if not shown.finds.is_empty() { finds_panel(app.site.value, shown) }
  })

  if ui.is_pressed(:char('u'), help: "up") { walk(edit app, :up) }
  if ui.is_pressed(:char('d'), help: "down") { walk(edit app, :down) }
  if ui.is_pressed(:char('s'), help: "same") { walk(edit app, :across) }
  if ui.is_pressed(:char('a'), help: if app.shows_all { "direct" } else { "all" }) {
    app.toggle_shows_all()
  }

  if ui.is_pressed(:char('c'), help: "compare") { app.ask_for_number(:compare) }
  if ui.is_pressed(:char('i'), help: "record") { app.open_record() }
  if ui.is_pressed(:char('l'), help: "loops") { app.open_loops() }
  if ui.is_pressed(:char('b'), help: "back") or ui.is_pressed(:backspace) { app.go_back() }
  if ui.is_pressed(:escape) { app.close_page() }
}

// The choices at a fork are in the sequence, so that has to get the keys.
fn walk(edit app: App, direction: Direction) {
  app.walk(direction)
  ui.focus("sequence")
}

fn recorded_range(formed: Range) {
  if formed != Range {} { clipped_text("Recorded range: {formed.text()}") }
}

fn earliest_date(site: Site, shown: Page) {
  if shown.evidence is some(evidence) {
    clipped_runs([
      Run { text: "Earliest date: {years.text(evidence.year)}", style: dated },
      Run { text: ", set by {citation(site, evidence.source)}." },
    ])
  } else {
    clipped_text("Earliest date: unknown. No datable find is known to be in it or below it.")
  }

  if shown.has_conflict {
    clipped_text("The recorded range conflicts with the evidence.", style: caution)
  }

  if shown.uncounted is some(source) {
    clipped_text(
      "Not counted, as it's connected only through a loop: {citation(site, source)}.",
      style: caution,
    )
  }
}

// The page's own loop. A long loop is cut short, and is listed in full by `loop_dialog`.
// Each step's words have its color.
fn loop_warning(site: Site, found: [Size]) {
  ui.with_size(height: :fixed(1), (columns, _) => {
    ui.styled_text(loop_line(site, found, columns - widgets.margin), wraps: false)
  })
}

// As many steps as fit in so many columns, and then an ellipsis if there are more.
fn loop_line(site: Site, found: [Size], columns: Int) -> List<Run> {
  var runs: List<Run> = [
    Run { text: "In a loop (l lists it): {site.number_of(found[0])}", style: warning },
  ]
  for at in reverse 0..found.size - 1 {
    step = site.step_at(found, at)
    words = if step is :above(_) { "above" } else { "same as" }
    text = " {words} {site.number_of(found[at])}"
    style = step_style(site, step)
    if tui.row_width(runs) + text.size > columns { return runs + [Run { text: " …", style }] }
    runs.push(Run { text, style })
  }

  runs
}

fn citation(site: Site, source: Source) -> Text {
  number = site.number_of(site.records.context_of(source))
  range = site.records.range_of(source).text()
  match source {
    :find(at) => "{find_name(site, at)} ({range}) in {number}"
    :range(_) => "the range recorded for {number} ({range})"
  }
}

fn end_of_chain(site: Site, source: Source) -> Text {
  range = site.records.range_of(source).text()
  match source {
    :find(at) => "holds {find_name(site, at)}, {range}"
    :range(_) => "has the recorded range {range}"
  }
}

// A find's kind and label, as in "seal SF4".
fn find_name(site: Site, at: Size) -> Text {
  find = site.records.finds[at]
  "{find.kind} {find.label}"
}

fn sequence_panel(edit app: App, shown: Page) {
  site = copy app.site
  title = "Sequence: {shown.later_count} later, {shown.earlier_count} earlier"
  ui.panel(title, width: :fill, () => {
    app.cursor = ui.list("sequence", shown.rows.size, app.cursor, at => {
      sequence_row(site.value, shown.rows[at])
    })

    // A list can't help putting its rows in an order, which the records may not support.
    if shown.own_row > 1 or shown.rows.size - shown.own_row > 2 {
      clipped_text("Each row is compared with {site.number_of(shown.context)} only.", style: muted)
    }

    if ui.is_pressed(:enter, help: "open") { app.open(shown.rows[app.cursor].context) }
  })
}

fn sequence_row(site: Site, row: page.Row) {
  record = site.records.contexts[row.context]
  style = if row.standing.is_disputed { warning } else { Style { bold: row.standing is :itself } }
  numbered_row("{unicode.pad_end(standing_label(row.standing), 9)} {record.number}", style, () => {
    label(record.kind, style: style, width: :fill)
    label(earliest_cell(site, row.context), style: style)
  })
}

// Reads downward, from this context to the find or range that dates it.
fn evidence_panel(edit app: App, evidence: Evidence) {
  site = copy app.site
  chain = evidence.chain
  ui.panel("Chain of evidence", width: :fill, () => {
    app.evidence_cursor = ui.list("evidence", chain.size, app.evidence_cursor, step => {
      at = chain.size - 1 - step
      name = name_of(site.value, chain[at])
      if step == 0 {
        label(name)
      } else if site.step_at(chain, at) is :above(_) {
        record = site.records.contexts[chain[at]]
        numbered_row("lies above {record.number}", () => label(record.kind))
      } else {
        whole_text("is the same as {name}")
      }

      if step == chain.size - 1 {
        whole_text(end_of_chain(site.value, evidence.source), style: dated)
      }
    })

    if ui.is_pressed(:enter, help: "open") { app.open(chain[chain.size - 1 - app.evidence_cursor]) }
  })
}

fn finds_panel(site: Site, shown: Page) {
  ui.panel("Finds: {shown.finds.size}", height: :fixed(min(shown.finds.size, 4) + 2), () => {
    ui.scroll_list("finds", shown.finds.size, at => {
      find = site.records.finds[shown.finds[at]]
      ui.row(gap: 2, () => {
        label("{find_name(site, shown.finds[at])}, {find.made.text()}")
        find_marks(site, shown, shown.finds[at])
        label(find.description, style: muted, width: :fill)
      })
    })
  })
}

fn find_marks(site: Site, shown: Page, at: Size) {
  if shown.evidence?.source == :find(at) { label("sets the date", style: dated) }
  if page.is_residual(site.records.finds[at], shown.evidence?.year) {
    label("residual", style: caution)
  }
}
