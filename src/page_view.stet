// The page of one context.
part of view

table standing_label(standing: Standing) -> Str {
  :later            => "⇡ later"
  :directly_later   => "↑ above"
  :disputed_later   => "? above"
  :itself           => "● here"
  :disputed_earlier => "? below"
  :directly_earlier => "↓ below"
  :earlier          => "⇣ earlier"
}

fn page_screen(edit app: App, shown: Page) {
  record = app.site.records.contexts[shown.context]
  ui.label(
    "Context {name_of(app.site.value, shown.context)}, trench {record.trench}",
    style: heading,
  )
  if not record.description.is_empty() {
    ui.column(height: :at_most(3), () => ui.text(record.description))
  }

  // Each page is a component of its own, so that its focus and scrolling start afresh.
  ui.component("page {shown.context}", () => sequence_panel(edit app, shown))

  if ui.is_pressed(:char('u'), help: "up") { app.walk(:up) }
  if ui.is_pressed(:char('d'), help: "down") { app.walk(:down) }
  if ui.is_pressed(:char('a'), help: if app.shows_all { "direct" } else { "all" }) {
    app.toggle_shows_all()
  }

  if ui.is_pressed(:char('b'), help: "back") or ui.is_pressed(:backspace) { app.go_back() }
  if ui.is_pressed(:escape, help: "list") { app.close_page() }
}

fn sequence_panel(edit app: App, shown: Page) {
  site = app.site
  ui.panel(
    "Sequence: {shown.later_count} later, {shown.earlier_count} earlier",
    width: :fill,
    () => {
      app.cursor = ui.list("sequence", shown.rows.size, app.cursor, at => {
        row = shown.rows[at]
        style = if row.standing.is_disputed {
          warning
        } else {
          Style { bold: row.standing is :itself }
        }

        ui.row(gap: 1, style: style, () => {
          ui.label(standing_label(row.standing), width: :fixed(9))
          ui.label(name_of(site.value, row.context), width: :fill)
        })
      })

      if ui.is_pressed(:enter, help: "open") { app.open(shown.rows[app.cursor].context) }
    },
  )
}
