// The list of contexts, where the browser starts, and its filters.
part of view

// The columns after the context's number, which are cut on a narrow screen.
const other_columns = [
  ui.TableColumn { title: "Trench", width: :at_most(10) },
  ui.TableColumn { title: "Type", width: :at_most(14) },
  ui.TableColumn { title: "Not before", width: :fit },
  ui.TableColumn { title: "Description" },
]

fn list_screen(edit app: App) {
  (site, listed) = (copy app.site, copy app.listed)
  ui.row(gap: 3, () => {
    label(
      "{listed.size} of {site.records.contexts.size.with_noun("context", "contexts")}",
      style: heading,
    )
    for facet in Facet.all {
      label("{facet.label}: {app.filter.choice(facet)?.name else "any"}")
    }
  })

  warnings(site.value)
  ui.separator()
  if listed.is_empty() {
    whole_text("There are no contexts to show.")
    ui.spacer()
  } else {
    app.selected = ui.table_list(
      "contexts",
      [number_column(site.value, listed.value)] + other_columns,
      listed.size,
      app.selected,
      (row, column) => { label(list_cell(site.value, listed.value[row], column)) },
    )

    if ui.is_pressed(:enter, help: "open") { app.open(listed.value[app.selected]) }
  }

  if ui.is_pressed(:char('t'), help: "trench") { app.open_menu(:trench) }
  if ui.is_pressed(:char('f'), help: "finds") { app.open_menu(:find_kind) }
  if ui.is_pressed(:char('l'), help: "loops") { app.open_loops() }
  if app.filter.value != Filter {} and ui.is_pressed(:char('x'), help: "unfilter") {
    app.set_filter(Filter {})
  }
}

fn warnings(site: Site) {
  if not site.contradictions.is_empty() {
    count = site.contradictions.size.with_noun("contradiction", "contradictions")
    label("The records have {count}. Press l to see the context numbers.", style: warning)
  }

  // Otherwise a misnamed file would pass for a site that has no such records.
  if site.records.finds.is_empty() {
    outcome = if site.has_dates() { "" } else { ", so nothing is dated" }
    label("No finds were loaded from {records.finds_file}{outcome}.", style: caution)
  }

  if site.records.same.is_empty() {
    label("No \"same as\" was loaded from {records.same_file}.", style: caution)
  }

  // The dates may be under one of the headings that weren't read.
  if not site.records.has_from_column and not site.records.unread_headings.is_empty() {
    unread = site.records.unread_headings.join(", ")
    message = "{records.contexts_file} has no \"from\" column. Not read: {unread}"

    // At 40 columns, the headings only begin on the second row.
    clipped_text(message, style: caution, max_rows: 2)
  }
}

// The contexts are in order, so the last has the longest number.
fn number_column(site: Site, listed: [Size]) -> ui.TableColumn {
  (title, longest) = ("Context", "{site.number_of(listed[listed.size - 1])}")
  ui.TableColumn { title, width: :fixed(max(title.size, longest.size)) }
}

fn list_cell(site: Site, at: Size, column: Size) -> Text {
  context = site.records.contexts[at]
  match column {
    0 => "{context.number}"
    1 => context.trench
    2 => context.kind
    3 => earliest_cell(site, at)
    else => context.description
  }
}

// The first row is "any", and the choices follow it.
fn filter_dialog(edit app: App, facet: Facet, choices: [Choice]) {
  widgets.dialog("filter", facet.label, () => {
    app.dialog_cursor = ui.list(
      "choices",
      choices.size + 1,
      app.dialog_cursor,
      height: room_for(choices.size + 1),
      row => {
        choice = choices.get(row - 1) else return label("any")
        ui.row(gap: 1, () => {
          label(choice.name, width: :fill)
          label(choice.contexts.size.with_noun("context", "contexts"))
        })
      },
    )

    if ui.is_pressed(:enter, help: "choose") {
      app.choose(facet, choices.get(app.dialog_cursor - 1))
    }

    if ui.is_pressed(:escape, help: "cancel") { app.close_dialog() }
    ui.key_help()
  })
}
