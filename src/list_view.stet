// The list of contexts, where the browser starts.
part of view

const list_columns = [
  ui.TableColumn { title: "Context", width: :fit },
  ui.TableColumn { title: "Trench", width: :at_most(10) },
  ui.TableColumn { title: "Type", width: :at_most(14) },
  ui.TableColumn { title: "Not before", width: :fit },
  ui.TableColumn { title: "Description" },
]

fn list_screen(edit app: App) {
  contexts = app.site.records.contexts
  selected = ui.table_list("contexts", list_columns, contexts.size, app.selected, (row, column) => {
    context = contexts[row]
    ui.label(match column {
      0 => "{context.number}"
      1 => context.trench
      2 => context.kind
      3 => earliest_cell(app.site.value, row)
      else => context.description
    })
  })

  app.selected = selected
  if selected < app.site.records.contexts.size and ui.is_pressed(:enter, help: "open") {
    app.open(selected)
  }
}
