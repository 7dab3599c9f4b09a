// What the screen shows, and what each key does.
import extra/term_ui as ui
import ./app { App }

const list_columns = [
  ui.TableColumn { title: "Context", width: :fit },
  ui.TableColumn { title: "Trench", width: :at_most(10) },
  ui.TableColumn { title: "Type", width: :at_most(14) },
  ui.TableColumn { title: "Description" },
]

// This runs again after every key, so the state changes only inside a handler.
pub fn show(edit app: App) {
  contexts = app.records.contexts
  selected = ui.table_list("contexts", list_columns, contexts.size, app.selected, (row, column) => {
    context = contexts[row]
    ui.label(match column {
      0 => "{context.number}"
      1 => context.trench
      2 => context.kind
      else => context.description
    })
  })

  app.selected = selected
  if ui.is_pressed(:char('q'), help: "quit") { ui.quit() }
  ui.key_help()
}
