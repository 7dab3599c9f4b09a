// What the screen shows, and what each key does. Each screen has a part of its own.
part list_view, page_view

import extra/term_ui as ui
import extra/tui { Style }
import ./app { App }
import ./page { Page, Standing }
import ./site { Site }

const heading = Style { bold: true }
const warning = Style { color: :red, bold: true }

// This runs again after every key, so the state changes only inside a handler.
pub fn show(edit app: App) {
  // A notice lasts until the next key.
  ui.intercept_keys(_ => {
    app.notice.clear()
    false
  })

  current = copy app.page
  if current is some(open_page) {
    page_screen(edit app, open_page.value)
  } else {
    list_screen(edit app)
  }

  if ui.is_pressed(:char('q'), help: "quit") { ui.quit() }
  if app.notice.is_empty() {
    ui.key_help()
  } else {
    ui.text(app.notice, style: Style { color: :yellow })
  }
}

// A context's number and type, as in "104 floor".
fn name_of(site: Site, context: Size) -> Text {
  record = site.records.contexts[context]
  "{record.number} {record.kind}".trim_end()
}
