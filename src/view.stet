// What the screen shows, and what each key does. Each screen has a part of its own, and so do the
// lists of steps that several of them show.
part compare_view, list_view, loops_view, page_view, record_view, steps_view

import unicode
import extra/term_ui as ui
import extra/tui { Run, Style }
import ./app { App, Direction, Purpose }
import ./dating { Evidence }
import ./filter { Choice, Facet, Filter }
import ./page { Page, Standing }
import ./records { Source }
import ./site { Loop, Site }
import ./strata { Order, Step }
import ./widgets { clipped_runs, clipped_text, label, numbered_row, whole_text }
import ./years { Range }

const max_dialog_rows = 12

const heading = Style { bold: true }
const muted = Style { dim: true }
const dated = Style { color: :green, bold: true }
const caution = Style { color: :yellow }
const warning = Style { color: :red, bold: true }

// This runs again after every key, so the state changes only inside a handler.
pub fn show(edit app: App) {
  // A notice lasts until the next key.
  ui.intercept_keys(_ => {
    app.notice.clear()
    false
  })

  if app.notice.is_empty() {
    current_screen(edit app)
  } else {
    // The screen gets only the rows that the notice leaves, or a full page would cut that short.
    ui.column(height: :fill, () => current_screen(edit app))
  }

  if ui.is_pressed(:char('g'), help: "go to") { app.ask_for_number(:go_to) }
  if ui.is_pressed(:char('q'), help: "quit") { ui.quit() }
  if app.notice.is_empty() { ui.key_help() } else { whole_text(app.notice, style: caution) }

  dialog = copy app.dialog else return
  match dialog.value {
    :menu(facet, choices) => filter_dialog(edit app, facet, choices)
    :one_loop(found) => loop_dialog(edit app, found)
    :number(purpose) => number_dialog(edit app, purpose)
    :comparison(first, second, order) => comparison_dialog(edit app, first, second, order)
    :record => record_overlay(edit app)
  }
}

fn current_screen(edit app: App) {
  current = copy app.page
  if current is some(open_page) {
    page_screen(edit app, open_page.value)
  } else if app.shows_loops {
    loops_screen(edit app)
  } else {
    list_screen(edit app)
  }
}

// For a list in a dialog.
fn room_for(rows: Size) -> ui.Length { :at_most(min(rows, max_dialog_rows)) }

// A context's number and type, as in "104 floor".
fn name_of(site: Site, context: Size) -> Text {
  record = site.records.contexts[context]
  "{record.number} {record.kind}".trim_end()
}

// A context's earliest date, for a column.
fn earliest_cell(site: Site, context: Size) -> Text {
  if site.earliest(context) is some(year) { years.text(year) } else { "-" }
}
