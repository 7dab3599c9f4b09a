// Widgets that never show part of a number, which would read as another context's. The library's
// own cut wherever the room ends, so package.stet keeps the view from using those.
//
// Choose one for a text by the rows that it can count on:
// - `label` has one row, and cuts what doesn't fit.
// - `whole_text` wraps, where it's sure of all its rows: in a dialog, in a list that scrolls, or at
//   the foot of the screen. It does anywhere for words that can't have a number among them.
// - `clipped_text` wraps, where its last rows may be lost: on a page that's too full, or past its
//   `max_rows`. `clipped_runs` is the same in several styles.
import unicode
import extra/term_ui as ui
import extra/tui { Run, Style }

// Room at the end of a row for the " …" that says that more follows.
pub const margin = 2

// The text in at most so many columns. It stops before a number that its ellipsis would touch.
// Commas count as part of a number, or "100,000 contexts" could be cut to "100,…".
fn cut(text: Str, columns: Size) -> Text {
  truncated = tui.truncate(text, columns)
  if truncated == text or truncated.is_empty() { return truncated }
  (kept, _) =
    unicode.split_suffix_where(truncated.trim_suffix("…"), char => char is '0'..='9' | ',')
  "{kept}…"
}

// One row of text. With no `width`, it asks for as much as it needs, and makes do with less.
pub fn label(
  text: Str,
  style: Style = Style {},
  align: ui.Align = :left,
  width: ui.Length? = none,
) {
  ui.with_size(
    width: width else :at_most(tui.display_width(text)),
    height: :fixed(1),
    (columns, _) => ui.label(cut(text, columns), style: style, align: align),
  )
}

// A row that starts with context numbers, which wrap if they have to. The `rest` gets what's left.
pub fn numbered_row(numbers: Str, style: Style = Style {}, rest: fn()) {
  width = tui.display_width(numbers)
  ui.with_size(height: :fit, (columns, _) => {
    if columns < width + margin { return ui.text(numbers, style: style) }
    ui.row(gap: 1, () => {
      ui.label(numbers, style: style, width: :fixed(width))
      rest()
    })
  })
}

// The narrowest row that a researcher's words wrap in: a chain of evidence, at 40 columns.
const narrowest_row = 17

// A word that's wider than its row is broken anywhere, so this puts a zero-width space around each
// number in a long one. That isn't drawn, and the word breaks there instead.
fn with_breaks(text: Str) -> Text {
  var result = ""
  for word in text.split(' ') {
    var previous = '0'
    for char in word.chars {
      if word.size > narrowest_row and char.is_digit() != previous.is_digit() {
        result.add("\u{200b}")
      }

      result.push_char(char)
      previous = char
    }

    result.push(' ')
  }

  result.trim_suffix(" ")
}

pub fn whole_text(text: Str, style: Style = Style {}) { ui.text(with_breaks(text), style: style) }

pub fn clipped_text(text: Str, style: Style = Style {}, max_rows: Size? = none) {
  rows = max_rows else return clipped_runs([Run { text, style }])
  ui.column(height: :at_most(rows), () => ui.with_size(height: :fit, (columns, _) => {
    // The text may be very long, and wrapping all of it would slow every key.
    more_than_fits = tui.truncate(text, (rows + 1) * columns)
    wrap_within_margin([Run { text: more_than_fits, style }], columns)
  }))
}

pub fn clipped_runs(runs: [Run]) {
  ui.with_size(height: :fit, (columns, _) => wrap_within_margin(runs, columns))
}

// Where it runs out of rows, the library draws an ellipsis over the last column. The margin keeps
// that off any number.
fn wrap_within_margin(runs: [Run], columns: Size) {
  breakable = runs.map(run => Run { text: with_breaks(run.text), style: run.style })
  var rows = tui.wrap(breakable, max(columns - margin, 1))
  for edit row in rows { tui.trim_row_end(edit row) }
  ui.styled_text(rows.join([Run { text: "\n" }]))
}

// A dialog spans the screen, or its edge could cover half of a number. On a short screen it
// shortens the list that's in it, where a plain `ui.dialog` would scroll the rest out of sight.
pub fn dialog(name: Str, title: Str, children: fn()) {
  ui.dialog(name, title, width: :fill, height: :at_most(Size.largest()), children)
}
