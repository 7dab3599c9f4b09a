// The one way in which tests drive the screen: from a site's files, by typing, with no terminal.
// The other files in this folder have the tests, a subject to each.
import extra/term_ui as ui
import extra/tui
import ../app { App }
import ../digs { Dig }
import ../fixtures
import ../model { Model }
import ../records { Files, Records }
import ../screens { Listed }
import ../site { Site }
import ../spreadsheet { Workbook }
import ../view

pub const up = "\x1b[A"
pub const down = "\x1b[B"
pub const control_down = "\x1b[1;5B"
pub const home = "\x1b[H"
pub const end = "\x1b[F"
pub const page_up = "\x1b[5~"
pub const page_down = "\x1b[6~"
pub const wheel_up = "\x1b[<64;20;7M"
pub const wheel_down = "\x1b[<65;20;7M"
pub const backspace = "\x7f"

// Put this last in a `press`, since a terminal reads it and the next key as that key with Alt.
pub const escape = "\x1b"

// For a test that takes the size of its screen as a parameter.
pub type NarrowWidth = Int where 40 <= it <= 80
pub type Height = Int where 10 <= it <= 30

// A screen that's no smaller than the least, and is often just that wide or that high.
pub data Window { more_columns: u8, more_rows: u8 }

pub fn Window.size(self) -> (Int, Int) {
  (40 + max(Int(@more_columns) % 80 - 20, 0), 12 + max(Int(@more_rows) % 20 - 4, 0))
}

pub type Browser { pub readonly app: App, session: ui.Session }

pub fn Browser.new(files: Files, size: (Int, Int) = (80, 24)) -> Browser {
  Browser { app: App(Site(Records.read(files))), session: ui.Session.new(size) }
}

// For an invented dig, on a screen that's large enough to compare with the model.
pub fn Browser.of_dig(dig: Dig, size: (Int, Int) = screens.size) -> Browser {
  Browser(fixtures.files_of(Workbook(dig), dig.seed), size)
}

// Returns the screen after these keys.
pub fn Browser.press(edit self, keys: Str) -> Text { @frame_after(keys).text() }

// Returns each run of red text after these keys, from the top down.
pub fn Browser.red_runs_after(edit self, keys: Str) -> List<Text> {
  runs = @frame_after(keys).runs().flat_map(row => row)
  runs.filter(run => run.style.color is :red).map(run => run.text)
}

pub fn Browser.red_after(edit self, keys: Str) -> Text { squeezed(@red_runs_after(keys).join(" ")) }

// Returns the row that's under the cursor after these keys.
pub fn Browser.cursor_after(edit self, keys: Str) -> Text {
  squeezed(ui.highlighted_text(@frame_after(keys)))
}

pub fn Browser.resize(edit self, size: (Int, Int)) { @session.resize(size) }

// Sends one of the events that the screen last listened for, such as a click, but never this key.
pub fn Browser.send_any_event(edit self, choice: u8, except: tui.Key) {
  events = @session.active_events().filter(event => not (event is :key(key, _) and key == except))
  @session.send_event(events[choice % events.size])
}

// Scrolls to the end a row at a time, and returns all the rows that `rows_in` finds on the way.
pub fn Browser.scroll_through(edit self, rows_in: fn(Str) -> List<Text>) -> List<Text> {
  var visible = rows_in(@press(""))
  var rows = copy visible
  loop {
    scrolled = rows_in(@press(down))
    if scrolled == visible { return rows }
    rows.push(scrolled[scrolled.size - 1])
    visible = scrolled
  }
}

// Returns every step in the dialog that has this title.
pub fn Browser.scroll_steps(edit self, title: Str) -> List<Text> {
  @scroll_through(screen => step_rows(screen, title))
}

// Reads the steps in a dialog, and closes it.
pub fn Browser.read_steps(edit self, expected: Model, title: Str) -> List<Listed> {
  rows = @scroll_steps(title)
  _ = @press(escape)
  screens.steps_in(expected, rows)
}

fn Browser.frame_after(edit self, keys: Str) -> tui.Frame {
  @session.send_keys(keys)
  edit state = @app
  @session.render((edit provider) => with ui.View = edit provider { view.show(edit state) })
}

// Whether the screen has these phrases in this order, however they're spaced.
pub fn shows(screen: Str, phrases: [Str]) -> Bool {
  words = squeezed(screen)
  var rest: Str = words
  for phrase in phrases { rest = rest.cut_text(phrase).1 else return false }
  true
}

fn squeezed(text: Str) -> Text { text.words().list().join(" ") }

pub fn step_rows(screen: Str, title: Str) -> List<Text> {
  screens.panel(screen, title)
    .filter(row => row.contains("lies above") or row.contains("is the same as"))
}

// The earliest date of each context in the list.
pub fn dates_in(screen: Str) -> List<Text> {
  rows = screen.lines().map(line => line.words().map(word => Text(word)))
  rows
    .filter(words => words.size > 3 and words[1] is "A" | "B" | "C")
    .map(words => "{words[0]} {words[3..].join(" ")}")
}

// What each row of a page's sequence says before the context's type.
pub fn sequence_in(screen: Str, counts: Str) -> List<Text> {
  screens.panel(screen, "Sequence: {counts}")
    .filter(row => not row.contains("compared") and not row.ends_with("only."))
    .map(row => row.words().list()[..3].join(" "))
}

// How the notice ends where `u` or `d` can only go on by way of `s`.
pub const go_on = "Press s to go on through its deposit."
