// Types into the browser on invented digs, from their files to the screen.
import extra/term_ui as ui
import ./app { App }
import ./digs { Dig, Sketch }
import ./fixtures
import ./model { Model }
import ./screens
import ./view

const up = "\x1b[A"
const down = "\x1b[B"
const escape = "\x1b"

// This is enough for the largest dig, so only the dialogs and the finds scroll.
const screen_size = (160, 60)

type Browser { app: App, session: ui.Session }

fn Browser.new(dig: Dig) -> Browser {
  Browser { app: App(fixtures.site_of(dig)), session: ui.Session.new(screen_size) }
}

// Returns the screen after these keys.
fn Browser.press(edit self, keys: Str) -> Text {
  @session.send_keys(keys)
  edit state = @app
  @session.render((edit provider) => with ui.View = edit provider { view.show(edit state) }).text()
}

test "whatever is typed, the screen agrees with the model" (sketch: Sketch, choices: [u8; 16]) {
  set_time_limit(120s)
  keys = ["\r", "\t", up, down, escape, "u", "d", "a", "b", "l", "t{down}", "f{down}", "x"]
  for dig in sketch.digs() {
    expected = Model(dig)
    var browser = Browser(dig)
    for choice in choices {
      screen = browser.press(keys[choice % keys.size])
      state = browser.app
      if state.dialog is not none { continue }
      if state.page?.context is some(here) {
        screens.expect_page(expected, screen, here, state.shows_all)
      } else if state.shows_loops {
        screens.expect_tangles(expected, screen, state.tangle_cursor)
      } else {
        screens.expect_list(
          expected,
          screen,
          state.filter.trench?.name,
          state.filter.find_kind?.name,
        )
      }
    }
  }
}
