// Whatever is typed or clicked, on invented digs.
import ../digs { Sketch }
import ../model { Model }
import ../screens
import ./browser { Browser, down, escape, up }

test "whatever is typed, the screen agrees with the model" (sketch: Sketch, choices: [u8; 16]) {
  set_time_limit(120s)
  keys = ["\r", "\t", up, down, escape, "u", "d", "s", "a", "b", "l", "t{down}", "f{down}", "x"]
  for dig in sketch.digs() {
    expected = Model(dig)
    var browser = Browser.of_dig(dig)
    for choice in choices {
      screen = browser.press(keys[choice % keys.size])
      state = browser.app
      if state.dialog is not none { continue }
      if state.page?.context is some(here) {
        screens.expect_page(expected, screen, here, state.shows_all)
      } else if state.shows_loops {
        screens.expect_contradictions(expected, screen, state.contradiction_cursor)
      } else {
        screens.expect_list(
          expected,
          screen,
          state.filter.trench?.name,
          state.filter.find_kind?.name,
        )
      }
    }
  }
}

type ScreenSize = Int where 1 <= it <= 100

test "no keys break the browser, on any site or screen" (
  sketch: Sketch,
  size: (ScreenSize, ScreenSize),
  choices: List<u8>,
) {
  set_time_limit(120s)
  keys = [
    "\r",
    "\t",
    up,
    down,
    escape,
    "u",
    "d",
    "s",
    "a",
    "b",
    "l",
    "t",
    "f",
    "x",
    "i",
    "g1\r",
    "c2\r",
  ]
  for dig in sketch.digs() {
    var browser = Browser.of_dig(dig, size)
    for choice in choices.first_items(40) {
      _ = browser.press(keys[choice % keys.size])
      if browser.app.page is some(open_page) { expect browser.app.cursor < open_page.rows.size }
    }
  }
}

test "nothing that the screen listens for, such as a click, breaks the browser" (
  sketch: Sketch,
  size: (ScreenSize, ScreenSize),
  choices: [u8; 40],
) {
  set_time_limit(120s)
  for dig in sketch.digs() {
    var browser = Browser.of_dig(dig, size)
    _ = browser.press("")
    for choice in choices {
      browser.send_any_event(choice, except: :char('q'))
      _ = browser.press("")
    }
  }
}
