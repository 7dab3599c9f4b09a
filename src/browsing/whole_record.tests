// The whole record, which `i` opens over a page.
import ../digs { Dig, Layer, Relation, Sketch, Thing }
import ../fixtures { example, hoard }
import ../model { Model }
import ../screens
import ./browser {
  Browser, Height, NarrowWidth, backspace, control_down, down, end, escape, home, page_down,
  page_up, shows, up, wheel_down, wheel_up,
}

// Opens the whole record, and scrolls to its end a row at a time.
fn Browser.read_record(edit self) -> List<Text> {
  _ = @press("i")
  @scroll_through(screens.record_rows)
}

test "the whole record has every word of a context and its finds" (
  sketch: Sketch,
  size: (NarrowWidth, Height),
  choice: u8,
) {
  set_time_limit(120s)
  for dig in sketch.digs().map(plain => plain.wordy()) {
    here = choice % dig.layers.size
    var browser = Browser.of_dig(dig, size)
    _ = browser.press("g{dig.layers[here].number}\r")
    screens.expect_record(Model(dig), browser.read_record(), here)
  }
}

fn text_of_size(size: Size, ending: Str) -> Text {
  List.filled_by(size, at => "ash{at} ").join("")[..size - ending.size - 1] + " " + ending
}

test "a long description and the last of 30 finds can be read in full" {
  var things = List.filled_by(29, at => Thing {
    label: "B{at}",
    spot: 0,
    kind: "bead",
    from: -2600,
    to: none,
    description: "",
  })

  things.push(Thing {
    label: "H2027/3114-02 (lot 17)",
    spot: 0,
    kind: "black-on-red painted pottery",
    from: -2200,
    to: -1900,
    description: text_of_size(200, "Rim only."),
  })

  description = text_of_size(400, "Possibly disturbed by burrows.")
  dig = Dig {
    layers: [
      Layer { number: 1, trench: "A", kind: "floor", description },
      Layer { number: 2, trench: "A", kind: "hearth", description: "" },
    ],
    relations: [Relation { lower: 1, upper: 0 }],
    things,
    seed: 0,
  }

  var browser = Browser.of_dig(dig, (each(80, 40), 24))
  page = browser.press("g1\r{down}")
  expect page.contains("i record")

  rows = browser.read_record()
  screens.expect_record(Model(dig), rows, 0)
  expect rows.join(" ").contains(description)
  expect rows.join(" ").contains("(lot 17) 2200–1900 BCE sets the date {things[29].description}")
  expect browser.press(escape) == page and browser.press("\r").starts_with("Context 2")
}

test "the whole record scrolls by the page, to its ends and by the wheel" {
  (to_end, to_start) = each((page_down, page_up), (end, home), (wheel_down, wheel_up))
  var browser = Browser(hoard(25))
  opened = browser.press("\ri")
  expect shows(opened, ["Context 0"]) and not shows(opened, ["sets the date"])
  expect shows(browser.press(to_end.repeat(20)), ["Whole record", "sets the date"])
  expect browser.press(to_start.repeat(20)) == opened
}

test "nothing that's done in the whole record reaches the page under it" (choices: [u8; 20]) {
  var browser = Browser(example(), (40, 12))
  page = browser.press("g104\r")
  var screen = browser.press("i")
  keys = [
    "\r",
    "\t",
    backspace,
    "u",
    "a",
    "b",
    "g",
    "q",
    "\x0e",
    "\x10",
    "\x04",
    control_down,
    page_down,
  ]
  for choice in choices {
    expect screen.contains("Whole record")
    browser.send_any_event(choice, except: :escape)
    screen = browser.press(keys[choice % keys.size])
  }

  expect browser.press(escape) == page
}

test "Esc leaves the whole record for the page as it was, with its focus and scrolling" (
  sketch: Sketch,
  size: (NarrowWidth, Height),
  start: u8,
  choices: [u8; 6],
) {
  set_time_limit(120s)
  keys = ["\t", up, down, end, "a"]
  for dig in sketch.digs() {
    var browser = Browser.of_dig(dig, size), undisturbed = Browser.of_dig(dig, size)
    opening = "g{dig.layers[start % dig.layers.size].number}\r"
    expect browser.press(opening) == undisturbed.press(opening)
    for choice in choices {
      key = keys[choice % keys.size]
      page = undisturbed.press(key)
      expect browser.press(key) == page and browser.press("i{end}") != page
      expect browser.press(escape) == page and browser.app.cursor == undisturbed.app.cursor
    }
  }
}
