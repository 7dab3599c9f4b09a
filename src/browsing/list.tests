// The list of contexts, and its filters.
import ../digs { Sketch }
import ../fixtures { example }
import ../model { Model }
import ../records { Files }
import ../screens
import ./browser { Browser, down, end, escape, home, shows, up }

test "Enter opens the context that's selected in the list" {
  expect shows(Browser(example()).press(""), ["100 A topsoil", "Wind-blown silt", "101 A pit fill"])
  expect Browser(example()).press("{down}\r").starts_with("Context 101 pit fill, trench A")
}

test "a site with no contexts can be browsed" {
  screen =
    Browser(Files { contexts: "context,trench", relations: "upper,lower" }).press("\rt\rf\rl")
  expect shows(screen, ["0 of 0 contexts", "There are no contexts to show."])
}

test "a line break or a tab in a cell isn't drawn as a question mark" {
  contexts = "context,trench,type,description\n1,A,pit\tfill,\"floor\r\nburnt\"\n"
  screen = Browser(Files { contexts, relations: "upper,lower" }).press("")
  expect shows(screen, ["1 A pit fill - floor burnt"])
}

test "the list is filtered by trench, by kind of find, or by both" {
  trench_b = "t{down}{down}\r"
  seals = "f{end}{up}{up}\r"
  expect shows(Browser(example()).press("t"), ["any", "A 13 contexts", "B 6 contexts"])
  expect shows(Browser(example()).press(trench_b), ["6 of 25 contexts Trench: B", "200 B", "205 B"])
  expect shows(Browser(example()).press(seals), [
    "3 of 25", "Kind of find: seal", "101 A", "107 A", "202 B",
  ])
  expect shows(Browser(example()).press(trench_b + seals), ["1 of 25", "202 B"])
  expect shows(Browser(example()).press(trench_b + seals + "t{up}{up}\r"), [
    "3 of 25 contexts Trench: any",
  ])
  expect shows(Browser(example()).press(trench_b + seals + "x"), ["25 of 25"])
  expect Browser(example()).press("t{down}{escape}") == Browser(example()).press("")
}

test "the selected context stays selected if it passes a new filter, and otherwise the first is" {
  var browser = Browser(example())
  expect browser.cursor_after(down.repeat(16)).starts_with("203 B")
  expect browser.press("t{down}{down}\r\r").starts_with("Context 203")
  expect browser.press("bx\r").starts_with("Context 203")
  expect browser.press("bt{down}\r\r").starts_with("Context 100")
}

test "a filter that nothing passes says so" {
  beads_in_a = "t{down}\rf{down}{down}\r\r"
  expect shows(Browser(example()).press(beads_in_a), [
    "0 of 25",
    "bead",
    "There are no contexts to show.",
  ])
}

test "a filter changes no date and hides no relation" {
  // 205 is in trench B, and is dated by a find in trench A.
  filtered = Browser(example()).press("t{down}{down}\r{end}\r")
  expect filtered == Browser(example()).press("g205\r")
    and shows(filtered, ["2600 BCE", "↓ below 108"])
}

// Opens a filter's menu, chooses a row of it, and returns the name that the row showed.
fn Browser.choose(edit self, key: Str, title: Str, choice: u8) -> Text? {
  rows = screens.panel(@press(key), title).filter(row => not row.contains("cancel"))
  at = choice % rows.size
  _ = @press("{home}{down.repeat(at)}\r")
  if at == 0 { none } else { Text(rows[at].cut(' ').0) }
}

test "a filter shortens the list, and changes nothing on a page" (
  sketch: Sketch,
  choices: [(u8, u8, u8); 2],
) {
  set_time_limit(120s)
  for dig in sketch.digs() {
    expected = Model(dig)
    var browser = Browser.of_dig(dig)
    for (trench_choice, kind_choice, row_choice) in choices {
      trench = browser.choose("t", "Trench", trench_choice)
      kind = browser.choose("f", "Kind of find", kind_choice)
      screens.expect_list(expected, browser.press(""), trench, kind)

      passing = expected.passing(trench, kind)
      if passing.is_empty() { continue }
      row = row_choice % passing.size
      screens.expect_page(
        expected,
        browser.press("{home}{down.repeat(row)}\ra"),
        passing[row],
        true,
      )
      screens.expect_list(expected, browser.press("ab"), trench, kind)
    }

    screens.expect_list(expected, browser.press("x"), none, none)
  }
}
