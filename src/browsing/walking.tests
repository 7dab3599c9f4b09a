// Moving between pages, and what a key says when it stays on one.
import ../app
import ../digs { Sketch }
import ../fixtures { example, part_dug_street }
import ../model { Model }
import ../screens
import ./browser {
  Browser, Height, NarrowWidth, backspace, down, escape, go_on, home, sequence_in, shows, step_rows,
  up,
}

test "g goes to a context by its number, and a wrong number can be corrected" {
  expect Browser(example()).press(each("g205\r", "g 205\u{a0}\r")).starts_with("Context 205")
  expect shows(Browser(example()).press("g2055\r"), ["There's no context 2055."])
  expect Browser(example()).press("g2055\r{backspace}\r").starts_with("Context 205")
  expect shows(Browser(example()).press("gq\r"), ["Type a context's number."])
}

test "u and d walk up and down, and stop at the ends" {
  expect Browser(example()).press("g104\ruu").starts_with("Context 102")
  expect Browser(example()).press("g109\rdd").starts_with("Context 111")
  expect shows(Browser(example()).press("g101\ruu"), [
    "Context 100",
    "Nothing is known to lie above 100.",
  ])
  expect not shows(Browser(example()).press("g101\ruu{down}"), ["Nothing is known"])
}

test "where the way forks, the researcher chooses" {
  expect shows(Browser(example()).press("g104\rd"), [
    "Context 104",
    "2 contexts lie directly below 104.",
  ])
  chosen = [Browser(example()).press("g104\rd\r"), Browser(example()).press("g104\rd{down}\r")]
  expect chosen.map(screen => Text(screen[..11])).sorted() == ["Context 105", "Context 106"]
  expect Browser(example()).press("g104\r{up}\r").starts_with("Context 103")
}

test "at a fork above, the cursor goes to the choice that's next to the page's own row" {
  var browser = Browser(example())
  screen = browser.press("g108\ru")
  expect shows(screen, ["3 contexts lie directly above 108. Choose one and press Enter."])
  expect sequence_in(screen, "15 later, 4 earlier")[..4]
    == ["↑ above 205", "↑ above 106", "↑ above 107", "● here 108"]
  expect browser.press("\r").starts_with("Context 107")
}

test "Enter takes the choice at a fork, even if another panel had the keys" {
  expect Browser(example()).press("g104\r{each("\t", "\t\t")}d\r").starts_with("Context 106")
}

test "a disputed relation is listed, but isn't walked as if it were known" {
  expect shows(Browser(example()).press("g302\r"), [
    "0 later, 0 earlier", "? above 301", "? below 303",
  ])
  expect Browser(example()).press("g302\ru").starts_with("Context 302")
}

test "b retraces the walk, and Esc goes straight to the list" {
  expect Browser(example()).press("g104\ruub").starts_with("Context 103")
  expect Browser(example()).press("g104\ruubbb") == Browser(example()).press("")
  expect Browser(example()).press("g104\ruu{escape}") == Browser(example()).press("")
}

test "Backspace retraces the walk as b does" {
  var browser = Browser(example())
  expect browser.press("g104\ruu").starts_with("Context 102")
  expect browser.press(backspace).starts_with("Context 103")
  expect browser.press(backspace).starts_with("Context 104")
  expect browser.press(backspace) == Browser(example()).press("")
}

test "opening a page's own row adds nothing to the walk, and l forgets the walk" {
  var browser = Browser(example())
  expect browser.press("g104\ru").starts_with("Context 103")
  expect browser.press("\r").starts_with("Context 103")
  expect browser.press("b").starts_with("Context 104")
  expect browser.press("l").starts_with("Contradictions: 1")
  expect browser.press("b") == Browser(example()).press("")
}

test "where a trench stops at a street, d says how much is earlier, until the next key" {
  files = part_dug_street().same(2, 12).same(12, 22).files()
  opening = each("g12\r", "g12\ra", "t{down}{down}\r{down}\r")
  var browser = Browser(files, (each(80, 40), 24))
  page = browser.press(opening)
  expect shows(browser.press("d"), [
    "Context 12 street",
    "Nothing is recorded directly below 12, but 2 contexts must be earlier. {go_on}",
  ])

  expect browser.press("z") == page
  expect Browser(files).press("{opening}du").starts_with("Context 11 floor")
}

test "where a trench starts at a street, u says how much is later" {
  files = part_dug_street().same(2, 12).same(12, 22).files()
  expect shows(Browser(files).press("g22\ru"), [
    "Context 22 street",
    "Nothing is recorded directly above 22, but 2 contexts must be later. {go_on}",
  ])
  expect Browser(files).press("g22\rud").starts_with("Context 23 natural")
}

test "s and then d lead on to the one context under a street" {
  files = part_dug_street().same(2, 12).files()
  expect shows(Browser(files).press("g12\rd"), [
    "Nothing is recorded directly below 12, but 1 context must be earlier. {go_on}",
  ])
  expect Browser(files).press("g12\rds").starts_with("Context 2 street")
  expect Browser(files).press("g12\rdsd").starts_with("Context 3 fill")
}

test "where the known sequence does end, u and d say so, even in a deposit" {
  files = each(part_dug_street().same(2, 12).same(12, 22), part_dug_street().same(3, 23)).files()
  expect shows(Browser(files).press("g3\rd"), ["Nothing is known to lie below 3."])
  expect shows(Browser(files).press("g11\ru"), ["Nothing is known to lie above 11."])
}

test "a disputed same-as is no way on" {
  files = part_dug_street().same(2, 12).same(12, 22).same(3, 11).files()
  expect shows(Browser(files).press("g12\rd"), ["0 earlier", "Nothing is known to lie below 12."])
  expect shows(Browser(files).press("g22\ru"), ["0 later", "Nothing is known to lie above 22."])
}

type Move = up | down | across | back | open_row(u8) | open_evidence(u8)

test "a walk goes where the relations and the chosen rows lead" (
  sketch: Sketch,
  start: u8,
  moves: [Move; 8],
) {
  set_time_limit(120s)
  for dig in sketch.digs() {
    expected = Model(dig)
    var browser = Browser.of_dig(dig), trail: List<Size> = [start % dig.layers.size]
    var screen = browser.press("g{screens.number(expected, trail[0])}\r")
    for move in moves {
      here = trail[trail.size - 1]
      (keys, ways): (Text, List<Size>) = match move {
        :up => ("u", expected.listed_above(here, false))
        :down => ("d", expected.listed_below(here, false))
        :across => ("s", expected.rest_of_deposit(here))
        :back => {
          if trail.size == 1 { continue }
          _ = trail.pop()
          ("b", [])
        }
        :open_row(choice) => {
          rows = screens.sequence(expected, screen, here)
          at = choice % rows.size
          ("{home}{down.repeat(at)}\r", [screens.spot_in(expected, rows[at])])
        }
        :open_evidence(choice) => {
          rows = step_rows(screen, "Chain of evidence")
          if rows.is_empty() { continue }
          at = choice % rows.size
          ("\t{down.repeat(at + 1)}\r", [screens.spot_in(expected, rows[at])])
        }
      }

      // At a fork or an end, the page stays as it is.
      if ways is [only] and only != here { trail.push(only) }
      screen = browser.press(keys)
      screens.expect_page(expected, screen, trail[trail.size - 1], false)
    }
  }
}

test "whatever was done on a page, u, d and s lead to a context directly above, below or the same" (
  sketch: Sketch,
  start: u8,
  choices: [u8; 4],
  direction: app.Direction,
) {
  set_time_limit(120s)
  staying = ["\t", up, down, "a", "c{escape}"]
  shows_all = choices.count(choice => staying[choice % staying.size] == "a") % 2 == 1
  for dig in sketch.digs() {
    expected = Model(dig)
    ways = expected.spots().map(here => match direction {
      :up => expected.listed_above(here, shows_all)
      :down => expected.listed_below(here, shows_all)
      :across => expected.rest_of_deposit(here)
    })

    for count, alike in expected.spots().group_by(spot => min(ways[spot].size, 2)) {
      here = alike[start % alike.size]
      var browser = Browser.of_dig(dig)
      _ = browser.press("g{screens.number(expected, here)}\r")
      for choice in choices { _ = browser.press(staying[choice % staying.size]) }
      _ = browser.press(["u", "d", "s"][Int(direction)])
      if count > 1 { _ = browser.press("\r") }

      reached = browser.app.page?.context else panic("the page was closed")
      expect if count == 0 { reached == here } else { ways[here].has(reached) }
    }
  }
}

test "wherever u or d stays on a page, it says what the model knows of that direction" (
  sketch: Sketch,
  size: (NarrowWidth, Height),
  choice: u8,
) {
  set_time_limit(120s)
  settings = ["", "\ra", "t{down}\r", "f{down}\r"]
  setting = settings[choice % settings.size]
  shows_all = setting.ends_with("a")
  for dig in sketch.digs().map(plain => plain.wordy()) {
    expected = Model(dig)
    var browser = Browser.of_dig(dig, size)
    _ = browser.press(setting)
    for here in expected.spots() {
      for (key, is_up) in [("u", true), ("d", false)] {
        if expected.counts_beyond(here, is_up, shows_all).0 == 1 { continue }
        screen = browser.press("g{screens.number(expected, here)}\r{key}")
        screens.expect_notice(screen, screens.walk_notice(expected, here, is_up, shows_all))
        expect browser.app.page?.context == here
      }
    }
  }
}
