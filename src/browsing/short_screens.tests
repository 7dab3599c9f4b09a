// A verdict and the cursor stay in sight, from the least screen up.
import ../fixtures { column, part_dug_street }
import ../screens
import ./browser {
  Browser, Window, down, end, go_on, home, page_down, page_up, shows, up, wheel_down,
}

test "a comparison keeps its verdict on a short screen, while its steps scroll to the last" {
  (files, size) = (column(13).above(7, 6).files(), each((80, 15), (80, 14), (40, 12)))
  (keys, step) = each(("", "1 lies above 2"), (end, "12 lies above 13"))
  expect shows(screens.panel(Browser(files, size).press("g1\rc13\r{keys}"), "1 and 13").join(" "), [
    "1 and 13 are connected only through a loop, so their order is in doubt.",
    step,
  ])
}

test "on a short screen, a menu shows the last row before Enter chooses it" {
  files = column(12).files()
  expect Browser(files, (80, 13)).cursor_after("t{end}") == "T12 1 context"
  expect shows(Browser(files, (80, 13)).press("t{end}\r"), ["1 of 12 contexts Trench: T12"])
}

test "on the least screen, both menus show the cursor's row all the way down" {
  var sample = column(30)
  for row in 1..=30 { sample = sample.find(1, "K{row}", "F") }
  files = sample.files()
  (key, letter) = each(("t", "T"), ("f", "K"))
  for row in 1..=30 {
    expect Browser(files, (40, 12)).cursor_after(key + down.repeat(row))
      == "{letter}{row} 1 context"
  }
}

test "on the least screen, the list shows the cursor's row under all four warnings" {
  files = column(30).above(7, 6).cell(1, "date_from", "").files()
  expect Browser(files, (40, 12)).cursor_after(end) == "30 T30 -"
  expect shows(Browser(files, (40, 12)).press(end), [
    "The records have 1 contradiction.",
    "No finds were loaded from finds.csv",
    `No "same as" was loaded from same.csv.`,
    `contexts.csv has no "from" column. Not read: date_from`,
  ])
}

test "a notice loses no word to a page that fills a narrow screen" {
  var sample = part_dug_street()
    .same(2, 12)
    .same(12, 22)
    .cell(12, "to", "2700 BCE")
    .cell(12, "description", "Packed earth and potsherds. ".repeat(5))
  for _ in 0..4 {
    sample = sample.find(12, "unicorn seal of fired steatite", "SF1", "2200 BCE", "1900 BCE")
  }

  files = sample.files()
  expect shows(Browser(files, (40, 20)).press("g12\rd"), [
    "Context 12 street",
    "Nothing is recorded directly below 12, but 2 contexts must be earlier. {go_on}",
  ])
}

type Count = Int where 2 <= it <= 40

const moving_keys: List<Str> = [up, down, home, end, page_up, page_down, "\t", wheel_down]

// The words of a comparison that come before its steps and its keys.
fn verdict_in(screen: Str, title: Str) -> Text {
  screens.panel(screen, title)
    .filter(row => not row.contains(".csv") and not row.contains("escape"))
    .join(" ")
}

test "a dialog reaches every step on any screen, and a verdict never leaves it" (
  count: Count,
  mistakes: List<(u8, u8)>,
  window: Window,
  moves: [(u8, Window); 6],
) {
  set_time_limit(120s)
  var sample = column(count)
  for (upper, lower) in mistakes.first_items(2) {
    sample = sample.above(1 + upper % count, 1 + lower % count)
  }

  files = each(sample, sample.above(count, 1)).files()
  for (keys, title) in [("g1\rc{count}\r", "1 and {count}"), ("g1\rl", "Loop through 1")] {
    var roomy = Browser(files, screens.size), browser = Browser(files, window.size())
    verdict = verdict_in(roomy.press(keys), title)
    if roomy.app.dialog is none { continue }
    expect verdict_in(browser.press(keys), title) == verdict
    expect browser.scroll_steps(title) == roomy.scroll_steps(title)
    for (key, resized) in moves {
      expect verdict_in(browser.press(moving_keys[key % moving_keys.size]), title) == verdict
      browser.resize(resized.size())
      expect verdict_in(browser.press(""), title) == verdict
    }
  }
}

test "on any screen, Enter chooses the row of the list or a menu that's seen under the cursor" (
  count: Count,
  window: Window,
  moves: [(u8, Window); 6],
) {
  set_time_limit(120s)

  // It has every warning that it can, and the one about its headings is long.
  var sample = column(count).above(1, 1).cell(1, "date from ".repeat(30), "")
  opening = each("", "t{down}\r", "t", "f")
  if opening == "f" {
    for at in 0..count { sample = sample.find(1, "K{at}", "F") }
  }

  files = sample.files()
  for moves_made in 0..=moves.size {
    var browser = Browser(files, window.size())
    _ = browser.press(opening)
    for at, (key, resized) in moves[..moves_made] {
      _ = browser.press(moving_keys[key % moving_keys.size])
      if at % 2 == 1 { browser.resize(resized.size()) }
    }

    seen = Text(browser.cursor_after("").cut(' ').0)
    expect not seen.is_empty()
    screen = browser.press("\r")
    match opening {
      "t" => expect seen == (browser.app.filter.trench?.name else "any")
      "f" => expect seen == (browser.app.filter.find_kind?.name else "any")
      else => expect screen.starts_with("Context {seen},")
    }
  }
}
