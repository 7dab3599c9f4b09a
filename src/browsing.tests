// Types into the browser on invented digs, from their files to the screen.
import ./browsing/browser {
  Browser, NarrowWidth, down, end, escape, home, page_down, page_up, up, wheel_down,
}
import ./digs { Digits, Sketch }
import ./fixtures { column }
import ./screens

// What follows each word that places a context, in the rows of the panels. A row may wrap, so each
// column of panels is read from top to bottom.
fn placed_contexts(screen: Str) -> List<Text> {
  var placed = List<Text>(), columns = Map<Int, List<Text>>()
  for line in screen.lines().filter(line => line.starts_with("│")) {
    for at, cell in line.split_text("│").list() {
      spaced = cell.replace("= same", "same-as").replace("? same", "same-as").replace("…", " ")
      columns.get_or_insert(at, []).append(spaced.words().map(word => Text(word)))
    }
  }

  for _, words in columns {
    for at in 1..words.size {
      if words[at - 1] is "above" | "below" | "same-as" | "as" | "here" | "later" | "earlier"
          and words[at].to_int() is not none {
        placed.push(words[at])
      }
    }
  }

  placed.sorted()
}

test "a narrow screen names the same contexts as a wide one" (
  sketch: Sketch,
  width: NarrowWidth,
  choice: u8,
) {
  set_time_limit(120s)
  cases = sketch.digs().flat_map(plain => [(plain, width), (plain.renumbered(7), 40 + width % 8)])
  for (dig, columns) in cases {
    var narrow = Browser.of_dig(dig, (columns, 160)), wide = Browser.of_dig(dig, (160, 160))
    for keys in ["l", "g{dig.layers[choice % dig.layers.size].number}\ra"] {
      expect placed_contexts(narrow.press(keys)) == placed_contexts(wide.press(keys))
    }
  }
}

// A screen that's no smaller than the least, and is often just that wide or that high.
data Window { more_columns: u8, more_rows: u8 }

fn Window.size(self) -> (Int, Int) {
  (40 + max(Int(@more_columns) % 80 - 20, 0), 12 + max(Int(@more_rows) % 20 - 4, 0))
}

type Count = Int where 2 <= it <= 40

const moving_keys: List<Str> = [up, down, home, end, page_up, page_down, "\t", wheel_down]

// The words of a comparison that come before its steps and its keys.
fn verdict_in(screen: Str, title: Str) -> Text {
  screens.panel(screen, title)
    .filter(row => not row.contains(".csv") and not row.contains("escape"))
    .join(" ")
}

test "a dialog reaches every step on any screen, and a verdict never leaves it" (
  count: Count,
  mistakes: List<(u8, u8)>,
  window: Window,
  moves: [(u8, Window); 6],
) {
  set_time_limit(120s)
  var sample = column(count)
  for (upper, lower) in mistakes.first_items(2) {
    sample = sample.above(1 + upper % count, 1 + lower % count)
  }

  files = each(sample, sample.above(count, 1)).files()
  for (keys, title) in [("g1\rc{count}\r", "1 and {count}"), ("g1\rl", "Loop through 1")] {
    var roomy = Browser(files, screens.size), browser = Browser(files, window.size())
    verdict = verdict_in(roomy.press(keys), title)
    if roomy.app.dialog is none { continue }
    expect verdict_in(browser.press(keys), title) == verdict
    expect browser.scroll_steps(title) == roomy.scroll_steps(title)
    for (key, resized) in moves {
      expect verdict_in(browser.press(moving_keys[key % moving_keys.size]), title) == verdict
      browser.resize(resized.size())
      expect verdict_in(browser.press(""), title) == verdict
    }
  }
}

test "on any screen, Enter chooses the row of the list or a menu that's seen under the cursor" (
  count: Count,
  window: Window,
  moves: [(u8, Window); 6],
) {
  set_time_limit(120s)

  // It has every warning that it can, and the one about its headings is long.
  var sample = column(count).above(1, 1).cell(1, "date from ".repeat(30), "")
  opening = each("", "t{down}\r", "t", "f")
  if opening == "f" {
    for at in 0..count { sample = sample.find(1, "K{at}", "F") }
  }

  for moves_made in 0..=moves.size {
    var browser = Browser(sample.files(), window.size())
    _ = browser.press(opening)
    for at, (key, resized) in moves[..moves_made] {
      _ = browser.press(moving_keys[key % moving_keys.size])
      if at % 2 == 1 { browser.resize(resized.size()) }
    }

    seen = Text(browser.cursor_after("").cut(' ').0)
    expect not seen.is_empty()
    screen = browser.press("\r")
    match opening {
      "t" => expect seen == (browser.app.filter.trench?.name else "any")
      "f" => expect seen == (browser.app.filter.find_kind?.name else "any")
      else => expect screen.starts_with("Context {seen},")
    }
  }
}

// The two screens are of one dig, under numbers that share no digit. So they differ just where a
// number is shown, or a part of one. Each comes with the ellipsis that follows it, if one does.
fn numbers_shown(screen: Str, renumbered: Str) -> List<Text> {
  others = renumbered.char_list()
  var differences = ""
  for at, char in screen.char_list() {
    differences.push_char(if char != others[at] or char == '…' { char } else { ' ' })
  }

  differences.words().filter(word => not word.starts_with("…")).map(word => Text(word))
}

test "on every screen from the least up, a context's number is shown whole or not at all" (
  sketch: Sketch,
  digits: Digits,
  windows: [Window; 3],
  choices: [(u8, u8); 6],
) {
  set_time_limit(120s)
  keys = ["\r", "\t", down, end, escape, "u", "d", "s", "a", "l", "i", "t", "f", "c", "g"]
  for plain in sketch.digs() {
    pair = [1, 5]
      .map(lowest => plain.renumbered(digits, lowest))
      .map(dig => if dig.seed % 2 == 0 { dig.cross_referenced() } else { dig })
    var browsers = pair.map(dig => Browser.of_dig(dig))
    for (key, spot) in choices {
      for at, edit browser in browsers {
        typed = keys[key % keys.size]
        number = pair[at].layers[spot % plain.layers.size].number
        _ = browser.press(if typed is "c" | "g" { "{typed}{number}\r" } else { typed })
      }

      for window in windows {
        for edit browser in browsers { browser.resize(window.size()) }
        for shown in numbers_shown(browsers[0].press(""), browsers[1].press("")) {
          expect pair[0].layers.map(layer => "{layer.number}").has(shown)
        }
      }
    }
  }
}
