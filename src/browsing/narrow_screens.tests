// A context's number is shown whole or not at all, from the least screen up.
import ../digs { Digits, Sketch }
import ../fixtures { Sample, example }
import ../screens
import ./browser { Browser, NarrowWidth, Window, down, end, escape, shows }

test "a narrow screen keeps the context numbers whole" {
  expect shows(Browser(example(), (50, 20)).press("g104\r"), ["↑ above 103", "● here 104"])
}

test "half of an 80-column terminal is enough for the numbers on a page and in a loop" {
  (keys, phrase) = each(("g203\r", "↑ above 202"), ("l", "301 lies above 302"))
  expect shows(Browser(example(), (40, 24)).press(keys), [phrase])
}

test "a narrow screen keeps both numbers of a same-as whole, wherever it would a relation's" {
  files =
    Sample {}.context(10001, "A").context(10002, "A").above(10001, 10002).same(10001, 10002).files()
  expect screens.panel(Browser(files, (40, 24)).press("l"), "Loop")
    == ["10001 lies above 10002", "10002 is the same as", "10001"]
}

// Each run of digits on the screen, with any ellipsis that follows it.
fn numbers_on(screen: Str) -> List<Text> {
  var spaced = ""
  for char in screen.chars {
    spaced.push_char(if char is '0'..='9' | '…' { char } else { ' ' })
  }

  spaced.words().filter(word => word[0].is_digit()).map(word => Text(word))
}

// Whether nothing on the screen looks like just the start of one of these numbers. A panel's title
// may be cut.
fn keeps_whole(screen: Str, numbers: [Str]) -> Bool {
  untitled = screen.lines().filter(line => not line.starts_with("╭ Sequence")).join("\n")
  numbers_on(untitled).all(seen => {
    numbers.has(seen)
      or not seen.ends_with("…")
        and (seen.size < 3 or numbers.all(number => not number.starts_with(seen)))
  })
}

// What's in the second of two panels, whose title may be cut.
fn right_panel(screen: Str) -> Text {
  screen.lines().filter_map(line => line.cut_text("││").1).join(" ").replace("│", "")
}

test "at 40 columns, a chain of evidence names each context, whatever its type" {
  files = Sample {}
    .context(1, "A", "pit")
    .context(12040, "A", "floor")
    .context(120402, "A", "floor")
    .context(120403, "A", "floor")
    .stack([1, 120402, 120403, 12040])
    .pottery_in(12040)
    .files()
  evidence = right_panel(Browser(files, (40, 24)).press("g1\r"))
  expect numbers_on(evidence)[..4] == ["1", "120402", "120403", "12040"]
}

fn mound() -> Sample {
  Sample {}
    .context(2024101, "Mound AB 1", "foundation cut")
    .context(2024102, "Mound AB 1", "foundation cut")
    .above(2024101, 2024102)
    .pottery_in(2024102)
}

const mound_numbers: List<Str> = ["2024101", "2024102"]

test "at 40 columns, seven digits are whole in the list, the sequence and the evidence" {
  expect shows(Browser(mound().files(), (40, 24)).press(""), ["2024101 Mound", "2024102 Mound"])
  page = Browser(mound().files(), (40, 24)).press("g2024101\r")
  expect shows(page, ["● here 2024101", "↓ below 2024102"]) and keeps_whole(page, mound_numbers)
  expect shows(right_panel(page), ["2024101", "above 2024102"])
}

test "at 40 columns, a loop has both numbers of each step, and no part of one" {
  files =
    Sample {}.context(100001, "A").context(100002, "A").stack([100001, 100002, 100001]).files()
  expect shows(screens.panel(Browser(files, (40, 24)).press("l"), "Loop").join(" "), [
    "100001 lies above 100002",
    "100002 lies above 100001",
  ])
  expect keeps_whole(Browser(files, (40, 24)).press(each("l", "g100001\r")), ["100001", "100002"])
}

test "a dialog doesn't cover half of a number" {
  expect keeps_whole(Browser(mound().files(), (56, 12)).press("t"), mound_numbers)
}

test "a description that's cut short doesn't end in part of a number" {
  description = "Trench dug to rob wall 2024102 of its bricks. ".repeat(9)
  files = mound().cell(2024101, "description", description).files()
  keys = each("", "g2024101\r")
  for width in 40..=90 {
    expect keeps_whole(Browser(files, (width, 24)).press(keys), mound_numbers)
  }
}

test "a word that's wider than its row isn't broken inside a number" {
  description = "Cuts {"2024102/".repeat(14)}2024101"
  files = mound().cell(2024101, "description", description).files()
  keys = each("g2024101\r", "g2024101\ri")
  for width in 40..=47 {
    expect keeps_whole(Browser(files, (width, 24)).press(keys), mound_numbers)
  }
}

// What follows each word that places a context, in the rows of the panels. A row may wrap, so each
// column of panels is read from top to bottom.
fn placed_contexts(screen: Str) -> List<Text> {
  var placed = List<Text>(), columns = Map<Int, List<Text>>()
  for line in screen.lines().filter(line => line.starts_with("│")) {
    for at, cell in line.split_text("│").list() {
      spaced = cell.replace("= same", "same-as").replace("? same", "same-as").replace("…", " ")
      columns.get_or_insert(at, []).append(spaced.words().map(word => Text(word)))
    }
  }

  for _, words in columns {
    for at in 1..words.size {
      if words[at - 1] is "above" | "below" | "same-as" | "as" | "here" | "later" | "earlier"
          and words[at].to_int() is not none {
        placed.push(words[at])
      }
    }
  }

  placed.sorted()
}

test "a narrow screen names the same contexts as a wide one" (
  sketch: Sketch,
  width: NarrowWidth,
  choice: u8,
) {
  set_time_limit(120s)
  cases = sketch.digs().flat_map(plain => [(plain, width), (plain.renumbered(7), 40 + width % 8)])
  for (dig, columns) in cases {
    var narrow = Browser.of_dig(dig, (columns, 160)), wide = Browser.of_dig(dig, (160, 160))
    for keys in ["l", "g{dig.layers[choice % dig.layers.size].number}\ra"] {
      expect placed_contexts(narrow.press(keys)) == placed_contexts(wide.press(keys))
    }
  }
}

// The two screens are of one dig, under numbers that share no digit. So they differ just where a
// number is shown, or a part of one. Each comes with the ellipsis that follows it, if one does.
fn numbers_shown(screen: Str, renumbered: Str) -> List<Text> {
  others = renumbered.char_list()
  var differences = ""
  for at, char in screen.char_list() {
    differences.push_char(if char != others[at] or char == '…' { char } else { ' ' })
  }

  differences.words().filter(word => not word.starts_with("…")).map(word => Text(word))
}

test "on every screen from the least up, a context's number is shown whole or not at all" (
  sketch: Sketch,
  digits: Digits,
  windows: [Window; 3],
  choices: [(u8, u8); 6],
) {
  set_time_limit(120s)
  keys = ["\r", "\t", down, end, escape, "u", "d", "s", "a", "l", "i", "t", "f", "c", "g"]
  for plain in sketch.digs() {
    pair = [1, 5]
      .map(lowest => plain.renumbered(digits, lowest))
      .map(dig => if dig.seed % 2 == 0 { dig.cross_referenced() } else { dig })
    var browsers = pair.map(dig => Browser.of_dig(dig))
    for (key, spot) in choices {
      for at, edit browser in browsers {
        typed = keys[key % keys.size]
        number = pair[at].layers[spot % plain.layers.size].number
        _ = browser.press(if typed is "c" | "g" { "{typed}{number}\r" } else { typed })
      }

      for window in windows {
        for edit browser in browsers { browser.resize(window.size()) }
        for shown in numbers_shown(browsers[0].press(""), browsers[1].press("")) {
          expect pair[0].layers.map(layer => "{layer.number}").has(shown)
        }
      }
    }
  }
}
