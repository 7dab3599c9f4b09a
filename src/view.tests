import ./browsing/browser { Browser, down, end, go_on, shows }
import ./fixtures { Sample, column, example, part_dug_street }
import ./screens

test "a narrow screen keeps the context numbers whole" {
  expect shows(Browser(example(), (50, 20)).press("g104\r"), ["↑ above 103", "● here 104"])
}

test "half of an 80-column terminal is enough for the numbers on a page and in a loop" {
  (keys, phrase) = each(("g203\r", "↑ above 202"), ("l", "301 lies above 302"))
  expect shows(Browser(example(), (40, 24)).press(keys), [phrase])
}

test "a narrow screen keeps both numbers of a same-as whole, wherever it would a relation's" {
  files =
    Sample {}.context(10001, "A").context(10002, "A").above(10001, 10002).same(10001, 10002).files()
  expect screens.panel(Browser(files, (40, 24)).press("l"), "Loop")
    == ["10001 lies above 10002", "10002 is the same as", "10001"]
}

test "a notice loses no word to a page that fills a narrow screen" {
  var sample = part_dug_street()
    .same(2, 12)
    .same(12, 22)
    .cell(12, "to", "2700 BCE")
    .cell(12, "description", "Packed earth and potsherds. ".repeat(5))
  for _ in 0..4 {
    sample = sample.find(12, "unicorn seal of fired steatite", "SF1", "2200 BCE", "1900 BCE")
  }

  files = sample.files()
  expect shows(Browser(files, (40, 20)).press("g12\rd"), [
    "Context 12 street",
    "Nothing is recorded directly below 12, but 2 contexts must be earlier. {go_on}",
  ])
}

test "a comparison keeps its verdict on a short screen, while its steps scroll to the last" {
  (files, size) = (column(13).above(7, 6).files(), each((80, 15), (80, 14), (40, 12)))
  (keys, step) = each(("", "1 lies above 2"), (end, "12 lies above 13"))
  expect shows(screens.panel(Browser(files, size).press("g1\rc13\r{keys}"), "1 and 13").join(" "), [
    "1 and 13 are connected only through a loop, so their order is in doubt.",
    step,
  ])
}

test "on a short screen, a menu shows the last row before Enter chooses it" {
  files = column(12).files()
  expect Browser(files, (80, 13)).cursor_after("t{end}") == "T12 1 context"
  expect shows(Browser(files, (80, 13)).press("t{end}\r"), ["1 of 12 contexts Trench: T12"])
}

test "on the least screen, both menus show the cursor's row all the way down" {
  var sample = column(30)
  for row in 1..=30 { sample = sample.find(1, "K{row}", "F") }
  files = sample.files()
  (key, letter) = each(("t", "T"), ("f", "K"))
  for row in 1..=30 {
    expect Browser(files, (40, 12)).cursor_after(key + down.repeat(row))
      == "{letter}{row} 1 context"
  }
}

test "on the least screen, the list shows the cursor's row under all four warnings" {
  files = column(30).above(7, 6).cell(1, "date_from", "").files()
  expect Browser(files, (40, 12)).cursor_after(end) == "30 T30 -"
  expect shows(Browser(files, (40, 12)).press(end), [
    "The records have 1 contradiction.",
    "No finds were loaded from finds.csv",
    `No "same as" was loaded from same.csv.`,
    `contexts.csv has no "from" column. Not read: date_from`,
  ])
}

// Each run of digits on the screen, with any ellipsis that follows it.
fn numbers_on(screen: Str) -> List<Text> {
  var spaced = ""
  for char in screen.chars {
    spaced.push_char(if char is '0'..='9' | '…' { char } else { ' ' })
  }

  spaced.words().filter(word => word[0].is_digit()).map(word => Text(word))
}

// Whether nothing on the screen looks like just the start of one of these numbers. A panel's title
// may be cut.
fn keeps_whole(screen: Str, numbers: [Str]) -> Bool {
  untitled = screen.lines().filter(line => not line.starts_with("╭ Sequence")).join("\n")
  numbers_on(untitled).all(seen => {
    numbers.has(seen)
      or not seen.ends_with("…")
        and (seen.size < 3 or numbers.all(number => not number.starts_with(seen)))
  })
}

// What's in the second of two panels, whose title may be cut.
fn right_panel(screen: Str) -> Text {
  screen.lines().filter_map(line => line.cut_text("││").1).join(" ").replace("│", "")
}

test "at 40 columns, a chain of evidence names each context, whatever its type" {
  files = Sample {}
    .context(1, "A", "pit")
    .context(12040, "A", "floor")
    .context(120402, "A", "floor")
    .context(120403, "A", "floor")
    .stack([1, 120402, 120403, 12040])
    .pottery_in(12040)
    .files()
  evidence = right_panel(Browser(files, (40, 24)).press("g1\r"))
  expect numbers_on(evidence)[..4] == ["1", "120402", "120403", "12040"]
}

fn mound() -> Sample {
  Sample {}
    .context(2024101, "Mound AB 1", "foundation cut")
    .context(2024102, "Mound AB 1", "foundation cut")
    .above(2024101, 2024102)
    .pottery_in(2024102)
}

const mound_numbers: List<Str> = ["2024101", "2024102"]

test "at 40 columns, seven digits are whole in the list, the sequence and the evidence" {
  expect shows(Browser(mound().files(), (40, 24)).press(""), ["2024101 Mound", "2024102 Mound"])
  page = Browser(mound().files(), (40, 24)).press("g2024101\r")
  expect shows(page, ["● here 2024101", "↓ below 2024102"]) and keeps_whole(page, mound_numbers)
  expect shows(right_panel(page), ["2024101", "above 2024102"])
}

test "at 40 columns, a loop has both numbers of each step, and no part of one" {
  files =
    Sample {}.context(100001, "A").context(100002, "A").stack([100001, 100002, 100001]).files()
  expect shows(screens.panel(Browser(files, (40, 24)).press("l"), "Loop").join(" "), [
    "100001 lies above 100002",
    "100002 lies above 100001",
  ])
  expect keeps_whole(Browser(files, (40, 24)).press(each("l", "g100001\r")), ["100001", "100002"])
}

test "a dialog doesn't cover half of a number" {
  expect keeps_whole(Browser(mound().files(), (56, 12)).press("t"), mound_numbers)
}

test "a description that's cut short doesn't end in part of a number" {
  description = "Trench dug to rob wall 2024102 of its bricks. ".repeat(9)
  files = mound().cell(2024101, "description", description).files()
  keys = each("", "g2024101\r")
  for width in 40..=90 {
    expect keeps_whole(Browser(files, (width, 24)).press(keys), mound_numbers)
  }
}

test "a word that's wider than its row isn't broken inside a number" {
  description = "Cuts {"2024102/".repeat(14)}2024101"
  files = mound().cell(2024101, "description", description).files()
  keys = each("g2024101\r", "g2024101\ri")
  for width in 40..=47 {
    expect keeps_whole(Browser(files, (width, 24)).press(keys), mound_numbers)
  }
}
