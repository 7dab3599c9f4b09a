// Which rows a page's sequence lists, and which it leaves out.
import ../fixtures { example, pit, pit_contexts }
import ../screens
import ./browser { Browser, down, end, escape, go_on, sequence_in, shows }

test "a page lists what's directly above and below, and a adds the rest" {
  direct = Browser(example()).press("g104\r")
  expect shows(direct, ["6 later, 8 earlier", "↑ above 103", "● here 104", "↓ below 105"])
  expect shows(direct, ["↓ below 106", "Each row is compared with 104 only."])
    and not shows(direct, ["⇣"])
  expect shows(Browser(example()).press("g104\ra"), ["⇡ later 100", "↑ above 103", "⇣ earlier 109"])
  expect shows(Browser(example()).press("g104\ra{end}"), [
    "↑ above 103", "⇣ earlier 111", "⇣ earlier 112",
  ])
}

test "a stays on after the pages are left" {
  var browser = Browser(example())
  _ = browser.press("g104\ra{escape}")
  expect shows(browser.press("g203\r"), ["Context 203", "⇡ later 201", "⇣ earlier 112", "a direct"])
}

test "a pit's page lists only the layer under its top, and d and u walk the one sequence" {
  files = pit().files()
  expect sequence_in(Browser(files).press("g1\r"), "0 later, 3 earlier")
    == ["● here 1", "↓ below 2"]
  for at, number in [2, 3, 4, 3, 2, 1] {
    expect Browser(files).press("g1\r{"ddduuu"[..at + 1]}").starts_with("Context {number} ")
  }
}

test "a relation that a page leaves out still dates it, and is still a step in a comparison" {
  files = pit().files()
  expect shows(Browser(files).press("g1\r"), ["Earliest date: 2600 BCE"])
  expect screens.panel(Browser(files).press("g1\r"), "Chain of evidence")
    == ["1 pit cut", "lies above 3 fill", "holds pottery P1, 2600–2450 BCE"]
  expect screens.panel(Browser(files).press("g1\rc4\r"), "1 and 4")
      .filter(row => row.contains("above"))
    == ["1 lies above 4 relations.csv:4"]
}

test "a shows every contact and lets d follow it, until it's pressed again" {
  files = pit().files()
  expect sequence_in(Browser(files).press("g1\ra"), "0 later, 3 earlier")
    == ["● here 1", "↓ below 2", "↓ below 3", "↓ below 4"]
  expect shows(Browser(files).press("g1\rad"), [
    "3 contexts lie directly below 1. Choose one and press Enter.",
  ])
  expect Browser(files).press("g1\radaz") == Browser(files).press("g1\r")
  expect Browser(files).press("g1\radad").starts_with("Context 2 floor")
}

test "a real fork stays, and its message counts only the rows that are listed" {
  files = pit().context(5, "A", "wall").stack([1, 5, 4]).files()
  expect sequence_in(Browser(files).press("g1\r"), "0 later, 4 earlier")[1..].sorted()
    == ["↓ below 2", "↓ below 5"]
  expect shows(Browser(files).press("g1\rd"), [
    "2 contexts lie directly below 1. Choose one and press Enter.",
  ])
  expect sequence_in(Browser(files).press("g4\r"), "4 later, 0 earlier").sorted()
    == ["↑ above 3", "↑ above 5", "● here 4"]
}

test "a chain through another trench leaves a row out, whatever the filter" {
  files = pit_contexts()
    .context(12, "B", "floor")
    .same(12, 2)
    .above(1, 2)
    .above(1, 3)
    .above(1, 4)
    .stack([12, 3, 4])
    .files()
  expect sequence_in(Browser(files).press(each("g1\r", "t{down}\r\r")), "0 later, 4 earlier")
    == ["● here 1", "↓ below 2"]
  expect Browser(files).press("g3\ru").starts_with("Context 12 floor")
  expect shows(Browser(files).press("g2\rd"), [
    "Nothing is recorded directly below 2, but 2 contexts must be earlier. {go_on}",
  ])
}

test "a context keeps its only relation, even if the rest of its deposit implies it" {
  files = pit().context(12, "B", "floor").above(12, 4).same(12, 2).files()
  expect sequence_in(Browser(files).press("g12\r"), "1 later, 2 earlier")
    == ["● here 12", "= same 2", "↓ below 4"]
  expect Browser(files).press("g12\rd").starts_with("Context 4 natural")
  expect sequence_in(Browser(files).press("g4\r"), "4 later, 0 earlier")
    == ["↑ above 3", "● here 4"]
}

test "two contexts of one deposit don't leave each other out" {
  files = pit().context(12, "B", "floor").above(1, 12).same(12, 2).files()
  expect sequence_in(Browser(files).press("g1\r"), "0 later, 4 earlier")
    == ["● here 1", "↓ below 2", "↓ below 12"]
  expect shows(Browser(files).press("g1\rd"), ["2 contexts lie directly below 1."])
}

test "contexts in a loop don't leave each other out" {
  files = pit().above(3, 2).files()
  expect sequence_in(Browser(files).press("g1\r"), "0 later, 3 earlier")
    == ["● here 1", "↓ below 2", "↓ below 3"]
  expect shows(Browser(files).press("g1\rd"), ["2 contexts lie directly below 1."])
}

test "a wrong same-as leaves out no row" {
  files = pit().same(2, each(3, 4)).files()
  expect sequence_in(Browser(files).press("g1\r"), "0 later, 3 earlier")
    == ["● here 1", "↓ below 2"]
  expect Browser(files).press("g1\rddd").starts_with("Context 4 natural")
}

test "a row stays if the other way to it has a disputed step" {
  files = pit_contexts().above(1, 2).above(1, 4).stack([2, 3, 4]).above(3, 2).files()
  expect sequence_in(Browser(files).press("g1\r"), "0 later, 2 earlier")
    == ["● here 1", "↓ below 2", "↓ below 4"]
}

test "a disputed row is never left out, and doesn't take the place of one that d can follow" {
  files = pit().above(3, 1).files()
  expect sequence_in(Browser(files).press("g1\r"), "0 later, 1 earlier")
    == ["? above 3", "● here 1", "? below 2", "? below 3", "↓ below 4"]
  expect Browser(files).press("g1\rd").starts_with("Context 4 natural")
}
