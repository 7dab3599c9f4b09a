// A page's date, and the finds and ranges that set it.
import ../fixtures { example, hearth, hoard }
import ../records { Files }
import ../screens
import ./browser { Browser, down, shows }

test "a page gives the earliest date, and the chain down to the find that sets it" {
  expect shows(Browser(example()).press("g104\r"), [
    "Earliest date: 2340 BCE, set by charcoal C1 (2340–2140 BCE) in 105.",
    "│104 floor",
    "│lies above 105 hearth",
    "│holds charcoal C1, 2340–2140 BCE",
  ])
  expect shows(Browser(example()).press(""), [
    "100 A topsoil 1862 CE",
    "102 A pit cut 1900 BCE",
    "112 A natural -",
  ])
}

test "a find doesn't date the wall beside its layer, or the ground below" {
  expect shows(Browser(example()).press("g106\r"), ["Earliest date: 2600 BCE, set by pottery P3"])
  expect shows(Browser(example()).press("g112\r"), ["Earliest date: unknown."])
}

test "a context in the chain of evidence can be opened" {
  expect Browser(example()).press("g203\r\t{down}{down}\r").starts_with("Context 108")
}

test "a page lists its finds, and says which sets the date and which are residual" {
  expect shows(Browser(example()).press("g101\r"), [
    "coin SF1, 1862–1876 CE sets the date",
    "seal SF2, 2450–2200 BCE residual",
  ])
  expect shows(Browser(example()).press("g104\r"), ["bangle SF3, undated Shell bangle"])
}

test "the finds that don't fit can be scrolled to" {
  var browser = Browser(hoard(5))
  expect not shows(browser.press("\r"), ["sets the date"])
  expect shows(browser.press("\t\t{down}"), ["Finds: 5", "sets the date"])
}

test "a find that's only connected through a loop is named, and isn't counted" {
  expect shows(Browser(example()).press("g302\r"), [
    "Earliest date: unknown.",
    "Not counted",
    "pottery P6",
  ])
}

test "a context's own range dates it and those above, and none below" {
  files = hearth().range(2, "2200 BCE", "2000 BCE").files()
  expect shows(Browser(files).press(""), ["floor 2200 BCE", "hearth 2200 BCE", "natural 2600 BCE"])
  expect shows(Browser(files).press("g1\r"), [
    "Earliest date: 2200 BCE, set by the range recorded for 2 (2200–2000 BCE).",
    "│1 floor",
    "│lies above 2 hearth",
    "│has the recorded range 2200–2000 BCE",
  ])
  expect shows(Browser(files).press("g2\r"), ["Earliest date: 2200 BCE, set by the range"])
  expect shows(Browser(files).press("g3\r"), ["Earliest date: 2600 BCE, set by pottery P1"])
}

test "a range isn't a find, and gives way to one with its date in the same context" {
  sample = hearth().range(2, "2200 BCE", "2000 BCE")
  var files = sample.files()
  expect screens.panel(Browser(files).press("f"), "Kind of find")
    == ["any", "pottery 1 context", "enter choose escape cancel"]
  expect not shows(Browser(files).press("g2\r"), ["Finds"])

  files = sample.find(2, "seal", "SF1", "2200 BCE", "1900 BCE").files()
  expect shows(Browser(files).press(each("g1\r", "g2\r")), [
    "set by seal SF1 (2200–1900 BCE) in 2.",
  ])
  expect shows(Browser(files).press("g2\r"), ["Recorded range: 2200–2000 BCE"])
}

test "a range dates a site that has no finds" {
  files = Files { ..hearth().range(2, "2200 BCE", "2000 BCE").files(), finds: none }
  expect shows(Browser(files).press(""), [
    "No finds were loaded from finds.csv.",
    "floor 2200 BCE",
    "hearth 2200 BCE",
    "natural -",
  ])
  expect not shows(Browser(files).press(""), ["nothing is dated"])

  only_end = Files { ..hearth().range(2, "", "2000 BCE").files(), finds: none }
  expect shows(Browser(only_end).press(""), ["nothing is dated", "floor -", "hearth -"])
}

test "a range that's only connected through a loop is named, and isn't counted" {
  files = hearth().range(2, "2200 BCE", "2000 BCE").above(2, 1).files()
  expect shows(Browser(files).press("g2\r"), ["2200 BCE, set by the range recorded for 2"])
  expect shows(Browser(files).press("g1\r"), [
    "Earliest date: unknown.",
    "Not counted",
    "the range recorded for 2 (2200–2000 BCE).",
  ])
  expect shows(Browser(files).press("g3\r"), ["Earliest date: 2600 BCE"])
}

test "a range that ends before the earliest date is warned of, and changes no date" {
  (from, to, shown, conflicts) = each(
    ("2900 BCE", "2700 BCE", "2900–2700 BCE", true),
    ("2900 BCE", "2600 BCE", "2900–2600 BCE", false),
    ("", "2700 BCE", "2700 BCE or earlier", true),
  )
  for number in 1..=3 {
    screen = Browser(hearth().range(2, from, to).files()).press("g{number}\r")
    expect shows(screen, ["Earliest date: 2600 BCE, set by pottery P1"])
    expect shows(screen, ["Recorded range: {shown}"]) == (number == 2)
    expect shows(screen, ["conflicts with the evidence"]) == (number == 2 and conflicts)
  }
}
