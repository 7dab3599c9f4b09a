// Contexts that a trusted "same as" joins.
import ../fixtures { example, street }
import ../screens
import ./browser { Browser, dates_in, down, end, sequence_in, shows }

test "the example's topsoil is one deposit, which a coin in trench A dates" {
  expect shows(Browser(example()).press("g300\r"), [
    "Earliest date: 1862 CE",
    "= same 100",
    "= same 200",
  ])
  expect shows(Browser(example()).press("g300\r"), [
    "is the same as 200", "is the same as 100", "lies above 101",
  ])
}

test "a find dates the street in both trenches, and all above either" {
  files = each(street().same(2, 12), street().same(12, 2)).files()
  trench_b: List<Text> = ["11 2600 BCE", "12 2600 BCE", "13 -"]
  expect dates_in(Browser(files).press("")) == ["1 2600 BCE", "2 2600 BCE", "3 2600 BCE"] + trench_b
  expect dates_in(Browser(files).press("t{down}{down}\r")) == trench_b
  expect screens.panel(Browser(files).press("g11\r"), "Chain of evidence") == [
    "11 floor",
    "lies above 12 street",
    "is the same as 2 street",
    "lies above 3 fill",
    "holds pottery P1, 2600–2450 BCE",
  ]
}

test "with no rows in same.csv, or no such file, each trench is dated alone" {
  var files = street().files()
  if each(false, true) { files.same = "context,same_as\n" }
  expect dates_in(Browser(files).press(""))[2..] == ["3 2600 BCE", "11 -", "12 -", "13 -"]
}

test "a deposit shares its date, but each context keeps its own finds and range" {
  sample = street()
    .same(2, 12)
    .range(2, "2500 BCE", "2300 BCE")
    .find(12, "seal", "SF1", "2200 BCE", "1900 BCE")
    .find(2, "bead", "B1", "2600 BCE", "2450 BCE")
  var files = sample.files()
  expect dates_in(Browser(files).press(""))
    == ["1 2200 BCE", "2 2200 BCE", "3 2600 BCE", "11 2200 BCE", "12 2200 BCE", "13 -"]
  for number in [1, 2, 11, 12] {
    expect shows(Browser(files).press("g{number}\r"), ["set by seal SF1"])
  }

  expect screens.panel(Browser(files).press("g2\r"), "Finds: 1")
    == ["bead B1, 2600–2450 BCE residual"]
  expect shows(Browser(files).press("g2\r"), ["Recorded range: 2500–2300 BCE", "range conflicts"])
  expect not Browser(files).press("g12\r").contains("range")
  expect dates_in(Browser(files).press("f{end}\r")) == ["12 2200 BCE"]

  files = sample.find(2, "seal", "SF2", "2200 BCE", "1900 BCE").files()
  expect shows(Browser(files).press("g2\r"), ["set by seal SF2"])
  expect shows(Browser(files).press("g12\r"), ["set by seal SF1"])
}

test "a context's own range wins a tie with a find elsewhere in its deposit" {
  files = street()
    .same(2, 12)
    .range(2, "2200 BCE", "")
    .find(12, "seal", "SF1", "2200 BCE", "1900 BCE")
    .files()
  expect shows(Browser(files).press("g2\r"), ["set by the range recorded for 2"])
}

test "a page lists the rest of its deposit, and s goes there" {
  files = each(street().same(2, 12), street().same(12, 2)).files()
  expect sequence_in(Browser(files).press("g12\r"), "2 later, 2 earlier")
    == ["↑ above 11", "● here 12", "= same 2", "↓ below 13"]
  expect sequence_in(Browser(files).press("g12\ra"), "2 later, 2 earlier").sorted()
    == ["= same 2", "↑ above 11", "↓ below 13", "⇡ later 1", "⇣ earlier 3", "● here 12"]
  expect shows(Browser(files).press("g12\r"), ["d down s same"])
  expect Browser(files).press("g12\rs").starts_with("Context 2 street")
  expect Browser(files).press("g12\rsb") == Browser(files).press("g12\r")
  expect shows(Browser(files).press("g11\rs"), [
    "Context 11",
    "Nothing is known to be the same as 11.",
  ])
}

test "same-as carries on, and each context of a deposit is listed once" {
  sample = street().context(22, "C", "street").same(2, 12).same(12, 22)
  files = each(sample, sample.same(22, 2).same(12, 2)).files()
  expect dates_in(Browser(files).press("")).has("22 2600 BCE")
  expect not shows(Browser(files).press(""), ["contradiction"])
  expect sequence_in(Browser(files).press("g22\r"), "2 later, 2 earlier")
    == ["● here 22", "= same 2", "= same 12"]
  expect screens.record_rows(Browser(files).press("g22\ri")).filter(row => row.starts_with("Same"))
    == ["Same as 2 street", "Same as 12 street"]
  expect shows(Browser(files).press("g22\rs"), ["Context 22", "2 contexts are the same as 22."])
  expect Browser(files).press("g22\rs\r").starts_with("Context 2 street")
  expect Browser(files).press("g22\r\ts{down}\r").starts_with("Context 12 street")
}
