// The list's warnings of records that may not have been read.
import ../digs { Sketch }
import ../fixtures { example, numbered, two_trenches }
import ../records { Files }
import ../screens
import ../spreadsheet { Workbook }
import ./browser { Browser, down, end, shows }

test "the list says so if there are no finds" {
  expect shows(Browser(numbered(0, 6).files()).press(""), ["No finds were loaded"])
  expect not shows(Browser(example()).press(""), ["No finds were loaded"])
}

const no_same = `No "same as" was loaded from same.csv.`

test "the list says so if no same-as was loaded" {
  var files = two_trenches().files()
  expect shows(Browser(files).press(""), ["12 B 2600 BCE"])
  expect not Browser(files).press("").contains(no_same)
    and not Browser(example()).press("").contains(no_same)

  files.same = if each(false, true) { "context,same_as\n" } else { none }
  expect shows(Browser(files).press(""), [no_same, "12 B -"])
}

// What became of a file that a site can do without.
type Fate = kept | emptied | lost

test "the list warns of each optional file exactly when no record came from it" (
  sketch: Sketch,
  finds: Fate,
  same: Fate,
) {
  set_time_limit(120s)
  for dig in sketch.digs() {
    var book = Workbook(dig)
    if finds is not :kept { book.finds.rows.clear() }
    if same is not :kept { book.same.rows.clear() }
    var files = fixtures.files_of(book, dig.seed)
    if finds is :lost { files.finds = none }
    if same is :lost { files.same = none }

    var browser = Browser(files, screens.size)
    for keys in ["", "t{down}\r", "f{end}\r"] {
      screen = browser.press(keys)
      expect screen.contains("No finds were loaded from finds.csv") == book.finds.rows.is_empty()
      expect screen.contains(`No "same as" was loaded from same.csv.`) == book.same.rows.is_empty()
    }
  }
}

test "the list names the unread columns of a contexts.csv that has no from" {
  (from, drawn) = each(("date_from", "date_from"), ("from\u{200b}", "from"))
  files = two_trenches().cell(2, from, "2200 BCE").cell(2, "date_to", "2000 BCE").files()
  expect shows(Browser(files).press(each("", "t{down}\r")), [
    "contexts.csv has no \"from\" column. Not read: {drawn}, date_to",
    "2 A 2600 BCE",
  ])
}

test "the list names no column if contexts.csv has a from, or if none with a heading is unread" {
  (sample, date) = each(
    (two_trenches().range(2, "2200 BCE", "2000 BCE").cell(2, "recorder", "RK"), "2200 BCE"),
    (two_trenches().cell(2, "from", "2200 BCE").cell(2, "date_to", "2000 BCE"), "2200 BCE"),
    (two_trenches().cell(2, "type", ""), "2600 BCE"),
    (two_trenches().cell(2, "", ""), "2600 BCE"),
  )
  screen = Browser(sample.files()).press("")
  expect shows(screen, ["2 A {date}"]) and not screen.contains("contexts.csv")
  expect not Browser(example()).press("").contains("contexts.csv")
}

// A heading of contexts.csv as it's typed, with the column that it's read as, or else how it's
// named.
table Heading | typed: Str     | read_as: Str? | named: Str? {
  from        | "from"         | "from"        | none
  loud_from   | " FROM\u{a0}"  | "from"        | none
  to          | "To"           | "to"          | none
  kind        | "type"         | "type"        | none
  description | "Description"  | "description" | none
  empty       | ""             | none          | none
  blank       | " \u{a0}"      | none          | none
  date_from   | "date_from"    | none          | "date_from"
  hidden_from | "from\u{200b}" | none          | "from"
  two_lines   | "\"Date\nTo\"" | none          | "Date To"
  recorder    | " recorder"    | none          | "recorder"
}

test "the list names the unread columns of contexts.csv, in order, exactly when it has no from" (
  drawn: List<Heading>,
) {
  separator = each(",", ";", "\t", "|")
  var headings = List<Heading>()
  for heading in drawn.first_items(each(2, 7)) {
    // A column that's read can't be there twice.
    if heading.read_as is none or headings.all(other => other.read_as != heading.read_as) {
      headings.push(heading)
    }
  }

  first_row = headings.map(heading => "{heading.typed},").join("") + "context,trench"
  contexts = "{first_row}\n{",".repeat(headings.size)}1,A\n".replace(",", separator)
  var browser = Browser(Files { contexts, relations: "upper,lower\n" }, screens.size)
  unread = headings.filter_map(heading => heading.named)
  is_due = not unread.is_empty() and headings.all(heading => heading.read_as != "from")
  expect browser.press("").lines().first_where(line => line.contains("contexts.csv"))
    == if is_due {
      "contexts.csv has no \"from\" column. Not read: {unread.join(", ")}"
    } else {
      none
    }
}
