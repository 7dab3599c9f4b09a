test "the rows are those that a strict reader finds, unless it refuses or there's a ditto mark" (
  choices: List<u8>,
) {
  pieces = ["a", "b", ",", "\"", "\"a\"", "\n", "\r\n", "\r", " ", "\u{feff}"]
  text = choices.map(choice => pieces[choice % pieces.size]).join("")
  expected: List<List<Text>>? = csv.rows(text, ',')
      .filter(row => not row.join("").is_blank()) catch _ {
    none
  }

  expect (all_rows(text) catch _ { none }) == if has_ditto(text) { none } else { expected }
}

// The rule in README.md, read forward over a text that's valid CSV.
fn has_ditto(text: Str) -> Bool {
  var is_quoted = false, opening = 0
  for at, byte in text.bytes {
    if byte == '"' {
      if not is_quoted and text.get(at - 1) != '"' { opening = at }
      is_quoted = not is_quoted
    } else if byte == '\n' and is_quoted {
      after = unicode.trim(text[opening + 1..at])
      if after.is_empty() or after.starts_with(",") { return true }
    }
  }

  false
}

fn all_rows(text: Str) -> List<List<Text>>? {
  var splitter = Splitter(text, ','), rows = List<List<Text>>()
  while splitter.next() { rows.push(splitter.reader.row) }
  rows
}

test "a row with an extra cell doesn't change the separator" {
  expect separator_of("upper;lower\n1,2;3,4;5\n6,7;8,9\n", Columns { required: ["upper"] }) == ';'
}

// A cell as it's typed, with a comma for the separator, and what it stands for.
table Typed      | text: Str      | value: Str? {
  plain          | "a"            | "a"
  empty          | ""             | ""
  separated      | `", a,"`       | ", a,"
  two_lines      | "\"a,\n\""     | "a,"
  quote          | `""""`         | `"`
  quote_and_line | "\"\"\",\na\"" | `", a`
  ditto          | `"`            | none
  spaced_ditto   | "\"\u{a0}"     | none
}

// The harm: whatever other quotes a ditto mark meets, no row is lost or made up without a word.
test "a file is refused if it has a ditto mark, and otherwise read as it was typed" (
  typed: List<[Typed; 3]>,
) {
  separator = each(",", ";", "|")
  rows = typed.first_items(each(2, 3, 20))
  lines = ["a,b,c,end"] + rows.map(row => row.map(cell => Text(cell.text)).join(",") + ",x")
  var problems = List<Problem>(), arrived = List<List<Text>>()
  text = lines.join("\n").replace(",", separator)
  _ = read_rows("", text, Columns { required: ["a", "b", "c"] }, edit problems, row => {
    arrived.push(["a", "b", "c"].map(column => row.optional(column).replace(separator, ",")))
  })

  expect problems.is_empty() == rows.all(row => not is_marked(row) or pairs_up(row))
  if not problems.is_empty() { return }
  expect arrived.size == rows.size
  for at, row in rows {
    expect pairs_up(row) or arrived[at] == row.filter_map(cell => cell.value.map(v => Text(v)))
  }
}

fn is_marked(row: [Typed]) -> Bool { row.any(cell => cell.value is none) }

// The rule's limit: `",", a,","` is also how a spreadsheet saves three cells, so it's read as that.
fn pairs_up(row: [Typed]) -> Bool { row is [:ditto | :spaced_ditto, :separated, :ditto] }
