test "the rows are those that a strict reader finds, and what it refuses is refused" (
  choices: List<u8>,
) {
  pieces = ["a", "b", ",", "\"", "\"a\"", "\n", "\r\n", "\r", " ", "\u{feff}"]
  text = choices.map(choice => pieces[choice % pieces.size]).join("")
  expected: List<List<Text>>? = csv.rows(text, ',')
      .filter(row => not row.join("").is_blank()) catch _ {
    none
  }

  expect (all_rows(text) catch _ { none }) == expected
}

fn all_rows(text: Str) -> List<List<Text>>? {
  var splitter = Splitter(text, ','), rows = List<List<Text>>()
  while splitter.next() { rows.push(splitter.reader.row) }
  rows
}

test "a row with an extra cell doesn't change the separator" {
  expect separator_of("upper;lower\n1,2;3,4;5\n6,7;8,9\n", Columns { required: ["upper"] }) == ';'
}

// A cell as it's typed, with a comma for the separator, and what it stands for.
table Typed      | text: Str      | value: Str? {
  plain          | "a"            | "a"
  empty          | ""             | ""
  separated      | `", a,"`       | ", a,"
  two_lines      | "\"a,\n\""     | "a,"
  quote          | `""""`         | `"`
  quote_and_line | "\"\"\",\na\"" | `", a`
  ditto          | `"`            | none
  spaced_ditto   | "\"\u{a0}"     | none
}

// The harm: whatever other quotes a ditto mark meets, no row is lost or made up without a word.
test "a file is refused if it has a ditto mark, and otherwise read as it was typed" (
  typed: List<[Typed; 3]>,
) {
  separator = each(",", ";", "|")
  rows = typed.first_items(each(2, 3, 20))
  lines = ["a,b,c,end"] + rows.map(row => row.map(cell => Text(cell.text)).join(",") + ",x")
  var problems = List<Problem>(), arrived = List<List<Text>>()
  text = lines.join("\n").replace(",", separator)
  read_rows("", text, Columns { required: ["a", "b", "c"] }, edit problems, row => {
    arrived.push(["a", "b", "c"].map(column => row.optional(column).replace(separator, ",")))
  })

  has_ditto = rows.any(row => row.any(cell => cell.value is none))
  expect problems.is_empty() != has_ditto
  expect has_ditto
    or arrived == rows.map(row => row.filter_map(cell => cell.value.map(v => Text(v))))
}
