test "the rows are those that a strict reader finds, and what it refuses is refused" (
  choices: List<u8>,
) {
  pieces = ["a", "b", ",", "\"", "\"a\"", "\n", "\r\n", "\r", " ", "\u{feff}"]
  text = choices.map(choice => pieces[choice % pieces.size]).join("")
  expected: List<List<Text>>? = csv.rows(text, ',')
      .filter(row => not row.join("").is_blank()) catch _ {
    none
  }

  expect (all_rows(text) catch _ { none }) == expected
}

fn all_rows(text: Str) -> List<List<Text>>? {
  var splitter = Splitter(text, ','), rows = List<List<Text>>()
  while splitter.next() { rows.push(splitter.reader.row) }
  rows
}

test "a row with an extra cell doesn't change the separator" {
  expect separator_of("upper;lower\n1,2;3,4;5\n6,7;8,9\n", Columns { required: ["upper"] }) == ';'
}
