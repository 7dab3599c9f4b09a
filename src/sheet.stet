// Reads one CSV file by its column names, and collects what's wrong with it.
import csv
import unicode

// Something that has to be mended before the records can be loaded.
pub data Problem { file: Text, line: Size, message: Text }

// What's wrong with one row. The file and the line are added by `read_rows`.
pub data BadRow { message: Text }

pub type Row { pub readonly line: Size, names: [Text], cells: [Text] }

// A spreadsheet doesn't show how words are spaced, so that mustn't tell two names apart.
fn tidy(cell: Str) -> Text { unicode.words(cell).join(" ") }

// Returns the cell's words, with a space between them. A column that the file doesn't have is
// blank.
pub fn Row.optional(self, column: Str) -> Text {
  at = @names.find_where(name => name == column) else return ""
  tidy(@cells[at])
}

pub fn Row.required(self, column: Str) -> Text {
  cell = @optional(column)
  if cell.is_empty() { fail BadRow { message: "the column \"{column}\" is blank" } }
  cell
}

// Passes each row that isn't blank to `read`. The file has to have these columns, and may have
// others. It goes on after a bad row, so that a person can mend them all in one sitting.
pub fn read_rows(
  file: Str,
  text: Str,
  columns: [Str],
  edit problems: List<Problem>,
  read: fn(Row) fails BadRow,
) {
  {
    var reader = csv.named_reader(text, csv.guess_separator(text))
    reader.rename_columns(name => tidy(name).lower_ascii())
    missing = columns.filter(column => not reader.names.any(name => name == column))
    for column in missing {
      message = "there's no column called \"{column}\""
      problems.push(Problem { file, line: reader.line, message })
    }

    if not missing.is_empty() { return }
    while reader.next() {
      if reader.row.all(cell => cell.is_blank()) { continue }
      read(Row { line: reader.line, names: reader.names, cells: reader.row }) catch bad {
        problems.push(Problem { file, line: reader.line, message: bad.message })
      }
    }
  } catch e {
    problems.push(Problem { file, line: e.line, message: "{e.kind.message()}" })
  }
}
