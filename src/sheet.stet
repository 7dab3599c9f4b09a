// Reads one CSV file by its column names, and collects what's wrong with it.
import csv
import system
import unicode

// Something that has to be mended before the records can be loaded.
pub data Problem { file: Text, line: Size, message: Text }

// What's wrong with one row. The file and the line are added by `read_rows`.
pub data BadRow { message: Text }

pub type Row { pub readonly line: Size, names: [Text], cells: [Text] }

// A spreadsheet doesn't show how words are spaced, so that mustn't tell two names apart.
fn tidy(cell: Str) -> Text { unicode.words(cell).join(" ") }

// Returns the cell's words, with a space between them. A column that the file doesn't have is
// blank.
pub fn Row.optional(self, column: Str) -> Text {
  at = @names.find_where(name => name == column) else return ""
  tidy(@cells[at])
}

pub fn Row.required(self, column: Str) -> Text {
  cell = @optional(column)
  if cell.is_empty() { fail BadRow { message: "the column \"{column}\" is blank" } }
  cell
}

// The columns that are read from a file. Any others are ignored.
pub data Columns { required: List<Text>, optional: List<Text> = [] }

// What's wrong with a file that has these headings.
fn Columns.faults_in(self, names: [Text]) -> List<Text> {
  missing = @required.filter(column => not names.has(column))
  repeated = (@required + @optional).filter(column => names.count(name => name == column) > 1)
  missing.map(column => "there's no column called \"{column}\"")
    + repeated.map(column => "there's more than one column called \"{column}\"")
}

// Passes each row that isn't blank to `read`. It goes on after a bad row, so that a person can mend
// them all in one sitting.
pub fn read_rows(
  file: Str,
  text: Str,
  columns: Columns,
  edit problems: List<Problem>,
  read: fn(Row) fails BadRow,
) {
  var rows = Splitter(text, separator_of(text, columns))
  names = rows.headings() catch bad {
    problems.push(Problem { file, line: rows.line(), message: bad.message })
    return
  }

  faults = columns.faults_in(names)
  for message in faults { problems.push(Problem { file, line: rows.line(), message }) }
  if not faults.is_empty() { return }

  loop {
    {
      if not rows.next() { return }
      if rows.reader.row.size != names.size { fail broken(:wrong_cell_count) }
      read(Row { line: rows.line(), names, cells: rows.reader.row })
    } catch bad {
      problems.push(Problem { file, line: rows.line(), message: bad.message })
    }
  }
}

const separators: List<csv.Separator> = [',', ';', '\t', '|']

// The headings alone decide, since a guess from the rows is upset by what's in them.
fn separator_of(text: Str, columns: Columns) -> csv.Separator {
  best = separators.max_by(separator => {
    var rows = Splitter(text, separator)
    names = rows.headings() catch _ { return 0 }
    columns.required.count(column => names.has(column))
  })

  best else panic("there are separators")
}

// Splits a text into rows. Unlike a `csv.Reader`, it can go on after one that's broken.
unique type Splitter { rest: Str, reader: csv.LineReader }

fn Splitter.new(text: Str, separator: csv.Separator) -> Splitter {
  var reader = csv.line_reader(separator)
  reader.max_row_bytes = system.no_limit  // The whole file is in memory already.
  Splitter { rest: text, reader }
}

// The line on which the current row starts.
fn Splitter.line(self) -> Size { max(@reader.line, 1) }

// Moves to the next row that isn't blank, or returns false at the end.
fn Splitter.next(edit self) -> Bool {
  while not @rest.is_empty() {
    end = if @rest.find('\n') is some(at) { at + 1 } else { @rest.size }
    outcome = @reader.add_line(@rest[..end])
    @rest = @rest[end..]
    match outcome {
      :row => if @reader.row.any(cell => not cell.is_blank()) { return true }
      :need_input => {}
      :invalid(kind) => fail broken(kind)
    }
  }

  if @reader.end() is :invalid(kind) { fail broken(kind) }
  false
}

// Reads the first row. An empty file has no headings.
fn Splitter.headings(edit self) -> List<Text> {
  if @next() { @reader.row.map(name => tidy(name).lower_ascii()) } else { [] }
}

fn broken(kind: csv.ErrorKind) -> BadRow { BadRow { message: "{kind.message()}" } }
