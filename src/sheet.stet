// Reads one CSV file by its column names, and collects what's wrong with it.
import csv
import system
import unicode

// Something that has to be mended before the records can be loaded.
pub data Problem { file: Text, line: Size, message: Text }

// What's wrong with one row. The file and the line are added by `read_rows`.
pub data BadRow { message: Text }

// Why a line can't be split into a row.
type Flaw = ditto_mark | not_csv(csv.ErrorKind)

fn Flaw.message(self) -> Text {
  match self {
    :ditto_mark => "a quote on its own looks like a ditto mark, so write the value out"
    :not_csv(kind) => "{kind.message()}"
  }
}

pub type Row { pub readonly line: Size, names: [Text], cells: [Text] }

// A spreadsheet doesn't show how words are spaced, so that mustn't tell two names apart.
fn tidy(cell: Str) -> Text { unicode.words(cell).join(" ") }

// Returns the cell's words, with a space between them. A column that the file doesn't have is
// blank.
pub fn Row.optional(self, column: Str) -> Text {
  at = @names.find_where(name => name == column) else return ""
  tidy(@cells[at])
}

pub fn Row.required(self, column: Str) -> Text {
  cell = @optional(column)
  if cell.is_empty() { fail BadRow { message: "the column \"{column}\" is blank" } }
  cell
}

// A file's headings as they're typed, and the column's name that each is taken for.
pub type Headings { typed: List<Text> = [], names: List<Text> = [] }

pub fn Headings.has(self, column: Str) -> Bool { @names.has(column) }

// Those that aren't blank and name none of these columns, as they're typed.
pub fn Headings.unread(self, columns: Columns) -> List<Text> {
  known = columns.required + columns.optional
  @typed.filter(heading => not heading.is_empty() and not known.has(name_of(heading)))
}

fn name_of(heading: Str) -> Text { heading.lower_ascii() }

// The columns that are read from a file. Any others are ignored.
pub data Columns { required: List<Text>, optional: List<Text> = [] }

// What's wrong with a file that has these headings.
fn Columns.faults_in(self, names: [Text]) -> List<Text> {
  missing = @required.filter(column => not names.has(column))
  repeated = (@required + @optional).filter(column => names.count(name => name == column) > 1)
  missing.map(column => "there's no column called \"{column}\"")
    + repeated.map(column => "there's more than one column called \"{column}\"")
}

// Passes each row that isn't blank to `read`, and returns the headings. It goes on after a bad row,
// so that a person can mend them all in one sitting.
pub fn read_rows(
  file: Str,
  text: Str,
  columns: Columns,
  edit problems: List<Problem>,
  read: fn(Row) fails BadRow,
) -> Headings {
  var rows = Splitter(text, separator_of(text, columns))
  headings = rows.headings() catch flaw {
    problems.push(Problem { file, line: rows.line, message: flaw.message() })
    return Headings {}
  }

  faults = columns.faults_in(headings.names)
  for message in faults { problems.push(Problem { file, line: rows.line, message }) }
  if not faults.is_empty() { return headings }

  loop {
    {
      if not rows.next() { return headings }
      if rows.reader.row.size != headings.names.size { fail Flaw.not_csv(:wrong_cell_count) }
      read(Row { line: rows.line, names: headings.names, cells: rows.reader.row })
    } catch failure {
      message = match failure {
        Flaw(flaw) => flaw.message()
        BadRow(bad) => bad.message
      }

      problems.push(Problem { file, line: rows.line, message })
    }
  }
}

const separators: List<csv.Separator> = [',', ';', '\t', '|']

// The headings alone decide, since a guess from the rows is upset by what's in them. If they can't
// be read at all, a ditto mark among them is the likeliest reason.
fn separator_of(text: Str, columns: Columns) -> csv.Separator {
  best = separators.max_by(separator => {
    var rows = Splitter(text, separator)
    headings = rows.headings() catch flaw { return (0, flaw is :ditto_mark) }
    (columns.required.count(column => headings.has(column)), false)
  })

  best else panic("there are separators")
}

// Splits a text into rows. Unlike a `csv.Reader`, it can go on after one that's broken.
unique type Splitter {
  rest: Str,
  separator: csv.Separator,
  reader: csv.LineReader,
  lines_read: Size = 0,
  line: Size = 1,  // where the current row starts, or has its ditto mark
}

fn Splitter.new(text: Str, separator: csv.Separator) -> Splitter {
  var reader = csv.line_reader(separator)
  reader.max_row_bytes = system.no_limit  // The whole file is in memory already.
  Splitter { rest: text, separator, reader }
}

// Moves to the next row that isn't blank, or returns false at the end.
fn Splitter.next(edit self) -> Bool {
  while not @rest.is_empty() {
    end = if @rest.find('\n') is some(at) { at + 1 } else { @rest.size }
    text = @rest[..end]
    @rest = @rest[end..]
    @lines_read += 1
    if not @reader.is_mid_row() { @line = @lines_read }
    match @reader.add_line(text) {
      :row => if @reader.row.any(cell => not cell.is_blank()) { return true }
      :need_input => if @reader.is_mid_row() and has_ditto_mark(text, @separator) {
        _ = @reader.end()  // The next line starts a new row.
        @line = @lines_read
        fail Flaw.ditto_mark
      }
      :invalid(kind) => fail Flaw.not_csv(kind)
    }
  }

  if @reader.end() is :invalid(kind) { fail Flaw.not_csv(kind) }
  false
}

// For a line that ends inside a quoted cell. To CSV, a ditto mark opens a cell that takes in every
// row as far as the next mark.
fn has_ditto_mark(line: Str, separator: csv.Separator) -> Bool {
  quote = opening_quote(line) else return false
  (start, _) = line[quote + 1..].cut(separator)
  unicode.trim(start).is_empty()
}

// Where the cell that a line ends inside was opened, or none if that was on an earlier line. The
// quotes within a cell are doubled, so it's the last one that's left over.
fn opening_quote(line: Str) -> Size? {
  var at = try line.find_last('"')
  while line[..at].ends_with("\"") { at = try line[..at - 1].find_last('"') }
  at
}

// Reads the first row. An empty file has no headings.
fn Splitter.headings(edit self) -> Headings {
  if not @next() { return Headings {} }
  typed = @reader.row.map(cell => tidy(cell))
  Headings { names: typed.map(heading => name_of(heading)), typed }
}
