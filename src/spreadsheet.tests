// Writes a dig as CSV files, in the many ways that people and their spreadsheets do. It counts the
// lines for itself, and calls none of the program's code.
import random { Rng }
import ./digs { Dig, pick }

// How a row that's edited by hand can stop being CSV.
pub type Damage = lost_cell | extra_cell | stray_quote | text_after_quote | ditto_mark

// `damage` goes by a row's position.
pub data Sheet { headings: List<Text>, rows: List<List<Text>>, damage: Map<Int, Damage> = Map() }

pub data Workbook { contexts: Sheet, relations: Sheet, finds: Sheet, same: Sheet }

// The relations, finds and twins keep the dig's order, and the contexts are shuffled.
pub fn Workbook.new(dig: Dig) -> Workbook {
  var rng = random.new(dig.seed)
  var contexts = Sheet {
    headings: ["context", "trench", "type", "description", "from", "to"],
    rows: [],
  }

  for at, layer in dig.layers {
    contexts.rows.push([
      number_cell(dig, at, edit rng),
      layer.trench,
      layer.kind,
      layer.description,
      year_cell(layer.from, edit rng),
      year_cell(layer.to, edit rng),
    ])
  }

  rng.shuffle(edit contexts.rows)

  var relations = Sheet { headings: ["upper", "lower"], rows: [] }
  for relation in dig.relations {
    upper = number_cell(dig, relation.upper, edit rng)
    relations.rows.push([upper, number_cell(dig, relation.lower, edit rng)])
  }

  var finds = Sheet { headings: ["find", "context", "kind", "from", "to", "description"], rows: [] }
  for thing in dig.things {
    context = number_cell(dig, thing.spot, edit rng)
    (from, to) = (year_cell(thing.from, edit rng), year_cell(thing.to, edit rng))
    finds.rows.push([thing.label, context, thing.kind, from, to, thing.description])
  }

  var same = Sheet { headings: ["context", "same_as"], rows: [] }
  for twins in dig.twins {
    first = number_cell(dig, twins.first, edit rng)
    same.rows.push([first, number_cell(dig, twins.second, edit rng)])
  }

  Workbook { contexts, relations, finds, same }
}

pub fn Workbook.sheet(self, file: Str) -> edit Sheet {
  match file {
    "contexts.csv" => @contexts
    "relations.csv" => @relations
    "same.csv" => @same
    else => @finds
  }
}

fn number_cell(dig: Dig, spot: Size, edit rng: Rng) -> Text {
  "{pick(["", "", "00"], edit rng)}{dig.layers[spot].number}"
}

fn year_cell(known: Int?, edit rng: Rng) -> Text {
  year = known else return ""
  if year < 0 { return "{-year} {pick(["BCE", "bc", "cal BC"], edit rng)}" }
  pick(["{year} CE", "{year} ad", "AD {year}"], edit rng)
}

// `lines` has the line on which each of the sheet's rows starts, or else has its ditto mark.
pub data Saved { text: Text, heading_line: Size, lines: List<Size> }

// Adds two columns of notes, shuffles the columns, and scatters blank rows.
pub fn Sheet.save(self, seed: u32) -> Saved {
  var rng = random.new(Int(seed) + @headings.size)
  separator = pick([",", ",", ";", "\t"], edit rng)
  ending = pick(["\n", "\r\n"], edit rng)
  var columns = List.filled_by(@headings.size + 2, at => Size(at))
  rng.shuffle(edit columns)

  var text = pick(["", "\u{feff}"], edit rng)
  if rng.below(3) == 0 {
    text.add(blank_row(separator, columns.size, edit rng) + ending)
  }

  heading_line = text.count("\n") + 1
  headings = @headings.map(name => pick([name, name.upper_ascii()], edit rng))
  other = pick(["Notes", "", "photo", "seen by (a, b, c, d, e, f, g, h, i, j)"], edit rng)
  text.add(cells_of(headings + ["notes", other], columns, separator, edit rng).join(separator))

  var lines = List<Size>()
  for at, row in @rows {
    text.add(ending)
    if rng.below(6) == 0 {
      text.add(blank_row(separator, columns.size, edit rng) + ending)
    }

    lines.push(text.count("\n") + 1)
    note = pick(["", "", "17", "see plan; 2, 3", "checked{ending}{ending}twice"], edit rng)
    var cells = cells_of(row + [note, "a, b"], columns, separator, edit rng)
    match @damage.get(at) {
      some(:lost_cell) => cells = ["x"] + cells[2..]
      some(:extra_cell) => cells.push("x")
      some(:stray_quote) => cells[0] = `6" deep`
      some(:text_after_quote) => cells[0] = `"great" bath`
      some(:ditto_mark) => {
        column = rng.below(cells.size)
        lines[at] += cells[..column].sum(cell => cell.count("\n"))
        cells[column] = "\"" + pick(["", "", " ", " \u{a0}", "\u{3000}"], edit rng)

        // A later quote on the line would close the cell that this one opens.
        for edit cell in cells[column + 1..] {
          if cell.has('"') { cell = "x" }
        }
      }
      none => {}
    }

    text.add(cells.join(separator))
  }

  Saved { text: text + pick(["", ending], edit rng), heading_line, lines }
}

// A spreadsheet saves a blank row at full width, and an editor at any.
fn blank_row(separator: Str, width: Size, edit rng: Rng) -> Text {
  count = [1, width, 1 + rng.below(width + 2)][rng.below(3)]
  List.filled(count, pick(["", " "], edit rng)).join(separator)
}

fn cells_of(row: [Text], columns: [Size], separator: Str, edit rng: Rng) -> List<Text> {
  columns.map(column => {
    words = row[column].replace(" ", space(edit rng))
    var cell = margin(edit rng) + words + margin(edit rng)
    if starts_like_ditto(cell, separator) { cell = row[column] }
    needs_quotes = cell.contains(separator) or cell.bytes.any(byte => byte is '"' | '\r' | '\n')
    if needs_quotes or rng.below(8) == 0 { "\"{cell.replace("\"", "\"\"")}\"" } else { cell }
  })
}

// Such a cell is refused, though it's valid CSV.
fn starts_like_ditto(cell: Str, separator: Str) -> Bool {
  (first_line, some(_)) = cell.cut('\n') else return false
  first_line.cut_text(separator).0.chars.all(char => char.is_space())
}

// Each kind of character that Unicode counts as white space.
const spaces = " \t\n\r\u{b}\u{c}\u{85}\u{a0}\u{2009}\u{2028}\u{2029}\u{202f}\u{3000}".char_list()

fn space(edit rng: Rng) -> Text {
  odd = spaces[rng.below(spaces.size)]
  pick([" ", " ", "\n", "\r\n", "{odd}", "{odd}", " {odd}"], edit rng)
}

fn margin(edit rng: Rng) -> Text {
  if rng.below(3) == 0 { space(edit rng) } else { "" }
}
