// The excavation's records, and how they're read from its CSV files.
import ./sheet { BadRow, Problem, Row }

// The number that the excavators gave a context. The code refers to a context by its position in
// `Records.contexts` instead, and this type keeps the two apart.
pub type Number = distinct Int

pub data Context { number: Number, trench: Text, kind: Text, description: Text }

// The contexts are in order of their numbers.
pub data Records { contexts: List<Context> }

// What the files hold.
pub data Files { contexts: Text }

pub data Unreadable { problems: List<Problem> }

pub const contexts_file = "contexts.csv"

pub fn parse_number(text: Str) -> Number? { Number(try Int.of(try text.parse_digits(10))) }

// Fails with every problem that it finds. Leaving out a bad row would change dates without a word.
pub fn Records.read(files: Files) -> Records {
  var problems = List<Problem>()
  contexts = read_contexts(files.contexts, edit problems)
  if not problems.is_empty() { fail Unreadable { problems } }
  Records { contexts }
}

fn read_contexts(text: Str, edit problems: List<Problem>) -> List<Context> {
  var contexts = List<Context>(), lines = Map<Number, Size>()
  sheet.read_rows(contexts_file, text, ["context", "trench"], edit problems, row => {
    number = number_in(row, "context")
    if lines.get(number) is some(line) {
      fail BadRow { message: "context {number} is already on line {line}" }
    }

    lines[number] = row.line
    contexts.push(Context {
      number,
      trench: row.required("trench"),
      kind: row.optional("type"),
      description: row.optional("description"),
    })
  })

  contexts.sorted_by(context => context.number)
}

fn number_in(row: Row, column: Str) -> Number {
  cell = row.required(column)
  parse_number(cell) else fail BadRow { message: "\"{cell}\" isn't a context number" }
}
