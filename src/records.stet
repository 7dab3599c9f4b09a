// The excavation's records, and how they're read from its CSV files.
import ./chains { Link }
import ./sheet { BadRow, Columns, Headings, Problem, Row }
import ./years { Range, Year }

// The number that the excavators gave a context. The code refers to a context by its position in
// `Records.contexts` instead, and this type keeps the two apart.
pub type Number = distinct Int

pub data Context {
  number: Number,
  trench: Text,
  kind: Text,
  formed: Range = Range {},
  description: Text,
}

pub data Find { label: Text, context: Size, kind: Text, made: Range, description: Text }

pub data Records {
  contexts: List<Context>,     // in order of their numbers
  relations: Map<Link, Size>,  // from the lower context to the upper, with the line that says so
  finds: List<Find>,
  same: Map<Link, Size> = Map(),     // the pairs that are one deposit, as `pair_of` gives them
  unread_headings: List<Text> = [],  // of contexts.csv
  has_from_column: Bool = false,     // in contexts.csv
}

// "Same as" has no direction, so a pair is always kept with its lower number first.
pub fn pair_of(link: Link) -> Link {
  Link { from: min(link.from, link.to), to: max(link.from, link.to) }
}

// What a date can come from: a find or a context's own range, by the position of either.
pub type Source = find(Size) | range(Size)

pub spec fn Records.has(self, source: Source) -> Bool {
  match source {
    :find(at) => at < @finds.size
    :range(context) => context < @contexts.size
  }
}

pub fn Records.context_of(self, source: Source) -> Size {
  match source {
    :find(at) => @finds[at].context
    :range(context) => context
  }
}

pub fn Records.range_of(self, source: Source) -> Range {
  match source {
    :find(at) => @finds[at].made
    :range(context) => @contexts[context].formed
  }
}

// What the files hold. A site with no finds, or no "same as", needs no file for them.
pub data Files { contexts: Text, relations: Text, finds: Text? = none, same: Text? = none }

pub data Unreadable { problems: List<Problem> }

pub const contexts_file = "contexts.csv"
pub const relations_file = "relations.csv"
pub const finds_file = "finds.csv"
pub const same_file = "same.csv"

pub fn parse_number(text: Str) -> Number? { Number(try Int.of(try text.parse_digits(10))) }

// Fails with every problem that it finds. Leaving out a bad row would change dates without a word.
pub fn Records.read(files: Files) -> Records {
  // No number stands for two contexts, and nothing refers to a context that isn't there.
  claim if succeeds {
    are_in_order(result.contexts)
      and every link in result.relations.keys() { max(link.from, link.to) < result.contexts.size }
      and every find in result.finds { find.context < result.contexts.size }
      and every pair in result.same.keys() { pair.from < pair.to < result.contexts.size }
  }

  var problems = List<Problem>()
  (contexts, headings) = read_contexts(files.contexts, edit problems)

  // The other files refer to the contexts, so each mistake so far would be echoed there.
  if not problems.is_empty() { fail Unreadable { problems } }
  relations = read_relations(files.relations, contexts, edit problems)
  finds = if files.finds is some(text) { read_finds(text, contexts, edit problems) } else { [] }
  same = if files.same is some(text) { read_same(text, contexts, edit problems) } else { Map() }
  if not problems.is_empty() { fail Unreadable { problems } }
  Records {
    contexts,
    relations,
    finds,
    same,
    unread_headings: headings.unread(context_columns),
    has_from_column: headings.has("from"),
  }
}

pub spec fn are_in_order(contexts: [Context]) -> Bool {
  every i in 0..contexts.size {
    every j in i + 1..contexts.size { contexts[i].number < contexts[j].number }
  }
}

pub fn position_of(contexts: [Context], number: Number) -> Size? {
  claim if result is some(found) { found < contexts.size and contexts[found].number == number }
  claim if are_in_order(contexts) and result is none {
    every context in contexts { context.number != number }
  }

  at = contexts.partition_point(context => context.number < number)
  if contexts.get(at)?.number == number { at } else { none }
}

const context_columns = Columns {
  required: ["context", "trench"],
  optional: ["type", "from", "to", "description"],
}

fn read_contexts(text: Str, edit problems: List<Problem>) -> (List<Context>, Headings) {
  claim are_in_order(result.0)

  var contexts = List<Context>(), lines = Map<Number, Size>()
  headings = sheet.read_rows(contexts_file, text, context_columns, edit problems, row => {
    invariant every context in contexts { lines.has(context.number) }
    invariant every i in 0..contexts.size {
      every j in 0..contexts.size { i == j or contexts[i].number != contexts[j].number }
    }

    number = number_in(row, "context")
    if lines.get(number) is some(line) {
      fail BadRow { message: "context {number} is already on line {line}" }
    }

    lines[number] = row.line
    contexts.push(Context {
      number,
      trench: row.required("trench"),
      kind: row.optional("type"),
      formed: range_in(row),
      description: row.optional("description"),
    })
  })

  (contexts.sorted_by(context => context.number), headings)
}

// A relation that's recorded twice, as on the sheets of both its contexts, counts once.
fn read_relations(text: Str, contexts: [Context], edit problems: List<Problem>) -> Map<Link, Size> {
  claim every link, _ in result { max(link.from, link.to) < contexts.size }

  var relations = Map<Link, Size>()
  columns = Columns { required: ["upper", "lower"] }
  _ = sheet.read_rows(relations_file, text, columns, edit problems, row => {
    link = relation_in(row, contexts)
    if not relations.has(link) { relations[link] = row.line }
  })

  relations
}

fn relation_in(row: Row, contexts: [Context]) -> Link {
  claim if succeeds {
    max(result.from, result.to) < contexts.size
      and contexts[result.from].number == parse_number(row.optional("lower"))
      and contexts[result.to].number == parse_number(row.optional("upper"))
  }

  upper = context_in(row, "upper", contexts)
  Link { from: context_in(row, "lower", contexts), to: upper }
}

// A pair that's repeated, either way round, counts once.
fn read_same(text: Str, contexts: [Context], edit problems: List<Problem>) -> Map<Link, Size> {
  claim every pair, _ in result { pair.from < pair.to < contexts.size }

  var same = Map<Link, Size>()
  columns = Columns { required: ["context", "same_as"] }
  _ = sheet.read_rows(same_file, text, columns, edit problems, row => {
    pair = pair_in(row, contexts)
    if not same.has(pair) { same[pair] = row.line }
  })

  same
}

fn pair_in(row: Row, contexts: [Context]) -> Link {
  claim if succeeds {
    result.from < result.to < contexts.size
      and every column in ["context", "same_as"] {
        contexts[result.from].number == parse_number(row.optional(column))
          or contexts[result.to].number == parse_number(row.optional(column))
      }
      and parse_number(row.optional("context")) != parse_number(row.optional("same_as"))
  }

  (first, second) = (context_in(row, "context", contexts), context_in(row, "same_as", contexts))
  if first == second {
    fail BadRow { message: "context {contexts[first].number} can't be the same as itself" }
  }

  pair_of(Link { from: first, to: second })
}

// The columns for dates are required, so that a misspelled heading can't leave every find undated.
fn read_finds(text: Str, contexts: [Context], edit problems: List<Problem>) -> List<Find> {
  claim every find in result { find.context < contexts.size }

  var finds = List<Find>()
  columns = Columns {
    required: ["find", "context", "kind", "from", "to"],
    optional: ["description"],
  }

  _ = sheet.read_rows(
    finds_file,
    text,
    columns,
    edit problems,
    row => finds.push(find_in(row, contexts)),
  )
  finds
}

fn find_in(row: Row, contexts: [Context]) -> Find {
  claim if succeeds {
    result.context < contexts.size
      and contexts[result.context].number == parse_number(row.optional("context"))
  }

  claim if succeeds { is_range_in(row, result.made) }

  Find {
    label: row.required("find"),
    context: context_in(row, "context", contexts),
    kind: row.required("kind"),
    made: range_in(row),
    description: row.optional("description"),
  }
}

// The harm: a date that was written down is never taken for no date, or for the other end.
spec fn is_range_in(row: Row, range: Range) -> Bool {
  (range.from is none) == row.optional("from").is_empty()
    and (range.to is none) == row.optional("to").is_empty()
    and (range.from is none or range.from == years.parse(row.optional("from")))
    and (range.to is none or range.to == years.parse(row.optional("to")))
}

fn range_in(row: Row) -> Range {
  claim if succeeds { is_range_in(row, result) }

  range = Range { from: year_in(row, "from"), to: year_in(row, "to") }
  if range.from is some(from) and range.to is some(to) and to < from {
    fail BadRow { message: "the range runs backward, from {years.text(from)} to {years.text(to)}" }
  }

  range
}

fn year_in(row: Row, column: Str) -> Year? {
  cell = row.optional(column)
  if cell.is_empty() { return none }
  year = years.parse(cell)
    else fail BadRow { message: "\"{cell}\" isn't a year, such as 2600 BCE or 150 CE" }
  year
}

fn context_in(row: Row, column: Str, contexts: [Context]) -> Size {
  number = number_in(row, column)
  position_of(contexts, number)
    else fail BadRow { message: "context {number} isn't in {contexts_file}" }
}

fn number_in(row: Row, column: Str) -> Number {
  cell = row.required(column)
  parse_number(cell) else fail BadRow { message: "\"{cell}\" isn't a context number" }
}
