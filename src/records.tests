import ./digs { Layer, Sketch, Thing }
import ./fixtures
import ./spreadsheet { Damage, Workbook }

const three_contexts = "context,trench\n30,A\n10,A\n20,B\n"

fn only_contexts(contexts: Str) -> Files { Files { contexts, relations: "upper,lower\n" } }

fn problems_in(files: Files) -> List<Text> {
  _ = Records.read(files) catch e {
    return e.problems.map(problem => "{problem.file}:{problem.line}: {problem.message}")
  }

  []
}

test "contexts are read by their column names, and sorted by number" {
  contexts = "\u{feff}Type, Context ,Trench,Supervisor\r\nwall,100,B,RK\r\n,,,\r\nfloor, 09 ,A,\r\n"
  expect Records.read(only_contexts(contexts)).contexts == [
    Context { number: Number(9), trench: "A", kind: "floor", description: "" },
    Context { number: Number(100), trench: "B", kind: "wall", description: "" },
  ]
}

test "the unread headings are kept as they're typed, whether or not there's a from" {
  column = each("From", "to")
  records = Records.read(only_contexts("context,Seen By,trench,,{column}\n"))
  expect records.unread_headings == ["Seen By"] and records.has_from_column == (column == "From")
}

test "a spreadsheet's semicolons are accepted" {
  records = Records.read(only_contexts("context;trench;description\n1;A;ash, bone\n"))
  expect records.contexts[0].description == "ash, bone"
}

test "every bad context is reported with its line" {
  contexts = "context,trench\n1,A\n01,B\n2a,A\n3,\n-4,A\n9999999999999999999,A\n5,A,extra\n"
  expect problems_in(only_contexts(contexts)) == [
    "contexts.csv:3: context 1 is already on line 2",
    `contexts.csv:4: "2a" isn't a context number`,
    `contexts.csv:5: the column "trench" is blank`,
    `contexts.csv:6: "-4" isn't a context number`,
    `contexts.csv:7: "9999999999999999999" isn't a context number`,
    "contexts.csv:8: a row has a different number of cells than the header",
  ]
}

test "a missing column is named" {
  expect problems_in(only_contexts("context,area\n1,A\n"))
    == [`contexts.csv:1: there's no column called "trench"`]
}

test "a relation runs from the lower context to the upper, and a repeat counts once" {
  relations = "lower,upper\n30,10\n20,20\n30,10\n"
  expect Records.read(Files { contexts: three_contexts, relations }).relations
    == Map.of_pairs([(Link { from: 2, to: 0 }, Size(2)), (Link { from: 1, to: 1 }, Size(3))])
}

test "a relation with an unknown context is refused" {
  relations = "upper,lower\n10,25\n99,10\n10,\n"
  expect problems_in(Files { contexts: three_contexts, relations }) == [
    "relations.csv:2: context 25 isn't in contexts.csv",
    "relations.csv:3: context 99 isn't in contexts.csv",
    `relations.csv:4: the column "lower" is blank`,
  ]
}

fn with_same_file(same: Str) -> Files { Files { ..only_contexts(three_contexts), same } }

test "a pair that's the same counts once, whichever way round it's written" {
  expect Records.read(with_same_file("context,same_as\n30,10\n10,30\n10,20\n30,10\n")).same
    == Map.of_pairs([(Link { from: 0, to: 2 }, Size(2)), (Link { from: 0, to: 1 }, Size(4))])
  expect Records.read(with_same_file("context,same_as\n")).same.is_empty()
}

test "a context can't be the same as itself, however its number is written" {
  expect problems_in(with_same_file("context,same_as\n10,010\n"))
    == ["same.csv:2: context 10 can't be the same as itself"]
}

test "every pair that's the same arrives, with its first line" (sketch: Sketch) {
  for dig in sketch.tied_digs() {
    book = Workbook(dig)
    var first_lines = Map<Link, Size>()
    for at, line in reverse book.same.save(dig.seed).lines {
      ends = [dig.twins[at].first, dig.twins[at].second].sorted()
      first_lines[Link { from: ends[0], to: ends[1] }] = line
    }

    expect Records.read(fixtures.files_of(book, dig.seed)).same == first_lines
  }
}

fn with_finds_file(finds: Str) -> Files { Files { ..only_contexts(three_contexts), finds } }

test "a find may have a whole date range, half of one or none" {
  finds = Records.read(with_finds_file("""
    find,context,kind,from,to
    S1,20,seal,2600 BCE,2450 BCE
    P1,10,pottery,1900 BCE,
    B1,30,bead,,
    """)).finds
  expect finds.map(find => (find.label, find.context, find.kind, find.made)) == [
    ("S1", 1, "seal", Range { from: -2600, to: -2450 }),
    ("P1", 0, "pottery", Range { from: -1900 }),
    ("B1", 2, "bead", Range {}),
  ]
}

test "a doubtful date is refused, and never taken for no date" {
  expect problems_in(with_finds_file("""
    find,context,kind,from,to
    S1,20,seal,2600,2450 BCE
    S2,20,seal,2450 BCE,2600 BCE
    S3,21,seal,,
    """))
    == [
      `finds.csv:2: "2600" isn't a year, such as 2600 BCE or 150 CE`,
      "finds.csv:3: the range runs backward, from 2450 BCE to 2600 BCE",
      "finds.csv:4: context 21 isn't in contexts.csv",
    ]
  expect problems_in(with_finds_file("find,context,kind,form,to\n"))
    == [`finds.csv:1: there's no column called "from"`]
}

test "a context's range may lack either column" {
  (column, formed) = each(("from", Range { from: -2200 }), ("to", Range { to: -2200 }))
  contexts = Records.read(only_contexts("context,trench,{column}\n1,A,2200 BCE\n2,A,\n")).contexts
  expect contexts.map(context => context.formed) == [formed, Range {}]
}

test "a context's doubtful range is refused as a find's is" {
  expect problems_in(only_contexts("context,trench,from,to\n1,A,2200,\n2,A,2000 BCE,2200 BCE\n"))
    == [
      `contexts.csv:2: "2200" isn't a year, such as 2600 BCE or 150 CE`,
      "contexts.csv:3: the range runs backward, from 2000 BCE to 2200 BCE",
    ]
}

test "a no-break space hides neither a column nor a year" {
  contexts = "context,trench,type\u{a0}\n1,A,floor\n"
  expect Records.read(only_contexts(contexts)).contexts[0].kind == "floor"

  finds = "find,context,kind,from,to\nS1,10,seal,2600\u{a0}BCE,\n"
  expect Records.read(with_finds_file(finds)).finds[0].made.from == -2600
}

test "any text is either read or refused" (text: Text, file: Int) {
  _ = problems_in(match file.floor_mod(4) {
    0 => only_contexts("context,trench\n{text}")
    1 => Files { contexts: three_contexts, relations: text }
    2 => with_same_file("context,same_as\n{text}")
    else => with_finds_file("find,context,kind,from,to\nS1,10,seal,{text}")
  })
}

test "every row arrives, on its own context, the right way up and with its line" (sketch: Sketch) {
  for dig in sketch.digs() {
    book = Workbook(dig)
    records = Records.read(fixtures.files_of(book, dig.seed))
    expect dig.layers == records.contexts.map(context => Layer {
      number: Int(context.number),
      trench: context.trench,
      kind: context.kind,
      description: context.description,
      from: context.formed.from.map(year => Int(year)),
      to: context.formed.to.map(year => Int(year)),
    })

    var first_lines = Map<Link, Size>()
    for at, line in reverse book.relations.save(dig.seed).lines {
      first_lines[Link { from: dig.relations[at].lower, to: dig.relations[at].upper }] = line
    }

    expect records.relations == first_lines
    expect dig.things == records.finds.map(find => Thing {
      label: find.label,
      spot: find.context,
      kind: find.kind,
      from: find.made.from.map(year => Int(year)),
      to: find.made.to.map(year => Int(year)),
      description: find.description,
    })
  }
}

// A cell that can't be understood. No invented dig has a context 99999.
table Slip           | file: Str      | column: Str | cell: Str {
  lettered_context   | contexts_file  | "context"   | "12a"
  unnumbered_context | contexts_file  | "context"   | ""
  no_trench          | contexts_file  | "trench"    | "\u{a0}"
  formed_without_era | contexts_file  | "from"      | "2200"
  formed_to_present  | contexts_file  | "to"        | "4500 BP"
  unknown_upper      | relations_file | "upper"     | "99999"
  unknown_lower      | relations_file | "lower"     | "99999"
  two_lowers         | relations_file | "lower"     | "1, 2"
  no_upper           | relations_file | "upper"     | ""
  no_label           | finds_file     | "find"      | ""
  no_kind            | finds_file     | "kind"      | ""
  unplaced_find      | finds_file     | "context"   | ""
  misplaced_find     | finds_file     | "context"   | "99999"
  from_without_era   | finds_file     | "from"      | "2600"
  to_before_present  | finds_file     | "to"        | "4500 BP"
  unknown_twin       | same_file      | "same_as"   | "99999"
  lettered_twin      | same_file      | "context"   | "x"
  no_twin            | same_file      | "same_as"   | ""
}

test "every row with a slip is named, and no other" (
  sketch: Sketch,
  slips: List<(Slip, u8)>,
  damages: List<(Damage, u8)>,
) {
  file = each(contexts_file, relations_file, finds_file, same_file)
  for dig in sketch.digs() {
    var book = Workbook(dig), spoiled = Set<Int>()
    edit sheet = book.sheet(file)
    for (slip, row) in slips {
      if slip.file != file or sheet.rows.is_empty() { continue }
      at = Int(row) % sheet.rows.size
      column = sheet.headings.find(slip.column) else panic("the file has that column")
      sheet.rows[at][column] = slip.cell
      spoiled.add(at)

      // Two slips can empty a row, and a blank row isn't a record, so leave something in it.
      if sheet.rows[at].all(cell => cell.is_blank()) {
        sheet.rows[at][sheet.headings.size - 1] = "?"
      }
    }

    for (damage, row) in damages {
      if sheet.rows.is_empty() { continue }
      at = Int(row) % sheet.rows.size
      sheet.damage[at] = damage
      spoiled.add(at)
    }

    lines = sheet.save(dig.seed).lines
    problems = problems_in(fixtures.files_of(book, dig.seed))
    named = spoiled.keys().sorted()
    expect problems.map(problem => Text(problem.cut(' ').0))
      == named.map(at => "{file}:{lines[at]}:")
    expect problems.map(problem => problem.ends_with(ditto))
      == named.map(at => book.sheet(file).damage.get(at) == :ditto_mark)
  }
}

test "a misspelled heading is named, on the line of the headings" (sketch: Sketch, choice: u8) {
  (file, required_count) =
    each((contexts_file, 2), (relations_file, 2), (finds_file, 5), (same_file, 2))
  for dig in sketch.digs() {
    var book = Workbook(dig)
    edit sheet = book.sheet(file)
    heading = replace(edit sheet.headings[choice % required_count], "misspelled")
    line = sheet.save(dig.seed).heading_line
    expect problems_in(fixtures.files_of(book, dig.seed))
      == ["{file}:{line}: there's no column called \"{heading}\""]
  }
}

test "no column that's read may be there twice" (sketch: Sketch, choice: u8) {
  file = each(contexts_file, relations_file, finds_file, same_file)
  for dig in sketch.digs() {
    var book = Workbook(dig)
    edit sheet = book.sheet(file)
    heading = copy sheet.headings[choice % sheet.headings.size]
    sheet.headings.push(heading)
    for edit row in sheet.rows { row.push("1") }
    line = sheet.save(dig.seed).heading_line
    expect problems_in(fixtures.files_of(book, dig.seed))
      == ["{file}:{line}: there's more than one column called \"{heading}\""]
  }
}

test "the headings may come after blank lines" {
  expect problems_in(only_contexts("\n\ncontext,area\n1,A\n"))
    == [`contexts.csv:3: there's no column called "trench"`]
}

test "blank rows and other columns never stop the records from loading" {
  contexts = each(
    ",\ncontext,trench\n1,A\n",
    "context,trench\n1,A\n \n",
    "context,trench,photo,Photo\n1,A,12,13\n",
    "context;trench;soil (color, texture, finds, depth)\n1;A;grey, firm\n",
  )
  expect problems_in(only_contexts(contexts)).is_empty()
  expect Records.read(only_contexts(contexts)).contexts
    == [Context { number: Number(1), trench: "A", kind: "", description: "" }]
}

test "broken CSV is refused, and isn't taken for the end of the file" {
  (relations, line) = each(
    ("upper,lower\n10,20\n\"20,30\n10,30\n", 3),
    ("upper,lower\n10,20\n20\n10,30\n", 3),
    ("upper,lower\n10,20\r20,30\n", 2),
    ("upper,lower,Lower\n10,20,30\n", 1),
  )
  problems = problems_in(Files { contexts: three_contexts, relations })
  expect problems.size == 1 and problems[0].starts_with("relations.csv:{line}: ")
}

test "a row that's broken CSV doesn't hide the mistakes after it" {
  relations = "upper,lower\n10\n10,25\n10,2\"0\n10,20,30\n99,10\n"
  expect problems_in(Files { contexts: three_contexts, relations }) == [
    "relations.csv:2: a row has a different number of cells than the header",
    "relations.csv:3: context 25 isn't in contexts.csv",
    "relations.csv:4: an unquoted cell contains a quote",
    "relations.csv:5: a row has a different number of cells than the header",
    "relations.csv:6: context 99 isn't in contexts.csv",
  ]
}

test "a file that has been emptied isn't taken for a site with no relations" {
  expect problems_in(Files { contexts: three_contexts, relations: "" }) == [
    `relations.csv:1: there's no column called "upper"`,
    `relations.csv:1: there's no column called "lower"`,
  ]
}

const ditto = "a quote on its own looks like a ditto mark, so write the value out"

test "two ditto marks don't swallow the find between them" {
  finds = """
    find,context,kind,from,to,description
    P1,3,pottery,2600 BCE,2450 BCE,"
    SF1,2,coin,150 CE,200 CE,"
    """
  expect problems_in(Files { ..fixtures.hearth().files(), finds })
    == ["finds.csv:2: {ditto}", "finds.csv:3: {ditto}"]
}

test "ditto marks in an ignored column don't make up a relation" {
  relations = "upper;recorder;lower\n1;\";2\n2;\"{each("", " ")};3\n3;AB;9\n"
  expect problems_in(Files { ..fixtures.hearth().files(), relations }) == [
    "relations.csv:2: {ditto}",
    "relations.csv:3: {ditto}",
    "relations.csv:4: context 9 isn't in contexts.csv",
  ]
}

test "other quoted cells may span lines, start with the separator, or hold just a quote" {
  contexts = [
    "context,trench,type,description",
    `1,A,floor,"Rammed clay,`,
    `patched twice"`,
    `2,A,hearth,", then ash"`,
    `3,A,natural,""""`,
  ].join("\n")
  expect Records.read(only_contexts(contexts)).contexts.map(context => context.description)
    == ["Rammed clay, patched twice", ", then ash", "\""]
}

test "a ditto mark is named among the headings, beside tabs, and after a cell of two lines" {
  (relations, line) = each(
    ("upper;lower;\"\n1;2;\"\n", 1),
    ("upper\tby\tlower\r\n1\t\"\t2\r\n", 2),
    ("upper,note,lower\n1,\"see\nplan\",\"\n2,,3\n", 3),
  )
  expect problems_in(Files { ..fixtures.hearth().files(), relations })
    == ["relations.csv:{line}: {ditto}"]
}

test "two ditto marks on one line leave it short of a cell" {
  expect problems_in(Files { ..fixtures.hearth().files(), relations: "upper,lower\n\",\"\n" })
    == ["relations.csv:2: a row has a different number of cells than the header"]
}
