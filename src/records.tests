import ./digs { Layer, Sketch, Thing }
import ./fixtures
import ./spreadsheet { Workbook }

const three_contexts = "context,trench\n30,A\n10,A\n20,B\n"

fn only_contexts(contexts: Str) -> Files { Files { contexts, relations: "upper,lower\n" } }

fn problems_in(files: Files) -> List<Text> {
  _ = Records.read(files) catch e {
    return e.problems.map(problem => "{problem.file}:{problem.line}: {problem.message}")
  }

  []
}

test "contexts are read by their column names, and sorted by number" {
  contexts = "\u{feff}Type, Context ,Trench,Supervisor\r\nwall,100,B,RK\r\n,,,\r\nfloor, 09 ,A,\r\n"
  expect Records.read(only_contexts(contexts)).contexts == [
    Context { number: Number(9), trench: "A", kind: "floor", description: "" },
    Context { number: Number(100), trench: "B", kind: "wall", description: "" },
  ]
}

test "a spreadsheet's semicolons are accepted" {
  records = Records.read(only_contexts("context;trench;description\n1;A;ash, bone\n"))
  expect records.contexts[0].description == "ash, bone"
}

test "every bad context is reported with its line" {
  contexts = "context,trench\n1,A\n01,B\n2a,A\n3,\n-4,A\n9999999999999999999,A\n5,A,extra\n"
  expect problems_in(only_contexts(contexts)) == [
    "contexts.csv:3: context 1 is already on line 2",
    `contexts.csv:4: "2a" isn't a context number`,
    `contexts.csv:5: the column "trench" is blank`,
    `contexts.csv:6: "-4" isn't a context number`,
    `contexts.csv:7: "9999999999999999999" isn't a context number`,
    "contexts.csv:8: a row has a different number of cells than the header",
  ]
}

test "a missing column is named" {
  expect problems_in(only_contexts("context,area\n1,A\n"))
    == [`contexts.csv:1: there's no column called "trench"`]
}

test "a relation runs from the lower context to the upper, and a repeat counts once" {
  relations = "lower,upper\n30,10\n20,20\n30,10\n"
  expect Records.read(Files { contexts: three_contexts, relations }).relations
    == Map.of_pairs([(Link { from: 2, to: 0 }, Size(2)), (Link { from: 1, to: 1 }, Size(3))])
}

test "a relation with an unknown context is refused" {
  relations = "upper,lower\n10,25\n99,10\n10,\n"
  expect problems_in(Files { contexts: three_contexts, relations }) == [
    "relations.csv:2: context 25 isn't in contexts.csv",
    "relations.csv:3: context 99 isn't in contexts.csv",
    `relations.csv:4: the column "lower" is blank`,
  ]
}

fn with_finds(finds: Str) -> Files { Files { ..only_contexts(three_contexts), finds } }

test "a find may have a whole date range, half of one or none" {
  finds = Records.read(with_finds("""
    find,context,kind,from,to
    S1,20,seal,2600 BCE,2450 BCE
    P1,10,pottery,1900 BCE,
    B1,30,bead,,
    """)).finds
  expect finds.map(find => (find.label, find.context, find.kind, find.made)) == [
    ("S1", 1, "seal", Range { from: -2600, to: -2450 }),
    ("P1", 0, "pottery", Range { from: -1900 }),
    ("B1", 2, "bead", Range {}),
  ]
}

test "a doubtful date is refused, and never taken for no date" {
  expect problems_in(with_finds("""
    find,context,kind,from,to
    S1,20,seal,2600,2450 BCE
    S2,20,seal,2450 BCE,2600 BCE
    S3,21,seal,,
    """))
    == [
      `finds.csv:2: "2600" isn't a year, such as 2600 BCE or 150 CE`,
      "finds.csv:3: the range runs backward, from 2450 BCE to 2600 BCE",
      "finds.csv:4: context 21 isn't in contexts.csv",
    ]
  expect problems_in(with_finds("find,context,kind,form,to\n"))
    == [`finds.csv:1: there's no column called "from"`]
}

test "any text is either read or refused" (text: Text, file: Int) {
  _ = problems_in(match file.floor_mod(3) {
    0 => only_contexts("context,trench\n{text}")
    1 => Files { contexts: three_contexts, relations: text }
    else => with_finds("find,context,kind,from,to\nS1,10,seal,{text}")
  })
}

test "every row arrives, on its own context, the right way up and with its line" (sketch: Sketch) {
  for dig in sketch.digs() {
    book = Workbook(dig)
    records = Records.read(fixtures.files_of(book, dig.seed))
    expect dig.layers == records.contexts.map(context => Layer {
      number: Int(context.number),
      trench: context.trench,
      kind: context.kind,
      description: context.description,
    })

    var first_lines = Map<Link, Size>()
    for at, line in reverse book.relations.save(dig.seed).lines {
      first_lines[Link { from: dig.relations[at].lower, to: dig.relations[at].upper }] = line
    }

    expect records.relations == first_lines
    expect dig.things == records.finds.map(find => Thing {
      label: find.label,
      spot: find.context,
      kind: find.kind,
      from: find.made.from.map(year => Int(year)),
      to: find.made.to.map(year => Int(year)),
      description: find.description,
    })
  }
}
