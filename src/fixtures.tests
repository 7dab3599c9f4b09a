// Sites for the other tests to use.
import ./chains { Link }
import ./digs { Buried, Dig, Pair, site_size }
import ./records { Context, Files, Find, Number, Records }
import ./site { Site }
import ./spreadsheet { Workbook }
import ./years { Range, Year }

const example_contexts: Str = embed "../example/contexts.csv"
const example_relations: Str = embed "../example/relations.csv"
const example_finds: Str = embed "../example/finds.csv"
const example_same: Str = embed "../example/same.csv"

pub fn example() -> Files {
  Files {
    contexts: example_contexts,
    relations: example_relations,
    finds: example_finds,
    same: example_same,
  }
}

// The loop in trench C, as it's listed.
pub const example_loop: List<Str> = [
  "301 lies above 302 relations.csv:23",
  "302 lies above 303 relations.csv:24",
  "303 lies above 301 relations.csv:27",
]

// A site that needs no files, in which each context's number is its position.
pub fn small_site(pairs: [Pair], finds: [Buried]) -> Site {
  Site(Records {
    contexts: List.filled_by(site_size, at => Context {
      number: Number(at),
      trench: "A",
      kind: "",
      description: "",
    }),
    relations: Map.of(pairs, pair => (Link { from: pair.lower, to: pair.upper }, Size(2))),
    finds: finds.map(find => Find {
      label: "",
      context: find.spot,
      kind: "",
      made: Range { from: find.year.map(year => Year(year)), to: 500 },
      description: "",
    }),
  })
}

pub fn files_of(book: Workbook, seed: u32) -> Files {
  Files {
    contexts: book.contexts.save(seed).text,
    relations: book.relations.save(seed).text,
    finds: book.finds.save(seed).text,
    same: book.same.save(seed).text,
  }
}

// The dig is written as files and read back, as a researcher's would be.
pub fn site_of(dig: Dig) -> Site { Site(Records.read(files_of(Workbook(dig), dig.seed))) }

// A site that's written by hand, with a call for each record. Start from `Sample {}` or from one of
// the sites below. Rows are written in the order of the calls, from line 2 of each file.
pub data Sample {
  contexts: Map<Int, Map<Text, Text>> = Map(),  // the cells of each, by their headings
  relations: List<Text> = [],
  finds: List<Text> = [],
  pairs: List<Text> = [],
}

pub fn Sample.context(self, number: Int, trench: Str, kind: Str = "") -> Sample {
  placed = @cell(number, "context", "{number}").cell(number, "trench", trench)
  if kind.is_empty() { placed } else { placed.cell(number, "type", kind) }
}

// contexts.csv has each column that some context has a cell in, and the others leave it blank.
pub fn Sample.cell(self, number: Int, heading: Str, value: Str) -> Sample {
  var sample = copy self
  sample.contexts.get_or_insert(number, Map()).put(heading, value)
  sample
}

pub fn Sample.range(self, number: Int, from: Str, to: Str) -> Sample {
  @cell(number, "from", from).cell(number, "to", to)
}

pub fn Sample.above(self, upper: Int, lower: Int) -> Sample {
  Sample { ..self, relations: @relations + ["{upper},{lower}"] }
}

// Each of these contexts lies above the next.
pub fn Sample.stack(self, numbers: [Int]) -> Sample {
  var sample = copy self
  for at in 1..numbers.size { sample = sample.above(numbers[at - 1], numbers[at]) }
  sample
}

pub fn Sample.same(self, first: Int, second: Int) -> Sample {
  Sample { ..self, pairs: @pairs + ["{first},{second}"] }
}

pub fn Sample.find(
  self,
  number: Int,
  kind: Str,
  label: Str,
  from: Str = "",
  to: Str = "",
) -> Sample {
  Sample { ..self, finds: @finds + ["{label},{number},{kind},{from},{to}"] }
}

// The find that dates most of these sites.
pub fn Sample.pottery_in(self, number: Int) -> Sample {
  @find(number, "pottery", "P1", "2600 BCE", "2450 BCE")
}

// A site with no finds, or no "same as", has no file for them.
pub fn Sample.files(self) -> Files {
  var headings: List<Text> = ["context", "trench"]
  for _, cells in @contexts {
    for heading, _ in cells { headings.push_unique(heading) }
  }

  rows =
    @contexts.map((_, cells) => headings.map(heading => Text(cells.get(heading) else "")).join(","))
  Files {
    contexts: csv_of(headings.join(","), rows),
    relations: csv_of("upper,lower", @relations),
    finds: if @finds.is_empty() { none } else { csv_of("find,context,kind,from,to", @finds) },
    same: if @pairs.is_empty() { none } else { csv_of("context,same_as", @pairs) },
  }
}

fn csv_of(headings: Str, rows: [Text]) -> Text {
  "{headings}\n" + rows.map(row => "{row}\n").join("")
}

pub fn hearth() -> Sample {
  Sample {}
    .context(1, "A", "floor")
    .context(2, "A", "hearth")
    .context(3, "A", "natural")
    .stack([1, 2, 3])
    .pottery_in(3)
}

// Two trenches through one street. A test says which contexts are the same.
pub fn street() -> Sample { dug_to_street().context(13, "B", "natural").above(12, 13) }

// Here trench B stops at the street, and trench C starts at it.
pub fn part_dug_street() -> Sample {
  dug_to_street().context(22, "C", "street").context(23, "C", "natural").above(22, 23)
}

// Trench A goes through the street, and trench B has got down to it.
fn dug_to_street() -> Sample {
  Sample {}
    .context(1, "A", "dump")
    .context(2, "A", "street")
    .context(3, "A", "fill")
    .context(11, "B", "floor")
    .context(12, "B", "street")
    .stack([1, 2, 3])
    .stack([11, 12])
    .pottery_in(3)
}

// A pit was dug through a floor and a fill into natural, and is recorded above all three.
pub fn pit() -> Sample {
  pit_contexts().above(1, 2).above(1, 3).above(1, 4).stack([2, 3, 4])
}

// The same with no relations.
pub fn pit_contexts() -> Sample {
  Sample {}
    .context(1, "A", "pit cut")
    .context(2, "A", "floor")
    .context(3, "A", "fill")
    .context(4, "A", "natural")
    .pottery_in(3)
}

pub fn two_trenches() -> Sample {
  Sample {}.context(2, "A").context(3, "A").context(12, "B").above(2, 3).same(2, 12).pottery_in(3)
}

// Contexts that each have a trench of their own, and no relations.
pub fn numbered(first: Int, last: Int) -> Sample {
  var sample = Sample {}
  for number in first..=last { sample = sample.context(number, "T{number}") }
  sample
}

// The same from 1 to `count`, with each above the next.
pub fn column(count: Size) -> Sample {
  numbered(1, count).stack(List.filled_by(count, at => at + 1))
}

// One context, in which only the last of the finds has a date.
pub fn hoard(count: Size) -> Files {
  var sample = Sample {}.context(0, "A")
  for _ in 1..count { sample = sample.find(0, "bead", "B") }
  sample.find(0, "coin", "C", "1 CE", "500 CE").files()
}
