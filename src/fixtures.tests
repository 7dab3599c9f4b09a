// Sites for the other tests to use.
import ./chains { Link }
import ./digs { Buried, Dig, Pair, site_size }
import ./records { Context, Files, Find, Number, Records }
import ./site { Site }
import ./spreadsheet { Workbook }
import ./years { Range, Year }

const example_contexts: Str = embed "../example/contexts.csv"
const example_relations: Str = embed "../example/relations.csv"
const example_finds: Str = embed "../example/finds.csv"
const example_same: Str = embed "../example/same.csv"

pub fn example_site() -> Site {
  Site(Records.read(Files {
    contexts: example_contexts,
    relations: example_relations,
    finds: example_finds,
    same: example_same,
  }))
}

// A site for examples that are written by hand, in which each context's number is its position.
pub fn small_site(pairs: [Pair], finds: [Buried]) -> Site {
  Site(Records {
    contexts: List.filled_by(site_size, at => Context {
      number: Number(at),
      trench: "A",
      kind: "",
      description: "",
    }),
    relations: Map.of(pairs, pair => (Link { from: pair.lower, to: pair.upper }, Size(2))),
    finds: finds.map(find => Find {
      label: "",
      context: find.spot,
      kind: "",
      made: Range { from: find.year.map(year => Year(year)), to: 500 },
      description: "",
    }),
  })
}

pub fn files_of(book: Workbook, seed: u32) -> Files {
  Files {
    contexts: book.contexts.save(seed).text,
    relations: book.relations.save(seed).text,
    finds: book.finds.save(seed).text,
    same: book.same.save(seed).text,
  }
}

// The dig is written as files and read back, as a researcher's would be.
pub fn site_of(dig: Dig) -> Site { Site(Records.read(files_of(Workbook(dig), dig.seed))) }

// Floor 1 lies above hearth 2, and that above natural 3, which holds the only find.
pub fn hearth_files() -> Files {
  Files {
    contexts: "context,trench,type\n1,A,floor\n2,A,hearth\n3,A,natural\n",
    relations: "upper,lower\n1,2\n2,3\n",
    finds: "find,context,kind,from,to\nP1,3,pottery,2600 BCE,2450 BCE\n",
  }
}

// The same, with the hearth's own `from` and `to` as they're typed.
pub fn hearth_dated(range: Str) -> Files {
  contexts = "context,trench,type,from,to\n1,A,floor,,\n2,A,hearth,{range}\n3,A,natural,,\n"
  Files { ..hearth_files(), contexts }
}

// Trench A has 1 above 2 above 3, which holds the only find, and trench B has 11 above 12 above 13.
// These are the rows of same.csv.
pub fn street_files(rows: Str = "2,12\n") -> Files {
  Files {
    contexts: "context,trench,type,from,to\n1,A,dump,,\n2,A,street,,\n3,A,fill,,\n"
      + "11,B,floor,,\n12,B,street,,\n13,B,natural,,\n",
    relations: "upper,lower\n1,2\n2,3\n11,12\n12,13\n",
    finds: "find,context,kind,from,to\nP1,3,pottery,2600 BCE,2450 BCE\n",
    same: "context,same_as\n{rows}",
  }
}

// The same, but trench B stops at street 12, and trench C has street 22 above 23.
pub fn part_dug_files(rows: Str = "2,12\n12,22\n") -> Files {
  Files {
    ..street_files(rows),
    contexts: "context,trench,type\n1,A,dump\n2,A,street\n3,A,fill\n"
      + "11,B,floor\n12,B,street\n22,C,street\n23,C,natural\n",
    relations: "upper,lower\n1,2\n2,3\n11,12\n22,23\n",
  }
}

// Pit 1 was dug through floor 2 and fill 3 into natural 4, and is recorded above all three. These
// are more rows for each file.
pub fn pit_files(contexts: Str = "", relations: Str = "", same: Str = "") -> Files {
  Files {
    contexts: "context,trench,type\n1,A,pit cut\n2,A,floor\n3,A,fill\n4,A,natural\n{contexts}",
    relations: "upper,lower\n1,2\n1,3\n1,4\n2,3\n3,4\n{relations}",
    finds: "find,context,kind,from,to\nP1,3,pottery,2600 BCE,2450 BCE\n",
    same: "context,same_as\n{same}",
  }
}

// Trench A has 2 above 3, which holds the only find, and trench B has 12, which is the same as 2.
// The headings and the cells of 2 come after those for the number and the trench.
pub fn two_trench_files(headings: Str = "", cells: Str = "") -> Files {
  blanks = ",".repeat(headings.count(","))
  Files {
    contexts: "context,trench{headings}\n2,A{cells}\n3,A{blanks}\n12,B{blanks}\n",
    relations: "upper,lower\n2,3\n",
    finds: "find,context,kind,from,to\nP1,3,pottery,2600 BCE,2450 BCE\n",
    same: "context,same_as\n2,12\n",
  }
}

// Contexts 1 to `count`, each in a trench of its own and above the next. These are more rows for
// relations.csv.
pub fn column_files(count: Size, relations: Str = "") -> Files {
  Files {
    contexts: "context,trench\n" + List.filled_by(count, at => "{at + 1},T{at + 1}\n").join(""),
    relations: "upper,lower\n"
      + List.filled_by(count - 1, at => "{at + 1},{at + 2}\n").join("")
      + relations,
  }
}
