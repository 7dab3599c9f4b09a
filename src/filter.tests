import ./digs { Sketch }
import ./fixtures
import ./model { Model, without_case }
import ./records { Files }

fn sample() -> Records {
  Records.read(Files {
    contexts: "context,trench\n1,T10\n2,T2\n3,t2\n4,North\n",
    relations: "upper,lower\n",
    finds: "find,context,kind,from,to\na,3,Seal,,\nb,1,seal,,\nc,3,seal,,\nd,2,bead,,\n",
  })
}

test "the choices ignore case, count a context once, and sort numbers by value" {
  expect choices(sample(), :trench).map(choice => choice.name) == ["North", "T2", "T10"]
  expect choices(sample(), :find_kind)
    == [Choice { name: "bead", contexts: [1] }, Choice { name: "Seal", contexts: [0, 2] }]
}

test "a trench is one choice, however the words of its name are spaced" {
  contexts = "context,trench\n1,Area A\n2,Area\u{a0}A\n3,Area  A\n4,Area\u{b}A\n"
  expect choices(Records.read(Files { contexts, relations: "upper,lower" }), :trench)
    == [Choice { name: "Area A", contexts: [0, 1, 2, 3] }]
}

test "a context has to pass both filters" {
  (trench, find_kind) = (choices(sample(), :trench)[1], choices(sample(), :find_kind)[1])
  expect Filter {}.apply(4) == [0, 1, 2, 3]
  expect Filter { trench }.apply(4) == [1, 2]
  expect Filter { find_kind }.apply(4) == [0, 2]
  expect Filter { trench, find_kind }.apply(4) == [2]
}

// Every row of a menu, of which the first is "any".
fn menu(records: Records, facet: Facet) -> List<Choice?> {
  var rows: List<Choice?> = [none]
  for choice in choices(records, facet) { rows.push(choice) }
  rows
}

test "every trench and kind of find is offered once" (sketch: Sketch, facet: Facet) {
  for dig in sketch.digs() {
    names = match facet {
      :trench => dig.layers.map(layer => without_case(layer.trench))
      :find_kind => dig.things.map(thing => without_case(thing.kind))
    }

    offered = choices(fixtures.site_of(dig).records, facet)
    expect offered.map(choice => without_case(choice.name)).sorted()
      == Set.of(names).keys().sorted()
  }
}

test "every pair of filters agrees with the model" (sketch: Sketch) {
  for dig in sketch.digs() {
    (site, expected) = (fixtures.site_of(dig), Model(dig))
    for trench in menu(site.records, :trench) {
      for find_kind in menu(site.records, :find_kind) {
        expect Filter { trench, find_kind }.apply(dig.layers.size)
          == expected.passing(trench?.name, find_kind?.name)
      }
    }
  }
}
