// Narrows the list of contexts. A filter only picks positions, and has no way to change the site.
import unicode { name_key }
import ./records { Records }

pub table Facet | label: Str {
  trench        | "Trench"
  find_kind     | "Kind of find"
}

// A trench or a kind of find, with the contexts that have it, in order.
pub data Choice { name: Text, contexts: List<Size> }

// Names that differ only in case are one choice, which is spelled as it first appears.
pub fn choices(records: Records, facet: Facet) -> List<Choice> {
  claim if facet is :trench {
    every choice in result {
      every at, context in records.contexts {
        choice.contexts.has(at) == (name_key(context.trench) == name_key(choice.name))
      }
    }
  }

  claim if facet is :find_kind {
    every choice in result {
      every at in 0..records.contexts.size {
        choice.contexts.has(at) == any find in records.finds {
          find.context == at and name_key(find.kind) == name_key(choice.name)
        }
      }
    }
  }

  named: List<(Str, Size)> = match facet {
    :trench =>
      List.filled_by(records.contexts.size, at => (records.contexts[at].trench[..], Size(at)))
    :find_kind => records.finds.map(find => (find.kind[..], find.context))
  }

  menu_of(named)
}

fn menu_of(named: [(Str, Size)]) -> List<Choice> {
  claim every choice in result { has_just(named, choice) }

  var by_key = Map<Text, Choice>()
  for at, (name, context) in named {
    invariant every key, choice in by_key { key == name_key(choice.name) }
    invariant every i in 0..at {
      by_key.get(name_key(named[i].0)) is some(choice) and choice.contexts.has(named[i].1)
    }

    invariant every key, choice in by_key {
      every member in choice.contexts {
        any entry in named { entry.1 == member and name_key(entry.0) == key }
      }
    }

    by_key.get_or_insert(name_key(name), Choice { name, contexts: [] }).contexts.push(context)
  }

  prove every choice in by_key.values() { has_just(named, choice) }
  tidied = by_key.values()
    .map(choice => Choice { name: choice.name, contexts: once_each(choice.contexts) })
  prove every choice in tidied { has_just(named, choice) }
  tidied.sorted_by(choice => sort_key(choice.name))
}

// Whether the choice has all the contexts that go by its name, and no others.
spec fn has_just(named: [(Str, Size)], choice: Choice) -> Bool {
  every entry in named {
    if name_key(entry.0) == name_key(choice.name) { choice.contexts.has(entry.1) }
  }
    and every context in choice.contexts {
      any entry in named {
        entry.1 == context and name_key(entry.0) == name_key(choice.name)
      }
    }
}

fn once_each(contexts: [Size]) -> List<Size> {
  claim every context: Size { result.has(context) == contexts.has(context) }

  var sorted = contexts.sorted()
  sorted.dedup()
  sorted
}

// Puts trench 2 before trench 10, and T2 before T10.
fn sort_key(name: Str) -> (Text, Int, Text) {
  (stem, digits) = unicode.split_suffix_where(name, char => char.is_digit())
  (name_key(stem), digits.size, digits)
}

pub data Filter { trench: Choice? = none, find_kind: Choice? = none }

pub fn Filter.choice(self, facet: Facet) -> read Choice? {
  match facet {
    :trench => @trench
    :find_kind => @find_kind
  }
}

pub spec fn Filter.passes(self, context: Size) -> Bool {
  (if @trench is some(trench) { trench.contexts.has(context) })
    and if @find_kind is some(kind) { kind.contexts.has(context) }
}

// Whether `listed` has just the contexts that pass, once each and in order.
pub spec fn Filter.lists(self, context_count: Size, listed: [Size]) -> Bool {
  every context in 0..context_count { listed.has(context) == @passes(context) }
    and every context in listed { context < context_count }
    and every i in 0..listed.size {
      every j in i + 1..listed.size { listed[i] < listed[j] }
    }
}

pub fn Filter.apply(self, context_count: Size) -> List<Size> {
  claim @lists(context_count, result)

  var passed = List.filled_by(context_count, at => Size(at))
  for facet in Facet.all {
    if @choice(facet) is some(chosen) {
      members = Set.of(chosen.contexts)
      passed.retain(context => members.has(context))
    }
  }

  passed
}
