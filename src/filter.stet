// Narrows the list of contexts. A filter only picks positions, and has no way to change the site.
import unicode
import ./records { Records }

pub table Facet | label: Str {
  trench        | "Trench"
  find_kind     | "Kind of find"
}

// A trench or a kind of find, with the contexts that have it, in order.
pub data Choice { name: Text, contexts: List<Size> }

// Names that differ only in case are one choice, which is spelled as it first appears.
pub fn choices(records: Records, facet: Facet) -> List<Choice> {
  var by_key = Map<Text, Choice>()
  named: List<(Str, Size)> = match facet {
    :trench =>
      List.filled_by(records.contexts.size, at => (records.contexts[at].trench[..], Size(at)))
    :find_kind => records.finds.map(find => (find.kind[..], find.context))
  }

  for (name, context) in named {
    by_key.get_or_insert(unicode.name_key(name), Choice { name, contexts: [] }).contexts
      .push(context)
  }

  for _, edit choice in by_key {
    choice.contexts.sort()
    choice.contexts.dedup()
  }

  by_key.values().sorted_by(choice => sort_key(choice.name))
}

// Puts trench 2 before trench 10, and T2 before T10.
fn sort_key(name: Str) -> (Text, Int, Text) {
  (stem, digits) = unicode.split_suffix_where(name, char => char.is_digit())
  (unicode.name_key(stem), digits.size, digits)
}

pub data Filter { trench: Choice? = none, find_kind: Choice? = none }

pub fn Filter.choice(self, facet: Facet) -> read Choice? {
  match facet {
    :trench => @trench
    :find_kind => @find_kind
  }
}

// Returns the contexts that pass, in order.
pub fn Filter.apply(self, context_count: Size) -> List<Size> {
  var passed = List.filled_by(context_count, at => Size(at))
  for facet in Facet.all {
    if @choice(facet) is some(chosen) {
      members = Set.of(chosen.contexts)
      passed.retain(context => members.has(context))
    }
  }

  passed
}
