// What the records say about the order of the contexts, which are known here only by their
// positions. Links and chains run upward, from the lower context to the upper one. A "lies above"
// is a *relation*, and is one link. A "same as" is a link each way.
//
// This file builds the order. Its parts each answer one kind of question about it.
part strata_beyond, strata_compare, strata_loops, strata_proofs

import ./chains {
  Link, Links, Route, Search, connects, is_chain, is_reverse, leads_by, leads_to, takes, takes_any,
}
import ./ranking { are_joined, find_ranks, ranks_along, lies_in, never_falls, rises }

// A link alone doesn't say which it is, since two contexts can be recorded both ways.
pub type Step = above(Link) | same(Link)

// Contexts that each lead to the other share a *group*, which is looped if a relation lies within
// it. A "same as" is *disputed* in a looped group, and *trusted* otherwise.
//
// Contexts share a *level* in the same way, but without the disputed "same as" steps. It never
// falls along a relation, so it can't rise along one that's in a loop of relations alone, and just
// those are disputed. A context's level is above that of all that must be earlier, and is that of
// the rest of its deposit. Between two that no trusted chain joins, it says nothing about age.
pub type Strata {
  pub readonly relations: List<Link>,
  pub readonly same: Links,
  pub readonly recorded: Links,  // both of those
  pub readonly trusted: Links,
  trusted_downward: Links,
  pub readonly levels: List<Size>,
  groups: List<Size>,
  looped: List<Bool>,  // for each context
}
  claim @recorded.next.size == @levels.size and @trusted.next.size == @levels.size
  claim @trusted_downward.next.size == @levels.size and @same.next.size == @levels.size
  claim @groups.size == @levels.size and @looped.size == @levels.size
  claim is_reverse(@trusted_downward.all, @trusted.all) and is_reverse(@same.all, @same.all)
  claim every link: Link {
    @recorded.all.has(link) == (@relations.has(link) or @same.all.has(link))
  }
  claim never_falls(@groups, @recorded.all) and are_joined(@groups, @recorded.all)
  claim never_falls(@levels, @relations) and never_falls(@levels, @trusted.all)
  claim every context in 0..@looped.size {
    @looped[context] == any link in @relations { lies_in(@groups, link, @groups[context]) }
  }
  claim every link in @relations {
    rises(@levels, link) != leads_to(@relations, link.to, link.from)
  }
  claim every link: Link {
    @trusted.all.has(link)
      == ((@relations.has(link) and rises(@levels, link))
        or (@same.all.has(link) and not @looped[link.from]))
  }

// `pairs` has each "same as" once.
pub fn Strata.new(count: Size, take relations: List<Link>, pairs: [Link]) -> Strata {
  require relations.all(link => link.from < count and link.to < count)
  require pairs.all(link => link.from < count and link.to < count)
  claim result.relations == old relations and result.count() == count
  claim every link: Link {
    result.same.all.has(link) == (pairs.has(link) or pairs.has(link.reversed()))
  }

  same = both_ways(pairs)
  recorded = relations + same
  groups = find_ranks(count, recorded)
  looped = find_looped(groups, relations)

  trusted_same = same.filter(link => not looped[link.from])
  levels = if trusted_same == same { groups } else { find_ranks(count, relations + trusted_same) }
  prove every link in relations {
    rises(levels, link) != leads_to(relations, link.to, link.from)
  } by {
    relations_stand_alone(relations, trusted_same, groups, levels, link)
  }

  rising = relations.filter(link => levels[link.from] < levels[link.to])
  trusted = Links(count, rising + trusted_same)
  Strata {
    relations,
    same: Links(count, same),
    recorded: Links(count, recorded),
    trusted_downward: trusted.reversed(),
    trusted,
    levels,
    groups,
    looped,
  }
}

fn both_ways(pairs: [Link]) -> List<Link> {
  claim every link: Link {
    result.has(link) == (pairs.has(link) or pairs.has(link.reversed()))
  }

  claim is_reverse(result, result)

  pairs + pairs.map(link => link.reversed())
}

// For each context, whether a relation lies within its group.
fn find_looped(groups: [Size], relations: [Link]) -> List<Bool> {
  claim result.size == groups.size
  claim every context in 0..groups.size {
    result[context] == any link in relations { lies_in(groups, link, groups[context]) }
  }

  var by_group = List.filled(groups.size, false)
  for at, link in relations {
    invariant every group in 0..by_group.size {
      by_group[group] == any done in relations[..at] { lies_in(groups, done, group) }
    }

    if groups[link.from] == groups[link.to] { by_group[groups[link.from]] = true }
  }

  groups.map(group => by_group[group])
}

pub fn Strata.count(self) -> Size { @recorded.next.size }

// Whether any records, disputed or not, put one context below the other.
pub spec fn Strata.puts_below(self, lower: Size, upper: Size) -> Bool {
  leads_by(@recorded.all, @relations, lower, upper)
}

pub spec fn Strata.is_before(self, lower: Size, upper: Size) -> Bool {
  leads_by(@trusted.all, @relations, lower, upper)
}

pub spec fn Strata.are_one_deposit(self, a: Size, b: Size) -> Bool {
  leads_to(@same.all, a, b) and not @puts_below(a, a)
}

// Every step but the disputed "same as" ones.
pub spec fn Strata.firm(self) -> [Link] { @relations + @trusted.all }

// The disputed relations in which this context is the upper or the lower one.
pub fn Strata.disputed_at(self, context: Size) -> List<Link> {
  @relations.filter(link => {
    (link.from == context or link.to == context) and @is_disputed(:above(link))
  })
}

// The other contexts of this one's deposit, in order of position.
pub fn Strata.rest_of_deposit(self, context: Size) -> List<Size> {
  require context < @count()
  claim every other in result { other < @count() }
  claim every other in 0..@count() {
    result.has(other) == (other != context and @are_one_deposit(context, other))
  }

  proof within_group(self, context, context)
  if @looped[context] { return [] }
  search = @same.search([context])
  prove every other in 0..@count() {
    (search.visits[other] is not none) == leads_to(@same.all, context, other)
  } by {
    chains.invents_nothing(search, other)
  }

  List
    .filled_by(@count(), at => Size(at))
    .filter(other => other != context and search.visits[other] is not none)
}

// The contexts that a disputed "same as" pairs with this one, in order of position.
pub fn Strata.disputed_same_as(self, context: Size) -> List<Size> {
  if @looped[context] { @same.next[context].sorted() } else { [] }
}

pub fn Strata.is_disputed(self, step: Step) -> Bool {
  // A relation is disputed exactly when relations alone lead back from its upper context to its
  // lower, and every other relation is trusted.
  claim if step is :above(link) and @relations.has(link) {
    result == leads_to(@relations, link.to, link.from) and result != @trusted.all.has(link)
  }

  // A "same as" is disputed exactly when its contexts are in any loop.
  claim if step is :same(link) and @same.all.has(link) {
    result == @puts_below(link.from, link.from) and result == @puts_below(link.to, link.to)
  } by {
    if step is :same(pair) { same_stays_in_group(self, pair) }
  }

  match step {
    :above(link) => @levels[link.from] == @levels[link.to]
    :same(link) => @looped[link.from]
  }
}
