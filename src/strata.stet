// What the records say about the order of the contexts, which are known here only by their
// positions. Links and chains run upward, from the lower context to the upper one. A "lies above"
// is a *relation*, and is one link. A "same as" is a link each way.
part strata_proofs

import ./chains {
  Link, Links, Route, Search, connects, is_chain, is_reverse, leads_by, leads_to, takes, takes_any,
}
import ./ranking { are_joined, find_ranks, ranks_along, lies_in, never_falls, rises }

// A link alone doesn't say which it is, since two contexts can be recorded both ways.
pub type Step = above(Link) | same(Link)

// Contexts that each lead to the other share a *group*, which is looped if a relation lies within
// it. A "same as" is *disputed* in a looped group, and *trusted* otherwise.
//
// Contexts share a *level* in the same way, but without the disputed "same as" steps. It never
// falls along a relation, so it can't rise along one that's in a loop of relations alone, and just
// those are disputed. A context's level is above that of all that must be earlier, and is that of
// the rest of its deposit. Between two that no trusted chain joins, it says nothing about age.
pub type Strata {
  pub readonly relations: List<Link>,
  pub readonly same: Links,
  pub readonly recorded: Links,  // both of those
  pub readonly trusted: Links,
  trusted_downward: Links,
  pub readonly levels: List<Size>,
  groups: List<Size>,
  looped: List<Bool>,  // for each context
}
  claim @recorded.next.size == @levels.size and @trusted.next.size == @levels.size
  claim @trusted_downward.next.size == @levels.size and @same.next.size == @levels.size
  claim @groups.size == @levels.size and @looped.size == @levels.size
  claim is_reverse(@trusted_downward.all, @trusted.all) and is_reverse(@same.all, @same.all)
  claim every link: Link {
    @recorded.all.has(link) == (@relations.has(link) or @same.all.has(link))
  }
  claim never_falls(@groups, @recorded.all) and are_joined(@groups, @recorded.all)
  claim never_falls(@levels, @relations) and never_falls(@levels, @trusted.all)
  claim every context in 0..@looped.size {
    @looped[context] == any link in @relations { lies_in(@groups, link, @groups[context]) }
  }
  claim every link in @relations {
    rises(@levels, link) != leads_to(@relations, link.to, link.from)
  }
  claim every link: Link {
    @trusted.all.has(link)
      == ((@relations.has(link) and rises(@levels, link))
        or (@same.all.has(link) and not @looped[link.from]))
  }

// `pairs` has each "same as" once.
pub fn Strata.new(count: Size, take relations: List<Link>, pairs: [Link]) -> Strata {
  require relations.all(link => link.from < count and link.to < count)
  require pairs.all(link => link.from < count and link.to < count)
  claim result.relations == old relations and result.count() == count
  claim every link: Link {
    result.same.all.has(link) == (pairs.has(link) or pairs.has(link.reversed()))
  }

  same = both_ways(pairs)
  recorded = relations + same
  groups = find_ranks(count, recorded)
  looped = find_looped(groups, relations)

  trusted_same = same.filter(link => not looped[link.from])
  levels = if trusted_same == same { groups } else { find_ranks(count, relations + trusted_same) }
  prove every link in relations {
    rises(levels, link) != leads_to(relations, link.to, link.from)
  } by {
    relations_stand_alone(relations, trusted_same, groups, levels, link)
  }

  rising = relations.filter(link => levels[link.from] < levels[link.to])
  trusted = Links(count, rising + trusted_same)
  Strata {
    relations,
    same: Links(count, same),
    recorded: Links(count, recorded),
    trusted_downward: trusted.reversed(),
    trusted,
    levels,
    groups,
    looped,
  }
}

fn both_ways(pairs: [Link]) -> List<Link> {
  claim every link: Link {
    result.has(link) == (pairs.has(link) or pairs.has(link.reversed()))
  }

  claim is_reverse(result, result)

  pairs + pairs.map(link => link.reversed())
}

// For each context, whether a relation lies within its group.
fn find_looped(groups: [Size], relations: [Link]) -> List<Bool> {
  claim result.size == groups.size
  claim every context in 0..groups.size {
    result[context] == any link in relations { lies_in(groups, link, groups[context]) }
  }

  var by_group = List.filled(groups.size, false)
  for at, link in relations {
    invariant every group in 0..by_group.size {
      by_group[group] == any done in relations[..at] { lies_in(groups, done, group) }
    }

    if groups[link.from] == groups[link.to] { by_group[groups[link.from]] = true }
  }

  groups.map(group => by_group[group])
}

pub fn Strata.count(self) -> Size { @recorded.next.size }

// Whether any records, disputed or not, put one context below the other.
pub spec fn Strata.puts_below(self, lower: Size, upper: Size) -> Bool {
  leads_by(@recorded.all, @relations, lower, upper)
}

pub spec fn Strata.is_before(self, lower: Size, upper: Size) -> Bool {
  leads_by(@trusted.all, @relations, lower, upper)
}

pub spec fn Strata.are_one_deposit(self, a: Size, b: Size) -> Bool {
  leads_to(@same.all, a, b) and not @puts_below(a, a)
}

// Every step but the disputed "same as" ones.
pub spec fn Strata.firm(self) -> [Link] { @relations + @trusted.all }

// The disputed relations in which this context is the upper or the lower one.
pub fn Strata.disputed_at(self, context: Size) -> List<Link> {
  @relations.filter(link => {
    (link.from == context or link.to == context) and @is_disputed(:above(link))
  })
}

// The other contexts of this one's deposit, in order of position.
pub fn Strata.rest_of_deposit(self, context: Size) -> List<Size> {
  require context < @count()
  claim every other in result { other < @count() }
  claim every other in 0..@count() {
    result.has(other) == (other != context and @are_one_deposit(context, other))
  }

  proof within_group(self, context, context)
  if @looped[context] { return [] }
  search = @same.search([context])
  prove every other in 0..@count() {
    (search.visits[other] is not none) == leads_to(@same.all, context, other)
  } by {
    chains.invents_nothing(search, other)
  }

  List
    .filled_by(@count(), at => Size(at))
    .filter(other => other != context and search.visits[other] is not none)
}

// The contexts that a disputed "same as" pairs with this one, in order of position.
pub fn Strata.disputed_same_as(self, context: Size) -> List<Size> {
  if @looped[context] { @same.next[context].sorted() } else { [] }
}

pub fn Strata.is_disputed(self, step: Step) -> Bool {
  // A relation is disputed exactly when relations alone lead back from its upper context to its
  // lower, and every other relation is trusted.
  claim if step is :above(link) and @relations.has(link) {
    result == leads_to(@relations, link.to, link.from) and result != @trusted.all.has(link)
  }

  // A "same as" is disputed exactly when its contexts are in any loop.
  claim if step is :same(link) and @same.all.has(link) {
    result == @puts_below(link.from, link.from) and result == @puts_below(link.to, link.to)
  } by {
    if step is :same(pair) { same_stays_in_group(self, pair) }
  }

  match step {
    :above(link) => @levels[link.from] == @levels[link.to]
    :same(link) => @looped[link.from]
  }
}

// Everything that must be later than this context, along with its own deposit.
pub fn Strata.search_up(self, context: Size) -> Search {
  claim result.visits.size == @count()
  claim every other in 0..@count() {
    result.went_to(other) == (other != context and leads_to(@trusted.all, context, other))
  } by {
    chains.goes_where_start_leads(result, context, other)
  }

  @trusted.search([context])
}

// The same for what must be earlier. Its chains run downward.
pub fn Strata.search_down(self, context: Size) -> Search {
  claim result.visits.size == @count()
  claim every other in 0..@count() {
    result.went_to(other) == (other != context and leads_to(@trusted.all, other, context))
  } by {
    chains.goes_where_start_leads(result, context, other)
    chains.leads_back(@trusted.all, @trusted_downward.all, other, context)

    // And a way down is a way up, read backward.
    chains.leads_back(@trusted_downward.all, @trusted.all, context, other)
  }

  @trusted_downward.search([context])
}

// Those of these contexts that needn't be earlier than another of them. One search does for all,
// since it starts from the highest first, and so takes each context from the highest that leads to
// it. If that's no higher than the context itself, it's only the same deposit.
pub fn Strata.latest_of(self, contexts: [Size]) -> Set<Size> {
  require contexts.all(context => context < @count())
  claim every context in result { contexts.has(context) }
  claim every context in result {
    every other in contexts { not @is_before(context, other) }
  }

  claim every context in contexts {
    result.has(context) or any other in result { @is_before(context, other) }
  }

  search = @trusted_downward.search(contexts.sorted_by(context => -@levels[context]))
  prove every a in contexts {
    every b in contexts {
      @is_before(a, b) == (leads_to(search.links, b, a) and @levels[a] < @levels[b])
        and if leads_to(search.links, b, a) { @levels[a] <= @levels[b] }
    }
  } by {
    before_is_lower(self, a, b)
    chains.leads_back(@trusted.all, @trusted_downward.all, a, b)
    chains.leads_back(@trusted_downward.all, @trusted.all, b, a)
  }

  prove every context in contexts { search.knows_first_start(context) } by {
    chains.finds_first_start(search, context)
  }

  @reached_on_level(search)
}

// The same for those that needn't be later than another.
pub fn Strata.earliest_of(self, contexts: [Size]) -> Set<Size> {
  require contexts.all(context => context < @count())
  claim every context in result { contexts.has(context) }
  claim every context in result {
    every other in contexts { not @is_before(other, context) }
  }

  claim every context in contexts {
    result.has(context) or any other in result { @is_before(other, context) }
  }

  search = @trusted.search(contexts.sorted_by(context => @levels[context]))
  prove every a in contexts {
    every b in contexts {
      @is_before(a, b) == (leads_to(search.links, a, b) and @levels[a] < @levels[b])
        and if leads_to(search.links, a, b) { @levels[a] <= @levels[b] }
    }
  } by {
    before_is_lower(self, a, b)
  }

  prove every context in contexts { search.knows_first_start(context) } by {
    chains.finds_first_start(search, context)
  }

  @reached_on_level(search)
}

// The starts that this search first reached from their own level.
fn Strata.reached_on_level(self, search: Search) -> Set<Size> {
  proved require search.visits.size == @count()
  claim every start in result { search.starts.has(start) }
  claim every start in search.starts {
    search.visits[start] is some(visit)
      and result.has(start) == (@levels[search.starts[visit.start]] == @levels[start])
  }

  Set.of(search.starts.filter(start => {
    origin = search.origin(start) else panic("a search reaches all its starts")
    @levels[origin] == @levels[start]
  }))
}

// Every context that's in a loop is in a contradiction, and no other is. Two of them are in the
// same one exactly when each leads to the other, so separate contradictions aren't counted as one.
pub spec fn are_contradictions(
  contradictions: [List<Size>],
  count: Size,
  links: [Link],
  relations: [Link],
) -> Bool {
  every context in 0..count {
    leads_by(links, relations, context, context)
      == any contradiction in contradictions { contradiction.has(context) }
  }
    and every contradiction in contradictions {
      contradiction.size > 0 and every context in contradiction { context < count }
    }
    and every i in 0..contradictions.size {
      every j in 0..contradictions.size {
        every a in contradictions[i] {
          every b in contradictions[j] {
            (i == j) == (leads_to(links, a, b) and leads_to(links, b, a))
          }
        }
      }
    }
}

// The looped groups, each of which is one *contradiction*. Both they and their contexts are in
// order of position.
pub fn Strata.contradictions(self) -> List<List<Size>> {
  claim are_contradictions(result, @count(), @recorded.all, @relations)

  prove every a in 0..@count() {
    every b in 0..@count() {
      (@groups[a] == @groups[b])
        == (leads_to(@recorded.all, a, b) and leads_to(@recorded.all, b, a))
    }
  } by {
    ranking.leads_no_lower(@groups, @recorded.all, a, b)

    // If each leads to the other, neither can be the lower.
    ranking.leads_no_lower(@groups, @recorded.all, b, a)
  }

  looped = List.filled_by(@count(), at => Size(at)).filter(context => @looped[context])
  prove every context in 0..@count() { looped.has(context) == @puts_below(context, context) } by {
    within_group(self, context, context)
  }

  split_by_group(looped, @groups)
}

fn split_by_group(contexts: [Size], groups: [Size]) -> List<List<Size>> {
  proved require every context in contexts { context < groups.size }
  claim every context in contexts {
    any members in result { members.has(context) }
  }

  claim every members in result {
    members.size > 0 and every context in members { contexts.has(context) }
  }

  claim every i, first in result {
    every j, second in result {
      every a in first {
        every b in second { (i == j) == (groups[a] == groups[b]) }
      }
    }
  }

  contexts.group_by(context => groups[context]).values()
}

// Whether the chain is a loop: it returns to its start, by recorded steps, and has a relation.
pub spec fn Strata.is_loop(self, chain: [Size], start: Size) -> Bool {
  connects(@recorded.all, chain, start, start) and takes_any(chain, @relations)
}

// Returns a shortest chain that has a relation. After its last one, it can only take "same as".
fn Strata.rising_chain(self, from: Size, to: Size) -> List<Size>? {
  require from < @count() and to < @count()
  claim if result is some(found) {
    connects(@recorded.all, found, from, to) and takes_any(found, @relations)
  }

  claim if @puts_below(from, to) { result is not none }

  (up, across) = (@recorded.search([from]), @same.search([to]))
  closing = @relations.filter(link => {
    across.visits[link.to] is not none and up.visits[link.from] is not none
  })

  prove every route: Route {
    if connects(@recorded.all, route.chain, from, to) and takes_any(route.chain, @relations) {
      closing.size > 0
    }
  } by {
    spec at = chains.last_taken(route.chain, @relations)
    chains.misses_nothing(up, 0, route.chain[..at])
    prove is_chain(@same.all, route.chain[at..])
    chains.misses_nothing(across, 0, route.chain[at..].reversed())
  }

  last = try closing.min_by(link => {
    (up.visits[link.from]?.steps else 0) + (across.visits[link.to]?.steps else 0)
  })

  before = up.chain_to(last.from) else panic("the search reached it")
  after = across.chain_to(last.to) else panic("the search reached it")
  proof chains.chain_turns_round(@same.all, after)
  before + after.reversed()
}

// Returns a shortest loop that begins and ends at this context.
pub fn Strata.loop_through(self, context: Size) -> List<Size>? {
  require context < @count()
  claim if result is some(found) { @is_loop(found, context) }
  claim if @puts_below(context, context) { result is not none }

  proof within_group(self, context, context)
  if @looped[context] { @rising_chain(context, context) } else { none }
}

// Returns a shortest loop that begins with this step, which a "same as" may take either way.
pub fn Strata.loop_along(self, step: Step) -> List<Size>? {
  require match step {
    :above(link) => @relations.has(link)
    :same(link) => @same.all.has(link)
  }

  claim if step is :above(link) {
    (if leads_to(@recorded.all, link.to, link.from) { result is not none })
      and if result is some(found) { @is_loop(found, link.from) and found[1] == link.to }
  }

  // The rest of the loop has a relation, so this step can be the "same as".
  claim if step is :same(link) {
    (if @puts_below(link.from, link.from) { result is not none })
      and if result is some(found) {
        found.size > 1
          and @is_loop(found, found[0])
          and takes_any(found[1..], @relations)
          and [link, link.reversed()].has(Link { from: found[0], to: found[1] })
      }
  }

  match step {
    :above(link) => [link.from] + try @recorded.chain(link.to, link.from)
    :same(link) => {
      proof same_stays_in_group(self, link)
      (back, there) = (try @rising_chain(link.to, link.from), try @rising_chain(link.from, link.to))
      (start, rest) = if there.size < back.size { (link.to, there) } else { (link.from, back) }
      [start] + rest
    }
  }
}

// The steps that are in the same contradiction as this loop, but aren't in the loop. Where one of
// its links is recorded both ways, the loop is taken to have the relation.
pub fn Strata.steps_beside(self, found: [Size]) -> List<Step> {
  require found.size > 0 and found[0] < @count()
  claim every step in result {
    match step {
      :above(link) => @relations.has(link)
      :same(link) => @same.all.has(link) and link.from <= link.to
    }
  }

  // The harm: showing one loop never hides a step that's only in another.
  claim every link in @relations {
    result.has(:above(link)) == (@shares_contradiction(found[0], link) and not takes(found, link))
  }

  claim every link in @same.all {
    if link.from <= link.to {
      result.has(:same(link))
        == (@shares_contradiction(found[0], link)
          and not @takes_same(found, link)
          and not @takes_same(found, link.reversed()))
    }
  }

  group = @groups[found[0]]
  links = links_in(found)
  prove every link in @recorded.all {
    @shares_contradiction(found[0], link) == lies_in(@groups, link, group)
  } by {
    ranking.leads_no_lower(@groups, @recorded.all, found[0], link.from)
    ranking.leads_no_lower(@groups, @recorded.all, link.to, found[0])
  }

  prove every link in @same.all { @groups[link.from] == @groups[link.to] } by {
    same_stays_in_group(self, link)
  }

  relations = @relations.filter(link => @groups[link.from] == group and @groups[link.to] == group)
  beside = relations.filter(link => not links.has(link)).map(link => Step.above(link))
  pairs = @same.all.filter(link => link.from <= link.to and @groups[link.from] == group)
  if pairs.is_empty() { return beside }

  pairs_taken = links.difference(Set.of(relations))
  left_out =
    pairs.filter(link => not pairs_taken.has(link) and not pairs_taken.has(link.reversed()))
  beside + left_out.map(link => Step.same(link))
}

fn links_in(chain: [Size]) -> Set<Link> {
  claim every link: Link { result.has(link) == takes(chain, link) }

  var links = Set<Link>()
  for i in 1..chain.size { links.add(Link { from: chain[i - 1], to: chain[i] }) }
  links
}

pub spec fn Strata.shares_contradiction(self, context: Size, link: Link) -> Bool {
  leads_to(@recorded.all, context, link.from) and leads_to(@recorded.all, link.to, context)
}

pub spec fn Strata.takes_same(self, chain: [Size], link: Link) -> Bool {
  takes(chain, link) and not @relations.has(link)
}

// How one context stands to another, with the chain that says so.
pub type Order =
  | itself
  | one_deposit(List<Size>)  // from the second to the first
  | earlier(List<Size>)
  | later(List<Size>)
  | in_loop(List<Size>)   // from the first to the second and back
  | doubtful(List<Size>)  // one way only, but through a disputed step
  | unconnected

pub fn Strata.compare(self, a: Size, b: Size) -> Order {
  require a < @count() and b < @count()
  claim (result is :itself) == (a == b)
  claim (result is :one_deposit(_)) == (a != b and @are_one_deposit(a, b))
  claim (result is :earlier(_)) == @is_before(a, b)
  claim (result is :later(_)) == @is_before(b, a)
  claim if a != b and @puts_below(a, b) and @puts_below(b, a) {
    result is :in_loop(_) | :earlier(_) | :later(_)
  }

  claim if result is :one_deposit(chain) { connects(@same.all, chain, b, a) }
  claim if result is :earlier(chain) { connects(@recorded.all, chain, a, b) }
  claim if result is :later(chain) { connects(@recorded.all, chain, b, a) }
  claim if result is :earlier(chain) | :later(chain) {
    is_chain(@trusted.all, chain) and takes_any(chain, @relations)
  }

  claim if result is :in_loop(chain) { @is_loop(chain, a) and chain.has(b) }
  claim if result is :doubtful(chain) {
    (connects(@recorded.all, chain, a, b) or connects(@recorded.all, chain, b, a))
      and takes_any(chain, @relations)
  }

  // The harm: no chain speaks against an answer, unless it needs a disputed "same as".
  claim if result is :later(_) { not leads_to(@firm(), a, b) }
  claim if result is :earlier(_) { not leads_to(@firm(), b, a) }
  claim if result is :one_deposit(_) { not @puts_below(a, b) and not @puts_below(b, a) }
  claim if result is :unconnected {
    not leads_to(@recorded.all, a, b) and not leads_to(@recorded.all, b, a)
  }

  proof how_two_stand(self, a, b)
  proof how_two_stand(self, b, a)
  if a == b { return :itself }
  across = @same.chain(b, a)
  if across is some(chain) and not @looped[a] { return :one_deposit(chain) }
  if @trusted_chain(a, b) is some(chain) { return :earlier(chain) }
  if @trusted_chain(b, a) is some(chain) { return :later(chain) }
  if across is some(chain) { return :in_loop(@loop_across(a, b, chain)) }
  match (@recorded_chain(a, b), @recorded_chain(b, a)) {
    (some(there), some(back)) => :in_loop(there + back[1..])
    (some(chain), none) | (none, some(chain)) => :doubtful(chain)
    (none, none) => :unconnected
  }
}

fn Strata.trusted_chain(self, lower: Size, upper: Size) -> List<Size>? {
  require lower < @count() and upper < @count() and lower != upper
  proved require not @are_one_deposit(lower, upper)
  claim (result is not none) == @is_before(lower, upper)
  claim if result is some(found) {
    connects(@recorded.all, found, lower, upper)
      and is_chain(@trusted.all, found)
      and takes_any(found, @relations)
  }

  found = try @trusted.chain(lower, upper)
  proof rises_or_stays_in_deposit(self, found)
  found
}

fn Strata.recorded_chain(self, lower: Size, upper: Size) -> List<Size>? {
  require lower < @count() and upper < @count()
  proved require not leads_to(@same.all, lower, upper)
  claim (result is not none) == leads_to(@recorded.all, lower, upper)
  claim if result is some(found) {
    connects(@recorded.all, found, lower, upper) and takes_any(found, @relations)
  }

  found = try @recorded.chain(lower, upper)
  prove if not takes_any(found, @relations) { leads_to(@same.all, lower, upper) } by {
    chains.chain_leads(@same.all, found)
  }

  found
}

// A loop through two contexts that disputed "same as" steps join, which lead `back` from b to a.
// There and back by those alone wouldn't be a loop.
fn Strata.loop_across(self, a: Size, b: Size, back: [Size]) -> List<Size> {
  proved require connects(@same.all, back, b, a)
  claim @is_loop(result, a) and result.has(b)

  up = @rising_chain(a, b) else panic("they're in a loop")
  down = @rising_chain(b, a) else panic("they're in a loop")
  proof chains.chain_turns_round(@same.all, back)
  if up.size <= down.size { up + back[1..] } else { back.reversed() + down[1..] }
}
