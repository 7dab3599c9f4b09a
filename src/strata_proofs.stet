// Why the groups and the levels stand for what the chains say.
part of strata

// A trusted "same as" is in no loop, so it can't be what puts a relation in one.
proof fn relations_stand_alone(
  relations: [Link],
  trusted_same: [Link],
  groups: [Size],
  levels: [Size],
  link: Link,
) {
  require relations.has(link) and groups.size == levels.size
  require never_falls(groups, relations + trusted_same)
  require never_falls(levels, relations + trusted_same)
    and are_joined(levels, relations + trusted_same)
  require every step in trusted_same {
    every relation in relations { not lies_in(groups, relation, groups[step.from]) }
  }

  claim rises(levels, link) != leads_to(relations, link.to, link.from)

  ranking.leads_no_lower(levels, relations, link.to, link.from)
  if levels[link.from] == levels[link.to] {
    ranking.leads_no_lower(groups, relations + trusted_same, link.to, link.from)
    ranking.leads_within_rank(groups, relations + trusted_same, relations, link.to, link.from)
  }
}

// In a looped group, the records put each context below every one, and in another group below none.
proof fn within_group(strata: Strata, a: Size, b: Size) {
  require a < strata.count() and b < strata.count() and strata.groups[a] == strata.groups[b]
  claim strata.looped[a] == strata.looped[b]
  claim strata.puts_below(a, b) == strata.looped[a] and strata.puts_below(a, a) == strata.looped[a]

  ranking.leads_by_within_rank(strata.groups, strata.recorded.all, strata.relations, a, b)
}

proof fn same_stays_in_group(strata: Strata, link: Link) {
  require strata.same.all.has(link)
  claim lies_in(strata.groups, link, strata.groups[link.from])
    and strata.same.all.has(link.reversed())
  claim strata.looped[link.from] == strata.looped[link.to]
  claim strata.puts_below(link.from, link.from) == strata.looped[link.from]
  claim strata.puts_below(link.to, link.to) == strata.looped[link.from]
  claim strata.puts_below(link.from, link.to) == strata.looped[link.from]
  claim strata.puts_below(link.to, link.from) == strata.looped[link.from]

  within_group(strata, link.from, link.to)
  within_group(strata, link.to, link.from)
}

// A trusted step is a relation that rises, or else a "same as" that doesn't.
proof fn trusted_steps(strata: Strata) {
  claim every link in strata.trusted.all {
    strata.recorded.all.has(link) and rises(strata.levels, link) == strata.relations.has(link)
  }
}

// So a trusted chain rises if it has a relation, and otherwise stays in one deposit.
proof fn rises_or_stays_in_deposit(strata: Strata, chain: [Size]) {
  require is_chain(strata.trusted.all, chain) and chain[0] < strata.count()
  claim is_chain(strata.recorded.all, chain) and chain[chain.size - 1] < strata.count()
  claim takes_any(chain, strata.relations)
    == (strata.levels[chain[0]] < strata.levels[chain[chain.size - 1]])
  claim if chain.size > 1 and not takes_any(chain, strata.relations) {
    strata.are_one_deposit(chain[0], chain[chain.size - 1])
  }

  trusted_steps(strata)
  ranking.keeps_rank(strata.levels, strata.trusted.all, chain)
  if chain.size > 1 and not takes_any(chain, strata.relations) {
    prove is_chain(strata.same.all, chain)
    within_group(strata, chain[0], chain[0])
  }
}

// "Same as" works both ways, and is trusted throughout a deposit or nowhere in it.
pub proof fn same_joins(strata: Strata, a: Size, b: Size) {
  require a < strata.count() and b < strata.count() and leads_to(strata.same.all, a, b)
  claim leads_to(strata.same.all, b, a)
  claim strata.looped[a] == strata.looped[b] and strata.are_one_deposit(a, b) != strata.looped[a]
  claim strata.puts_below(a, b) == strata.looped[a] and strata.puts_below(b, a) == strata.looped[a]
  claim if strata.are_one_deposit(a, b) {
    strata.are_one_deposit(b, a)
      and leads_to(strata.trusted.all, a, b)
      and leads_to(strata.trusted.all, b, a)
      and strata.levels[a] == strata.levels[b]
  }

  chains.leads_back(strata.same.all, strata.same.all, a, b)
  prove never_falls(strata.groups, strata.same.all)
  ranking.leads_no_lower(strata.groups, strata.same.all, a, b)
  ranking.leads_no_lower(strata.groups, strata.same.all, b, a)
  within_group(strata, a, b)
  within_group(strata, b, a)
  if not strata.looped[a] {
    prove every link in strata.same.all {
      if lies_in(strata.groups, link, strata.groups[a]) { strata.trusted.all.has(link) }
    } by {
      within_group(strata, a, link.from)
    }

    ranking.leads_within_rank(strata.groups, strata.same.all, strata.trusted.all, a, b)
    ranking.leads_within_rank(strata.groups, strata.same.all, strata.trusted.all, b, a)
    ranking.leads_no_lower(strata.levels, strata.trusted.all, a, b)
    ranking.leads_no_lower(strata.levels, strata.trusted.all, b, a)
  }
}

// Of the contexts that trusted steps lead to, the later ones are just those on a higher level.
pub proof fn before_is_lower(strata: Strata, a: Size, b: Size) {
  require a < strata.count() and b < strata.count()
  claim strata.is_before(a, b)
    == (leads_to(strata.trusted.all, a, b) and strata.levels[a] != strata.levels[b])
  claim if leads_to(strata.trusted.all, a, b) { strata.levels[a] <= strata.levels[b] }

  ranking.leads_no_lower(strata.levels, strata.trusted.all, a, b)
  prove every route: Route {
    if connects(strata.trusted.all, route.chain, a, b) {
      takes_any(route.chain, strata.relations) == (strata.levels[a] < strata.levels[b])
    }
  } by {
    rises_or_stays_in_deposit(strata, route.chain)
  }
}

// The same on either side.
pub proof fn beyond_is_off_level(strata: Strata, side: Side, near: Size, far: Size) {
  require near < strata.count() and far < strata.count()
  claim strata.is_beyond(side, near, far)
    == (strata.leads_toward(side, near, far) and strata.levels[near] != strata.levels[far])
  claim if strata.leads_toward(side, near, far) {
    strata.level_toward(side, near) <= strata.level_toward(side, far)
  }

  before_is_lower(strata, near, far)
  before_is_lower(strata, far, near)
}

// A way down is a way up, read backward.
proof fn links_lead_toward(strata: Strata, side: Side, near: Size, far: Size) {
  claim leads_to(strata.links_toward(side).all, near, far) == strata.leads_toward(side, near, far)

  chains.leads_back(strata.trusted.all, strata.trusted_downward.all, far, near)
}

// What a comparison needs to know before it looks for any chain.
proof fn how_two_stand(strata: Strata, a: Size, b: Size) {
  require a < strata.count() and b < strata.count()
  claim if strata.is_before(a, b) {
    a != b
      and not strata.is_before(b, a)
      and not leads_to(strata.firm(), b, a)
      and not strata.are_one_deposit(a, b)
      and not strata.are_one_deposit(b, a)
  }

  claim leads_to(strata.same.all, a, b) == leads_to(strata.same.all, b, a)
  claim if leads_to(strata.same.all, a, b) {
    strata.are_one_deposit(a, b) != strata.looped[a]
      and strata.looped[a] == strata.looped[b]
      and strata.puts_below(a, b) == strata.looped[a]
  }

  claim if strata.puts_below(a, b) { leads_to(strata.recorded.all, a, b) }

  before_is_lower(strata, a, b)
  before_is_lower(strata, b, a)
  ranking.leads_no_lower(strata.levels, strata.firm(), b, a)
  if leads_to(strata.same.all, a, b) { same_joins(strata, a, b) }
  if leads_to(strata.same.all, b, a) { same_joins(strata, b, a) }
}

// If trusted steps lead from one context to another, then nothing puts the second below the first,
// unless it needs a disputed "same as".
pub proof fn trusted_is_uncontradicted(strata: Strata, up: [Size], from: Size, to: Size) {
  require from < strata.count() and connects(strata.trusted.all, up, from, to) and from != to
  claim not leads_by(strata.firm(), strata.relations, to, from)

  rises_or_stays_in_deposit(strata, up)
  if takes_any(up, strata.relations) {
    // The level rises on the way up, so it would have to fall on the way back.
    prove never_falls(strata.levels, strata.firm())
    ranking.leads_no_lower(strata.levels, strata.firm(), to, from)
  } else {
    // They're one deposit, so they're in no loop.
    same_joins(strata, from, to)
    prove every route: Route {
      if connects(strata.firm(), route.chain, to, from) {
        connects(strata.recorded.all, route.chain, to, from)
      }
    }
  }
}

// Which relations are trusted doesn't depend on any "same as".
pub proof fn stays_trusted(alone: Strata, tied: Strata, a: Size, b: Size) {
  require alone.relations == tied.relations
  require every link: Link { not alone.same.all.has(link) }
  claim every link in alone.trusted.all { tied.trusted.all.has(link) }
  claim if alone.is_before(a, b) { tied.is_before(a, b) }

  prove every route: Route {
    if is_chain(alone.trusted.all, route.chain) { is_chain(tied.trusted.all, route.chain) }
  }
}
