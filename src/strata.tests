import ./digs { Dig, Sketch, site_size }
import ./model { Model, Verdict }

fn strata_of(dig: Dig) -> Strata {
  Strata(
    dig.layers.size,
    dig.relations.map(pair => Link { from: pair.lower, to: pair.upper }),
    dig.twins.map(row => Link { from: row.first, to: row.second }),
  )
}

fn links_of(pairs: [(Size, Size)]) -> List<Link> { pairs.map(((from, to)) => Link { from, to }) }

fn upward(pairs: [(Size, Size)], same: [(Size, Size)] = []) -> Strata {
  Strata(site_size, links_of(pairs), links_of(same))
}

test "two layers under one floor are both earlier than it, and aren't in order themselves" {
  strata = upward([(1, 0), (2, 0)])
  expect strata.search_toward(:below, 0).visits[..3].map(visit => visit?.steps) == [0, 1, 1]
  expect strata.search_toward(:above, 1).visits[2] is none
    and strata.search_toward(:below, 1).visits[2] is none
}

test "a loop is found, and the relations outside it are still trusted" {
  strata = upward([(0, 1), (1, 2), (2, 3), (3, 1), (3, 4), (5, 5)])
  expect strata.contradictions() == [[1, 2, 3], [5]]
  expect strata.loop_through(2) == [2, 3, 1, 2] and strata.loop_through(5) == [5, 5]
  expect strata.loop_through(0) is none
  expect strata.trusted.all == [Link { from: 0, to: 1 }, Link { from: 3, to: 4 }]
}

test "the shortest loop is the one that's shown" {
  expect upward([(0, 1), (1, 2), (2, 3), (3, 0), (2, 0)]).loop_through(0) == [0, 1, 2, 0]
}

test "a ring of same-as steps is one deposit, and no loop" {
  strata = upward([(0, 1), (3, 4)], [(1, 2), (2, 3), (1, 3)])
  expect strata.contradictions().is_empty() and strata.loop_through(1) is none
  expect strata.compare(1, 2) == :one_deposit([2, 1])
  expect strata.compare(0, 4) == :earlier([0, 1, 3, 4])
}

test "a wrong same-as is set aside, and the relations in its loop aren't" {
  strata = upward([(0, 1), (1, 2)], [(0, 2)])
  expect strata.contradictions() == [[0, 1, 2]] and strata.trusted.all == strata.relations
  expect strata.compare(2, 0) == :later([0, 1, 2])
}

test "a loop may take one same-as both ways" {
  strata = upward([(1, 2), (2, 1)], [(0, 1)])
  expect strata.loop_through(0) == [0, 1, 2, 1, 0] and strata.trusted.all.is_empty()
  expect strata.compare(0, 1) == :in_loop([0, 1, 2, 1, 0])
}

test "a same-as isn't hidden by relations between its two contexts" {
  strata = upward([(0, 1), (1, 0)], [(0, 1)])
  expect strata.steps_beside([0, 1, 0]) == [:same(Link { from: 0, to: 1 })]
  expect upward([(0, 1)], [(0, 1)]).steps_beside([0, 1, 0]).is_empty()
}

test "what's earlier and later agrees with the model" (sketch: Sketch) {
  for dig in sketch.digs() {
    (strata, expected) = (strata_of(dig), Model(dig))
    expect strata.trusted.all
      == strata.relations.filter(link => expected.trusted.has(link.from, link.to))
        + strata.same.all.filter(link => expected.trusted.twins.has((link.from, link.to)))
    for a in expected.spots() {
      (up, down) = (strata.search_toward(:above, a), strata.search_toward(:below, a))
      for b in expected.spots() {
        expect (up.visits[b] is not none) == expected.trusted.leads(a, b)
        expect (down.visits[b] is not none) == expected.trusted.leads(b, a)
      }
    }
  }
}

test "two contexts of one deposit, or in a loop, can both be the latest of a set" {
  strata = upward([(2, 1), (3, 4), (4, 3)], [(0, 1)])
  expect strata.nearest_of(:below, [2, 0]) == Set.of([Size(0)])
  expect strata.nearest_of(:below, [0, 1, 2, 3, 4]) == Set.of([Size(0), 1, 3, 4])
  expect strata.nearest_of(:above, [0, 1, 2, 3, 4]) == Set.of([Size(2), 3, 4])
  expect strata.nearest_of(:below, []).is_empty()
}

test "the latest and earliest of any contexts agree with the model" (
  sketch: Sketch,
  choices: List<u8>,
) {
  for dig in sketch.digs() {
    (strata, trusted) = (strata_of(dig), Model(dig).trusted)
    chosen = choices.map(choice => Size(Int(choice) % dig.layers.size))
    expect strata.nearest_of(:below, chosen)
      == Set.of(chosen.filter(spot => not chosen.any(other => trusted.leads_up(spot, other))))
    expect strata.nearest_of(:above, chosen)
      == Set.of(chosen.filter(spot => not chosen.any(other => trusted.leads_up(other, spot))))
  }
}

test "the contradictions and the shortest loops agree with the model" (sketch: Sketch) {
  for dig in sketch.digs() {
    (strata, expected) = (strata_of(dig), Model(dig))
    expect strata.contradictions() == expected.contradictions()
    for spot in expected.spots() {
      found = strata.loop_through(spot)
      expect found.map(chain => chain.size - 1) == expected.recorded.steps[spot][spot]
      if found is some(chain) { expect expected.recorded.is_chain_up(chain, spot, spot) }
    }
  }
}

test "a comparison agrees with the model" (sketch: Sketch, choice: u8) {
  for dig in sketch.digs() {
    (strata, expected) = (strata_of(dig), Model(dig))
    a = Int(choice) % dig.layers.size
    for b in expected.spots() {
      (verdict, chain): (Verdict, List<Size>) = match strata.compare(a, b) {
        :itself => (:itself, [])
        :one_deposit(steps) => (:one_deposit, steps)
        :earlier(steps) => (:earlier, steps)
        :later(steps) => (:later, steps)
        :in_loop(steps) => (:in_loop, steps)
        :doubtful(steps) => (:doubtful, steps)
        :unconnected => (:unconnected, [])
      }

      expect verdict == expected.verdict(a, b) and expected.supports_verdict(chain, a, b)
    }
  }
}
