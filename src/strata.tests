import ./model { Pair, Spot, site_size }

fn strata_of(pairs: [Pair]) -> Strata {
  Strata(site_size, pairs.map(pair => Link { from: pair.lower, to: pair.upper }))
}

fn upward(pairs: [(Size, Size)]) -> Strata {
  Strata(site_size, pairs.map(((from, to)) => Link { from, to }))
}

test "two layers under one floor are both earlier than it, and aren't in order themselves" {
  strata = upward([(1, 0), (2, 0)])
  expect strata.search_down(0).visits[..3].map(visit => visit?.steps) == [0, 1, 1]
  expect strata.search_up(1).visits[2] is none and strata.search_down(1).visits[2] is none
}

test "a loop is found, and the relations outside it are still trusted" {
  strata = upward([(0, 1), (1, 2), (2, 3), (3, 1), (3, 4), (5, 5)])
  expect strata.tangles() == [[1, 2, 3], [5]]
  expect strata.loop_through(2) == [2, 3, 1, 2] and strata.loop_through(5) == [5, 5]
  expect strata.loop_through(0) is none
  expect strata.trusted.all == [Link { from: 0, to: 1 }, Link { from: 3, to: 4 }]
}

test "the shortest loop is the one that's shown" {
  expect upward([(0, 1), (1, 2), (2, 3), (3, 0), (2, 0)]).loop_through(0) == [0, 1, 2, 0]
}

test "what's earlier and later agrees with the model" (drawn: List<Pair>, mistakes: Spot) {
  pairs = model.mostly_consistent(drawn, mistakes)
  strata = strata_of(pairs)
  undisputed = model.undisputed(pairs)
  expect strata.trusted.all == undisputed.map(pair => Link { from: pair.lower, to: pair.upper })
  for a in 0..site_size {
    (up, down) = (strata.search_up(a), strata.search_down(a))
    for b in 0..site_size {
      expect (up.visits[b] is not none) == (a == b or model.leads_up(undisputed, a, b))
      expect (down.visits[b] is not none) == (a == b or model.leads_up(undisputed, b, a))
    }
  }
}

test "the tangles agree with the model" (drawn: List<Pair>, mistakes: Spot) {
  pairs = model.mostly_consistent(drawn, mistakes)
  tangles = strata_of(pairs).tangles()
  for a in 0..site_size {
    for b in 0..site_size {
      is_tangled = model.leads_up(pairs, a, b) and model.leads_up(pairs, b, a)
      expect tangles.count(tangle => tangle.has(a) and tangle.has(b))
        == if is_tangled { 1 } else { 0 }
    }
  }
}

test "a comparison agrees with the model" (drawn: List<Pair>, mistakes: Spot, a: Spot, b: Spot) {
  pairs = model.mostly_consistent(drawn, mistakes)
  (up, down) = (model.leads_up(pairs, a, b), model.leads_up(pairs, b, a))
  undisputed = model.undisputed(pairs)
  is_sure = model.leads_up(undisputed, a, b) or model.leads_up(undisputed, b, a)
  match strata_of(pairs).compare(a, b) {
    :same => expect a == b
    :earlier(chain) => expect up and is_sure and model.is_recorded_chain(undisputed, chain)
    :later(chain) => expect down and is_sure and model.is_recorded_chain(undisputed, chain)
    :doubtful(chain) => expect up != down and not is_sure and model.is_recorded_chain(pairs, chain)
    :in_loop(chain) => {
      expect up and down and model.is_recorded_chain(pairs, chain)
      expect chain.first() == a and chain.has(b) and chain.last() == a
    }
    :unconnected => expect not up and not down
  }
}
