import ./fixtures { small_site }
import ./model { Buried, Pair, Spot, site_size }

// 0 is at the bottom, and 3 at the top.
const column = [
  Pair { lower: 0, upper: 1 },
  Pair { lower: 1, upper: 2 },
  Pair { lower: 2, upper: 3 },
]

test "a find dates its own layer and those above, and none below or beside" {
  site = small_site(column, [Buried { spot: 1, year: -2 }])
  expect List.filled_by(5, at => site.earliest(at)) == [none, -2, -2, -2, none]
  expect site.evidence(3) == Evidence { find: 0, year: -2, chain: [1, 2, 3] }
}

test "an old find in a late layer doesn't make the layer older" {
  site = small_site(column, [Buried { spot: 2, year: -3 }, Buried { spot: 0, year: 1 }])
  expect site.evidence(2) == Evidence { find: 1, year: 1, chain: [0, 1, 2] }
}

test "of two finds with one date, the upper is cited" {
  site = small_site(column, [Buried { spot: 0, year: -1 }, Buried { spot: 2, year: -1 }])
  expect site.evidence(2) == Evidence { find: 1, year: -1, chain: [2] }
  expect site.evidence(3)?.chain == [2, 3] and site.evidence(1)?.chain == [0, 1]
}

test "a loop doesn't carry a find's date down" {
  site = small_site(column + [Pair { lower: 2, upper: 0 }], [Buried { spot: 2, year: -1 }])
  expect List.filled_by(4, at => site.earliest(at)) == [none, none, -1, -1]
  expect site.uncounted_find(1) == 0 and site.uncounted_find(3) is none
}

test "the dates agree with the model" (drawn: List<Pair>, mistakes: Spot, finds: List<Buried>) {
  pairs = model.mostly_consistent(drawn, mistakes)
  site = small_site(pairs, finds)
  for spot in 0..site_size {
    expected = model.earliest(model.undisputed(pairs), finds, spot)
    expect site.earliest(spot).map(year => Int(year)) == expected
    expect (site.uncounted_find(spot) is none) == (model.earliest(pairs, finds, spot) == expected)
    if site.evidence(spot) is some(evidence) {
      expect model.is_recorded_chain(pairs, evidence.chain)
      expect evidence.chain.first() == finds[evidence.find].spot and evidence.chain.last() == spot
    }
  }
}
