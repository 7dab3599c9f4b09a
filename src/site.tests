import ./fixtures { small_site }
import ./digs { Buried, Dig, Pair, Sketch }
import ./model { Model, Witness }

// 0 is at the bottom, and 3 at the top.
const column = [
  Pair { lower: 0, upper: 1 },
  Pair { lower: 1, upper: 2 },
  Pair { lower: 2, upper: 3 },
]

test "a find dates its own layer and those above, and none below or beside" {
  site = small_site(column, [Buried { spot: 1, year: -2 }])
  expect List.filled_by(5, at => site.earliest(at)) == [none, -2, -2, -2, none]
  expect site.evidence(3) == Evidence { source: :find(0), year: -2, chain: [1, 2, 3] }
}

test "an old find in a late layer doesn't make the layer older" {
  site = small_site(column, [Buried { spot: 2, year: -3 }, Buried { spot: 0, year: 1 }])
  expect site.evidence(2) == Evidence { source: :find(1), year: 1, chain: [0, 1, 2] }
}

test "of two finds with one date, the upper is cited" {
  site = small_site(column, [Buried { spot: 0, year: -1 }, Buried { spot: 2, year: -1 }])
  expect site.evidence(2) == Evidence { source: :find(1), year: -1, chain: [2] }
  expect site.evidence(3)?.chain == [2, 3] and site.evidence(1)?.chain == [0, 1]
}

test "a loop doesn't carry a find's date down" {
  site = small_site(column + [Pair { lower: 2, upper: 0 }], [Buried { spot: 2, year: -1 }])
  expect List.filled_by(4, at => site.earliest(at)) == [none, none, -1, -1]
  expect site.uncounted(1) == :find(0) and site.uncounted(3) is none
}

test "of the finds that a loop holds back, the latest is named" {
  finds = [Buried { spot: 0, year: -2 }, Buried { spot: 2, year: 1 }, Buried { spot: 0, year: -1 }]
  site = small_site(column + [Pair { lower: 2, upper: 0 }], finds)
  expect site.uncounted(1) == :find(1)
}

test "no same-as, right or wrong, loses an order or makes a date earlier" (
  sketch: Sketch,
  choice: u8,
) {
  for dig in sketch.tied_digs() {
    (tied, alone) = (fixtures.site_of(dig), fixtures.site_of(Dig { ..dig, twins: [] }))
    here = choice % dig.layers.size
    for other in 0..dig.layers.size {
      if alone.earliest(other) is some(year) {
        expect tied.earliest(other) is some(limit) and limit >= year
      }

      if alone.strata.compare(here, other) is :earlier(_) {
        expect tied.strata.compare(here, other) is :earlier(_)
      }
    }
  }
}

fn witness_of(expected: Model, source: Source) -> Witness {
  match source {
    :find(at) => expected.thing_witness(at)
    :range(spot) => expected.range_witness(spot)
  }
}

test "the dates, and what is named for them, agree with the model" (sketch: Sketch) {
  for dig in sketch.digs() {
    (site, expected) = (fixtures.site_of(dig), Model(dig))
    for spot in expected.spots() {
      expect site.earliest(spot).map(year => Int(year)) == expected.earliest(spot)
      if site.evidence(spot) is some(evidence) {
        cited = witness_of(expected, evidence.source)
        expect expected.citable(spot).has(cited)
        expect expected.trusted.is_chain(evidence.chain, cited.spot, spot)
      } else {
        expect expected.citable(spot).is_empty()
      }

      if site.uncounted(spot) is some(source) {
        expect expected.uncounted(spot).has(witness_of(expected, source))
      } else {
        expect expected.uncounted(spot).is_empty()
      }
    }
  }
}
