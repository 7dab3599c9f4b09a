// A slow, plain model of the rules, for the other tests to compare with. It's written from the
// words of SPEC.md and NOTES.md, and calls none of the program's code.

// With so few contexts, random relations often make chains, diamonds and loops.
pub const site_size = 7
pub type Spot = Int where 0 <= it < site_size
pub data Pair { lower: Spot, upper: Spot }

// Whether a chain of one relation or more leads up from `lower` to `upper`.
pub fn leads_up(pairs: [Pair], lower: Int, upper: Int) -> Bool {
  var is_above = List.filled(site_size, false)
  for _ in 0..site_size {
    for pair in pairs {
      if pair.lower == lower or is_above[pair.lower] { is_above[pair.upper] = true }
    }
  }

  is_above[upper]
}

pub fn undisputed(pairs: [Pair]) -> List<Pair> {
  pairs.filter(pair => not leads_up(pairs, pair.upper, pair.lower))
}

pub fn is_recorded_chain(pairs: [Pair], chain: [Size]) -> Bool {
  for i in 1..chain.size {
    if not pairs.any(pair => pair.lower == chain[i - 1] and pair.upper == chain[i]) { return false }
  }

  not chain.is_empty()
}

// Random relations are mostly loops, so this turns all but the first few the same way up.
pub fn mostly_consistent(pairs: [Pair], mistakes: Spot) -> List<Pair> {
  var kept = List<Pair>()
  for at, pair in pairs {
    if at < mistakes or pair.lower > pair.upper {
      kept.push(pair)
    } else if pair.lower < pair.upper {
      kept.push(Pair { lower: pair.upper, upper: pair.lower })
    }
  }

  kept
}

// With so few years, finds often tie.
pub type FewYears = Int where -3 <= it <= 2 and it != 0
pub data Buried { spot: Spot, year: FewYears? }

pub fn earliest(pairs: [Pair], finds: [Buried], spot: Int) -> Int? {
  beneath = finds.filter(find => find.spot == spot or leads_up(pairs, find.spot, spot))
  beneath.filter_map(find => find.year.map(year => Int(year))).max()
}
