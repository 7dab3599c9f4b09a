// A slow, plain model of the rules, for the other tests to compare with. It's written from the
// words of SPEC.md and NOTES.md, and calls none of the program's code.
import ./digs { Dig, Relation, Twins }

// For each lower and upper layer, the fewest steps in a chain between them. `ways` is for any
// chain, even one of no steps, and `steps` for one that has a "lies above".
pub data Reach { twins: Set<(Size, Size)>, ways: List<List<Int?>>, steps: List<List<Int?>> }

fn Reach.new(size: Size, relations: [Relation], rows: [Twins]) -> Reach {
  twins = Set.of(rows.flat_map(row => [(row.first, row.second), (row.second, row.first)]))
  var ways = List.filled(size, List<Int?>.filled(size, none))
  var steps = copy ways
  for relation in relations { ways[relation.lower][relation.upper] = 1 }
  for (first, second) in twins { ways[first][second] = 1 }
  for spot in 0..size { ways[spot][spot] = 0 }
  for middle in 0..size {
    for lower in 0..size {
      first = ways[lower][middle] else continue
      for upper in 0..size {
        second = ways[middle][upper] else continue
        ways[lower][upper] = min(first + second, ways[lower][upper] else Int.max_value())
      }
    }
  }

  for relation in relations {
    for lower in 0..size {
      first = ways[lower][relation.lower] else continue
      for upper in 0..size {
        second = ways[relation.upper][upper] else continue
        steps[lower][upper] = min(first + 1 + second, steps[lower][upper] else Int.max_value())
      }
    }
  }

  Reach { twins, ways, steps }
}

pub fn Reach.leads(self, from: Size, to: Size) -> Bool { @ways[from][to] is not none }

pub fn Reach.leads_up(self, lower: Size, upper: Size) -> Bool { @steps[lower][upper] is not none }

// Whether one "lies above" joins them.
pub fn Reach.has(self, lower: Size, upper: Size) -> Bool { @steps[lower][upper] == 1 }

// Whether the chain leads from `lower` to `upper`, by one of the steps each time.
pub fn Reach.is_chain(self, chain: [Size], lower: Size, upper: Size) -> Bool {
  for i in 1..chain.size {
    if not @has(chain[i - 1], chain[i]) and not @twins.has((chain[i - 1], chain[i])) {
      return false
    }
  }

  chain.first() == lower and chain.last() == upper
}

// The same, for a chain that has a "lies above".
pub fn Reach.is_chain_up(self, chain: [Size], lower: Size, upper: Size) -> Bool {
  for i in 1..chain.size {
    if @has(chain[i - 1], chain[i]) { return @is_chain(chain, lower, upper) }
  }

  false
}

// `deposits` has just the trusted "same as" steps.
pub data Model { dig: Dig, recorded: Reach, trusted: Reach, deposits: Reach }

pub fn Model.new(dig: Dig) -> Model {
  size = dig.layers.size
  (recorded, seen) = (Reach(size, dig.relations, dig.twins), Reach(size, dig.relations, []))
  relations = dig.relations.filter(relation => not seen.leads_up(relation.upper, relation.lower))
  twins = dig.twins.filter(row => {
    not recorded.leads_up(row.first, row.first) and not recorded.leads_up(row.second, row.second)
  })

  Model { dig, recorded, trusted: Reach(size, relations, twins), deposits: Reach(size, [], twins) }
}

pub fn Model.spots(self) -> List<Size> { List.filled_by(@dig.layers.size, at => Size(at)) }

pub fn Model.rest_of_deposit(self, spot: Size) -> List<Size> {
  @spots().filter(other => other != spot and @deposits.leads(spot, other))
}

// The layers that a page lists as "↑ above". Unless it shows all, it leaves out each that can also
// be reached from another of them, going up.
pub fn Model.listed_above(self, spot: Size, shows_all: Bool) -> List<Size> {
  direct = @spots().filter(other => @trusted.has(spot, other))
  direct.filter(upper => shows_all or not direct.any(other => @trusted.leads_up(other, upper)))
}

pub fn Model.listed_below(self, spot: Size, shows_all: Bool) -> List<Size> {
  direct = @spots().filter(other => @trusted.has(other, spot))
  direct.filter(lower => shows_all or not direct.any(other => @trusted.leads_up(lower, other)))
}

// How many layers a page lists above this one, and how many must be later. Or the same downward.
pub fn Model.counts_beyond(self, spot: Size, is_up: Bool, shows_all: Bool) -> (Size, Size) {
  if is_up {
    (@listed_above(spot, shows_all).size, @spots().count(other => @trusted.leads_up(spot, other)))
  } else {
    (@listed_below(spot, shows_all).size, @spots().count(other => @trusted.leads_up(other, spot)))
  }
}

pub fn Model.is_disputed_pair(self, a: Size, b: Size) -> Bool {
  @recorded.twins.has((a, b)) and not @trusted.twins.has((a, b))
}

// The groups of layers that are each above the others, by their lowest numbers.
pub fn Model.contradictions(self) -> List<List<Size>> {
  var contradictions = List<List<Size>>()
  for a in @spots() {
    contradiction = @spots().filter(b => @recorded.leads_up(a, b) and @recorded.leads_up(b, a))
    if contradiction.first() == a { contradictions.push(contradiction) }
  }

  contradictions
}

pub type Verdict = itself | one_deposit | earlier | later | in_loop | doubtful | unconnected

pub fn Model.verdict(self, a: Size, b: Size) -> Verdict {
  if a == b { return :itself }
  if @deposits.leads(a, b) { return :one_deposit }
  if @trusted.leads_up(a, b) { return :earlier }
  if @trusted.leads_up(b, a) { return :later }
  (up, down) = (@recorded.leads_up(a, b), @recorded.leads_up(b, a))
  if up and down { :in_loop } else if up or down { :doubtful } else { :unconnected }
}

// Whether this chain bears out the verdict on two layers.
pub fn Model.supports_verdict(self, chain: [Size], a: Size, b: Size) -> Bool {
  match @verdict(a, b) {
    :itself | :unconnected => chain.is_empty()
    :one_deposit => @deposits.is_chain(chain, b, a)
    :earlier => @trusted.is_chain_up(chain, a, b)
    :later => @trusted.is_chain_up(chain, b, a)
    :in_loop => @recorded.is_chain_up(chain, a, a) and chain.has(b)
    :doubtful => @recorded.is_chain_up(chain, a, b) or @recorded.is_chain_up(chain, b, a)
  }
}

// What may date a layer: one of the things, or with none, the range of the layer at `spot`.
pub data Witness { thing: Size?, spot: Size, from: Int? }

pub fn Model.thing_witness(self, at: Size) -> Witness {
  Witness { thing: at, spot: @dig.things[at].spot, from: @dig.things[at].from }
}

pub fn Model.range_witness(self, spot: Size) -> Witness {
  Witness { thing: none, spot, from: @dig.layers[spot].from }
}

// The things and ranges in a deposit or below it that tie for the latest date. A range gives way to
// a thing in its own layer.
fn Model.latest(self, reach: Reach, spot: Size) -> List<Witness> {
  all = List.filled_by(@dig.things.size, at => @thing_witness(at))
    + @spots().map(other => @range_witness(other))
  beneath = all.filter(witness => reach.leads(witness.spot, spot))
  latest = beneath.filter_map(witness => witness.from).max() else return []
  tied = beneath.filter(witness => witness.from == latest)
  tied.filter(witness => {
    witness.thing is not none or tied.count(other => other.spot == witness.spot) == 1
  })
}

pub fn Model.earliest(self, spot: Size) -> Int? { (try @latest(@trusted, spot).first()).from }

// What may be cited for a layer's date: the latest, unless another lies above or is its own.
pub fn Model.citable(self, spot: Size) -> List<Witness> {
  tied = @latest(@trusted, spot)
  own = tied.filter(witness => witness.spot == spot)
  if not own.is_empty() { return own }
  tied.filter(witness => not tied.any(other => @trusted.leads_up(witness.spot, other.spot)))
}

// What may be named as not counted: the latest, if they'd have changed the date.
pub fn Model.uncounted(self, spot: Size) -> List<Witness> {
  counted = @earliest(spot)
  @latest(@recorded, spot).filter(witness => witness.from != counted)
}

// The invented digs have only one letter that isn't ASCII.
pub fn without_case(name: Str) -> Text { name.lower_ascii().replace("Ö", "ö") }

// The layers that are in this trench and hold this kind of thing. None stands for any.
pub fn Model.passing(self, trench: Str?, kind: Str?) -> List<Size> {
  @spots().filter(spot => {
    is_called(@dig.layers[spot].trench, trench)
      and (kind is none
        or @dig.things.any(thing => thing.spot == spot and is_called(thing.kind, kind)))
  })
}

fn is_called(name: Str, wanted: Str?) -> Bool {
  without_case(name) == without_case(wanted else name)
}
