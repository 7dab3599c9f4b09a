// A slow, plain model of the rules, for the other tests to compare with. It's written from the
// words of SPEC.md and NOTES.md, and calls none of the program's code.
import ./digs { Dig, Relation }

// For each lower and upper layer that are joined, the fewest relations that it takes. A layer is
// joined to itself only by a loop.
pub data Reach { steps: List<List<Int?>> }

fn Reach.new(size: Size, relations: [Relation]) -> Reach {
  var steps = List.filled(size, List<Int?>.filled(size, none))
  for relation in relations { steps[relation.lower][relation.upper] = 1 }
  for middle in 0..size {
    for lower in 0..size {
      first = steps[lower][middle] else continue
      for upper in 0..size {
        second = steps[middle][upper] else continue
        steps[lower][upper] = min(first + second, steps[lower][upper] else Int.max_value())
      }
    }
  }

  Reach { steps }
}

pub fn Reach.leads_up(self, lower: Size, upper: Size) -> Bool { @steps[lower][upper] is not none }

pub fn Reach.has(self, lower: Size, upper: Size) -> Bool { @steps[lower][upper] == 1 }

// Whether the chain leads up from `lower` to `upper`, by one of the relations at each step.
pub fn Reach.is_chain(self, chain: [Size], lower: Size, upper: Size) -> Bool {
  for i in 1..chain.size {
    if not @has(chain[i - 1], chain[i]) { return false }
  }

  chain.first() == lower and chain.last() == upper
}

pub data Model { dig: Dig, recorded: Reach, trusted: Reach }

pub fn Model.new(dig: Dig) -> Model {
  recorded = Reach(dig.layers.size, dig.relations)
  undisputed =
    dig.relations.filter(relation => not recorded.leads_up(relation.upper, relation.lower))
  Model { dig, recorded, trusted: Reach(dig.layers.size, undisputed) }
}

pub fn Model.spots(self) -> List<Size> { List.filled_by(@dig.layers.size, at => Size(at)) }

// The groups of layers that are each above the others, by their lowest numbers.
pub fn Model.tangles(self) -> List<List<Size>> {
  var tangles = List<List<Size>>()
  for a in @spots() {
    tangle = @spots().filter(b => @recorded.leads_up(a, b) and @recorded.leads_up(b, a))
    if tangle.first() == a { tangles.push(tangle) }
  }

  tangles
}

pub type Verdict = same | earlier | later | in_loop | doubtful | unconnected

pub fn Model.verdict(self, a: Size, b: Size) -> Verdict {
  if a == b { return :same }
  if @trusted.leads_up(a, b) { return :earlier }
  if @trusted.leads_up(b, a) { return :later }
  (up, down) = (@recorded.leads_up(a, b), @recorded.leads_up(b, a))
  if up and down { :in_loop } else if up or down { :doubtful } else { :unconnected }
}

// Whether this chain bears out the verdict on two layers.
pub fn Model.supports_verdict(self, chain: [Size], a: Size, b: Size) -> Bool {
  match @verdict(a, b) {
    :same | :unconnected => chain.is_empty()
    :earlier => @trusted.is_chain(chain, a, b)
    :later => @trusted.is_chain(chain, b, a)
    :in_loop => @recorded.is_chain(chain, a, a) and chain.has(b)
    :doubtful => @recorded.is_chain(chain, a, b) or @recorded.is_chain(chain, b, a)
  }
}

// What may date a layer: one of the things, or with none, the range of the layer at `spot`.
pub data Witness { thing: Size?, spot: Size, from: Int? }

pub fn Model.thing_witness(self, at: Size) -> Witness {
  Witness { thing: at, spot: @dig.things[at].spot, from: @dig.things[at].from }
}

pub fn Model.range_witness(self, spot: Size) -> Witness {
  Witness { thing: none, spot, from: @dig.layers[spot].from }
}

// The things and ranges in a layer or below it that tie for the latest date. A range gives way to
// a thing in its own layer.
fn Model.latest(self, reach: Reach, spot: Size) -> List<Witness> {
  all = List.filled_by(@dig.things.size, at => @thing_witness(at))
    + @spots().map(other => @range_witness(other))
  beneath = all.filter(witness => witness.spot == spot or reach.leads_up(witness.spot, spot))
  latest = beneath.filter_map(witness => witness.from).max() else return []
  tied = beneath.filter(witness => witness.from == latest)
  tied.filter(witness => {
    witness.thing is not none or tied.count(other => other.spot == witness.spot) == 1
  })
}

pub fn Model.earliest(self, spot: Size) -> Int? { (try @latest(@trusted, spot).first()).from }

// What may be cited for a layer's date: the latest, unless another of them lies above.
pub fn Model.citable(self, spot: Size) -> List<Witness> {
  tied = @latest(@trusted, spot)
  tied.filter(witness => not tied.any(other => @trusted.leads_up(witness.spot, other.spot)))
}

// What may be named as not counted: the latest, if they'd have changed the date.
pub fn Model.uncounted(self, spot: Size) -> List<Witness> {
  counted = @earliest(spot)
  @latest(@recorded, spot).filter(witness => witness.from != counted)
}

// The invented digs have only one letter that isn't ASCII.
pub fn without_case(name: Str) -> Text { name.lower_ascii().replace("Ö", "ö") }

// The layers that are in this trench and hold this kind of thing. None stands for any.
pub fn Model.passing(self, trench: Str?, kind: Str?) -> List<Size> {
  @spots().filter(spot => {
    is_called(@dig.layers[spot].trench, trench)
      and (kind is none
        or @dig.things.any(thing => thing.spot == spot and is_called(thing.kind, kind)))
  })
}

fn is_called(name: Str, wanted: Str?) -> Bool {
  without_case(name) == without_case(wanted else name)
}
