// Invents excavations for the other tests. It calls none of the program's code.
import random { Rng }

pub data Layer {
  number: Int,
  trench: Text,
  kind: Text,
  description: Text,
  from: Int? = none,
  to: Int? = none,
}

// Relations, twins and things refer to a layer by its position.
pub data Relation { lower: Size, upper: Size }
pub data Twins { first: Size, second: Size }  // a row of same.csv
pub data Thing { label: Text, spot: Size, kind: Text, from: Int?, to: Int?, description: Text }

// The layers are in order of their numbers. The seed chooses how the files are laid out.
pub data Dig {
  layers: List<Layer>,
  relations: List<Relation>,
  twins: List<Twins> = [],
  things: List<Thing>,
  seed: u32,
}

// With so few contexts, random relations often make chains, diamonds and loops.
pub const site_size = 7
pub type Spot = Int where 0 <= it < site_size
pub data Pair { lower: Spot, upper: Spot }

// With so few years, finds and ranges often tie.
pub type FewYears = Int where -3 <= it <= 2 and it != 0
pub data Buried { spot: Spot, year: FewYears? }

pub type LargeSize = Int where site_size < it <= 40

// What a test takes as its parameter. Each one gives a small, crowded dig and a large one, both
// without "same as" and with it.
pub data Sketch {
  pairs: List<Pair>,
  mistakes: Spot,
  twins: List<(Spot, Spot)>,
  finds: List<Buried>,
  ranges: List<Buried>,
  large_size: LargeSize,
  seed: u32,
}

pub fn Sketch.digs(self) -> List<Dig> { [@small(), @large()] + @tied_digs() }

// The same two digs, with some of their layers said to be one deposit.
pub fn Sketch.tied_digs(self) -> List<Dig> {
  twins = @twins
    .filter(((first, second)) => first != second)
    .first_items(1 + @seed % 4)
    .map(((first, second)) => Twins { first, second })
  [Dig { ..@small(), twins }, @large().cut_into_trenches(@mistakes)]
}

// Gives some layers a twin, which takes over some of their relations, as a second trench would.
// Then it repeats a row, and for each mistake may pair two layers that are near each other.
fn Dig.cut_into_trenches(self, mistakes: Spot) -> Dig {
  var rng = random.new(@seed), dig = copy self
  var spots = List.filled_by(@layers.size, at => Size(at))
  rng.shuffle(edit spots)
  (spare, kept) = (spots[..spots.size / 3], spots[spots.size / 3..])
  dig.relations.retain(relation => kept.has(relation.lower) and kept.has(relation.upper))
  for at, twin in spare {
    original = if at > 0 and rng.below(3) == 0 { spare[at - 1] } else { kept[rng.below(kept.size)] }
    dig.twins.push(Twins { first: original, second: twin })
    for edit relation in dig.relations {
      if relation.lower == original and rng.below(2) == 0 { relation.lower = twin }
      if relation.upper == original and rng.below(2) == 0 { relation.upper = twin }
    }
  }

  repeated = dig.twins[rng.below(dig.twins.size)]
  dig.twins.push(Twins { first: repeated.second, second: repeated.first })
  for _ in 0..mistakes {
    if dig.relations.is_empty() or rng.below(2) == 0 { continue }
    relation = dig.relations[rng.below(dig.relations.size)]
    onward = dig.relations.first_where(next => next.lower == relation.upper)?.upper
    second = [relation.upper, onward else relation.upper, spare[0]][rng.below(3)]
    if second != relation.lower { dig.twins.push(Twins { first: relation.lower, second }) }
  }

  rng.shuffle(edit dig.twins)
  dig
}

fn Sketch.small(self) -> Dig {
  var rng = random.new(@seed), things = List<Thing>()
  for at, find in @finds {
    things.push(invent_thing(at, find.spot, find.year.map(year => Int(year)), edit rng))
  }

  relations = mostly_consistent(@pairs, @mistakes)
    .map(pair => Relation { lower: pair.lower, upper: pair.upper })
  var layers = invent_layers(site_size, edit rng)
  for range in @ranges.first_items(4) {
    give_range(edit layers[range.spot], range.year.map(year => Int(year)), edit rng)
  }

  Dig { layers, relations, things, seed: @seed }
}

// Random relations are mostly loops, so this turns all but the first few the same way up.
fn mostly_consistent(pairs: [Pair], mistakes: Spot) -> List<Pair> {
  var kept = List<Pair>()
  for at, pair in pairs {
    if at < mistakes or pair.lower > pair.upper {
      kept.push(pair)
    } else if pair.lower < pair.upper {
      kept.push(Pair { lower: pair.upper, upper: pair.lower })
    }
  }

  kept
}

// The layers were laid down in an order that has nothing to do with their numbers. Relations and
// mistakes join layers that are near in that order, which makes long chains and separate loops.
fn Sketch.large(self) -> Dig {
  size = @large_size
  var rng = random.new(@seed), relations = List<Relation>(), things = List<Thing>()
  var by_age = List.filled_by(size, at => Size(at))
  rng.shuffle(edit by_age)
  for age in 1..size {
    for gap in 1..=min(age, 3) {
      if rng.below(8) < (if gap == 1 { 6 } else { 2 }) {
        relations.push(Relation { lower: by_age[age - gap], upper: by_age[age] })
      }
    }
  }

  for _ in 0..@mistakes {
    age = rng.below(size)
    relations.push(Relation { lower: by_age[age], upper: by_age[max(age - rng.below(6), 0)] })
  }

  rng.shuffle(edit relations)

  for at in 0..rng.below(size) {
    age = rng.below(size)
    things.push(invent_thing(at, by_age[age], invent_from(age, edit rng), edit rng))
  }

  var layers = invent_layers(size, edit rng)
  for _ in 0..rng.below(size / 2) {
    age = rng.below(size)
    give_range(edit layers[by_age[age]], invent_from(age, edit rng), edit rng)
  }

  Dig { layers, relations, things, seed: @seed }
}

// Later layers tend to have later dates, or one deep find would date nearly everything.
fn invent_from(age: Size, edit rng: Rng) -> Int? {
  if rng.below(5) == 0 { none } else { -2600 + 100 * (age / 6 + rng.below(3)) }
}

fn invent_to(from: Int?, edit rng: Rng) -> Int? {
  if rng.below(4) == 0 { none } else { (from else -2500) + 100 * rng.below(3) }
}

fn give_range(edit layer: Layer, from: Int?, edit rng: Rng) {
  (layer.from, layer.to) = (from, invent_to(from, edit rng))
}

const descriptions: List<Str> = ["", "ash, bone", "silt; clay", "the \"well\"", "a|b"]

// The numbers have gaps and differ in length, so they're neither positions nor sorted as text is.
fn invent_layers(count: Size, edit rng: Rng) -> List<Layer> {
  var layers = List<Layer>(), number = rng.below(12)
  for _ in 0..count {
    layers.push(Layer {
      number,
      trench: pick(["A", "a", "T2", "t2", "T10", "Öst", "öST"], edit rng),
      kind: pick(["", "floor", "pit fill"], edit rng),
      description: pick(descriptions, edit rng),
    })

    number += 1 + rng.below(2) * rng.below(150)
  }

  layers
}

fn invent_thing(at: Size, spot: Size, from: Int?, edit rng: Rng) -> Thing {
  Thing {
    label: "F{at % 20}",
    spot,
    kind: pick(["seal", "Seal", "sealing", "bead", "BEAD"], edit rng),
    from,
    to: invent_to(from, edit rng),
    description: pick(descriptions, edit rng),
  }
}

// The same dig with long names and descriptions, in which some words are wider than a screen.
pub fn Dig.wordy(self) -> Dig {
  var rng = random.new(@seed), dig = copy self
  for edit layer in dig.layers {
    for _ in 0..rng.below(4) { layer.trench.add(invent_word(edit rng)) }
    for _ in 0..rng.below(4) { layer.kind.add(invent_word(edit rng)) }
    for _ in 0..rng.below(60) { layer.description.add(invent_word(edit rng)) }
  }

  for edit thing in dig.things {
    for _ in 0..rng.below(4) { thing.kind.add(invent_word(edit rng)) }
    for _ in 0..rng.below(4) { thing.label.add(invent_word(edit rng)) }
    for _ in 0..rng.below(8) { thing.description.add(invent_word(edit rng)) }
  }

  dig
}

pub type Digits = Int where 3 <= it <= 7

// The same dig, with numbers of one length that are made of the four digits from `lowest` up.
pub fn Dig.renumbered(self, digits: Digits, lowest: Int = 1) -> Dig {
  var dig = copy self
  for at, edit layer in dig.layers {
    layer.number = 0
    for place in reverse 0..digits {
      layer.number = layer.number * 10 + lowest + at / 4.pow(place) % 4
    }
  }

  dig
}

// The same dig, with the numbers of its layers among the words that describe them and their finds.
pub fn Dig.cross_referenced(self) -> Dig {
  var rng = random.new(@seed), dig = copy self
  for edit layer in dig.layers {
    @refer(edit layer.trench, 2, edit rng)
    @refer(edit layer.kind, 2, edit rng)
    @refer(edit layer.description, 20, edit rng)
  }

  for edit thing in dig.things {
    @refer(edit thing.kind, 2, edit rng)
    @refer(edit thing.label, 2, edit rng)
    @refer(edit thing.description, 4, edit rng)
  }

  dig
}

fn Dig.refer(self, edit text: Text, most: Size, edit rng: Rng) {
  for _ in 0..rng.below(most + 1) {
    words = pick([" of ", " cuts ", " north of ", ", ", "彩陶", ",", "/", "/", "/", "-"], edit rng)
    text.add("{words}{@layers[rng.below(@layers.size)].number}")
  }
}

fn invent_word(edit rng: Rng) -> Text {
  pick([" ash", " black-on-red", " 彩陶", " Öst"], edit rng).repeat(1 + rng.below(2))
    + List.filled_by(rng.below(2) * rng.below(20), _ => "/{rng.below(1000)}").join("")
}

pub fn pick(choices: [Str], edit rng: Rng) -> Text { choices[rng.below(choices.size)] }
