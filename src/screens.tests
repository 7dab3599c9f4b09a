// Reads the text of a screen as a researcher would, and compares it with the model. This calls
// none of the program's code.
import ./digs { Layer, Relation, Thing, Twins }
import ./model { Model, Witness, without_case }
import ./spreadsheet { Workbook }

// This is enough for the largest dig, so only the dialogs and the finds scroll, and only a long
// loop or contradiction is cut short.
pub const size = (160, 60)
const contradiction_width = 53

fn squeezed(line: Str) -> Text { line.words().list().join(" ") }

// The rows of the panel or dialog that has this title, or no rows if it isn't on the screen.
pub fn panel(screen: Str, title: Str) -> List<Text> {
  (before, some(after)) = screen.cut_text("╭ {title} ─") else return []
  left = (before.cut_last('\n').1 else before).char_count()
  var rows = List<Text>()
  for line in after.lines()[1..] {
    chars = line.char_list()
    if chars[left] == '╰' { break }
    var row = ""
    for char in chars[left + 1..] {
      if char is '│' | '┃' { break }
      row.push_char(char)
    }

    if not row.is_blank() { rows.push(squeezed(row)) }
  }

  rows
}

fn line_after(screen: Str, start: Str) -> Text? {
  screen.lines().filter_map(line => line.strip_prefix(start)).first().map(rest => Text(rest))
}

pub fn number(model: Model, spot: Size) -> Text { "{model.dig.layers[spot].number}" }

// The layer whose number is the first in this row.
pub fn spot_in(model: Model, row: Str) -> Size {
  first = row.words().filter_map(word => word.to_int()).first()
  model.dig.layers.find_where(layer => layer.number == first) else panic("{row} names no context")
}

fn name(model: Model, spot: Size) -> Text {
  squeezed("{number(model, spot)} {model.dig.layers[spot].kind}")
}

fn year_text(year: Int) -> Text {
  if year < 0 { "{-year} BCE" } else { "{year} CE" }
}

fn date(model: Model, spot: Size) -> Text {
  model.earliest(spot).map(year => year_text(year)) else "-"
}

fn range_text(start: Int?, end: Int?) -> Text {
  from = start else return end.map(to => "{year_text(to)} or earlier") else "undated"
  to = end else return "{year_text(from)} or later"
  if from == to { return year_text(to) }
  if from * to > 0 { "{from.abs()}–{year_text(to)}" } else { "{year_text(from)}–{year_text(to)}" }
}

fn made(thing: Thing) -> Text { range_text(thing.from, thing.to) }

fn has_range(layer: Layer) -> Bool { layer.from is not none or layer.to is not none }

fn formed(model: Model, spot: Size) -> Text {
  range_text(model.dig.layers[spot].from, model.dig.layers[spot].to)
}

fn citation(model: Model, witness: Witness) -> Text {
  place = number(model, witness.spot)
  at = witness.thing else return "the range recorded for {place} ({formed(model, witness.spot)})."
  thing = model.dig.things[at]
  "{thing.kind} {thing.label} ({made(thing)}) in {place}."
}

fn end_of_chain(model: Model, witness: Witness) -> Text {
  at = witness.thing else return "has the recorded range {formed(model, witness.spot)}"
  thing = model.dig.things[at]
  "holds {thing.kind} {thing.label}, {made(thing)}"
}

pub fn expect_list(model: Model, screen: Str, trench: Str?, kind: Str?) {
  passing = model.passing(trench, kind)
  lines = screen.lines().map(line => squeezed(line))
  expect without_case(lines[0]) == without_case(
    "{passing.size} of {model.dig.layers.size} contexts Trench: {trench else "any"} Kind of find: {kind else "any"}"
  )

  announced = line_after(screen, "The records have ").map(rest => Text(rest.cut(' ').0))
  expect announced
    == if model.contradictions().is_empty() { none } else { "{model.contradictions().size}" }

  rows = lines[1..].filter(line => line.get(0) is some('0'..='9'))
  expect rows.size == passing.size
  for at, spot in passing {
    layer = model.dig.layers[spot]
    expect rows[at].starts_with(
      squeezed("{layer.number} {layer.trench} {layer.kind} {date(model, spot)}")
    )
  }
}

pub fn expect_page(model: Model, screen: Str, here: Size, shows_all: Bool) {
  expect screen.lines()[0] == "Context {name(model, here)}, trench {model.dig.layers[here].trench}"
  expect_sequence(model, screen, here, shows_all)
  expect_evidence(model, screen, here)
  expect_range(model, screen, here)

  uncounted = model.uncounted(here).map(witness => citation(model, witness))
  match line_after(screen, "Not counted, as it's connected only through a loop: ") {
    some(named) => expect uncounted.has(named)
    none => expect uncounted.is_empty()
  }

  match line_after(screen, "In a loop (l lists it): ") {
    some(numbers) => expect_loop_line(model, numbers, here)
    none => expect not model.recorded.leads_up(here, here)
  }
}

fn expect_range(model: Model, screen: Str, here: Size) {
  layer = model.dig.layers[here]
  expect line_after(screen, "Recorded range: ")
    == if has_range(layer) { formed(model, here) } else { none }
  expect screen.contains("The recorded range conflicts with the evidence.")
    == (layer.to is some(to) and model.earliest(here) is some(limit) and to < limit)
}

// If the line is cut short, what's left has to be the start of a shortest loop.
fn expect_loop_line(model: Model, line: Str, here: Size) {
  var words = line.replace("same as", "same").words().map(word => Text(word))
  is_cut = line.ends_with("…")
  if is_cut { _ = words.pop() }
  var downward: List<Size> = [spot_in(model, words[0])], rises = false
  for at in 2..words.size by 2 {
    (upper, lower) = (downward[downward.size - 1], spot_in(model, words[at]))
    is_above = model.recorded.has(lower, upper)
    expect words[at - 1] == if is_above { "above" } else { "same" }
    rises = rises or is_above
    downward.push(lower)
  }

  chain = downward.reversed()
  if not is_cut { return expect_loop(model, chain, here) }
  expect model.recorded.is_chain(chain, chain[0], here)
  rest = if rises {
    model.recorded.ways[here][chain[0]]
  } else {
    model.recorded.steps[here][chain[0]]
  }

  expect rest.map(count => count + chain.size - 1) == model.recorded.steps[here][here]
}

pub fn sequence(model: Model, screen: Str, here: Size) -> List<Text> {
  later = model.spots().count(other => model.trusted.leads_up(here, other))
  earlier = model.spots().count(other => model.trusted.leads_up(other, here))
  panel(screen, "Sequence: {later} later, {earlier} earlier")
    .filter(row => not row.starts_with("Each row"))
}

fn expect_sequence(model: Model, screen: Str, here: Size, shows_all: Bool) {
  (uppers, lowers) = (model.listed_above(here, shows_all), model.listed_below(here, shows_all))
  var above = List<Text>(), below = List<Text>()
  for other in model.spots() {
    row = "{name(model, other)} {date(model, other)}"
    if uppers.has(other) {
      above.push("↑ above {row}")
    } else if model.recorded.has(here, other) and not model.trusted.has(here, other) {
      above.push("? above {row}")
    } else if shows_all and model.trusted.leads_up(here, other) {
      above.push("⇡ later {row}")
    }

    if model.rest_of_deposit(here).has(other) { below.push("= same {row}") }
    if model.is_disputed_pair(here, other) { below.push("? same {row}") }
    if lowers.has(other) {
      below.push("↓ below {row}")
    } else if model.recorded.has(other, here) and not model.trusted.has(other, here) {
      below.push("? below {row}")
    } else if shows_all and model.trusted.leads_up(other, here) {
      below.push("⇣ earlier {row}")
    }
  }

  rows = sequence(model, screen, here)
  expect rows.get(above.size) == "● here {name(model, here)} {date(model, here)}"
  expect rows[..above.size].sorted() == above.sorted()
  expect rows[above.size + 1..].sorted() == below.sorted()

  // Otherwise two rows on one side would seem to be in order themselves.
  expect screen.contains("Each row is compared with {number(model, here)} only.")
    == (above.size > 1 or below.size > 1)
}

// The screen's last lines have to be the whole notice, however it wraps.
pub fn expect_notice(screen: Str, notice: Str) {
  lines = screen.lines().map(line => squeezed(line))
  var shown = ""
  for _, line in reverse lines {
    if shown.size < notice.size { shown = squeezed("{line} {shown}") }
  }

  expect shown == notice
}

// What a page says when `u` or `d` has no one context to open.
pub fn walk_notice(model: Model, here: Size, is_up: Bool, shows_all: Bool) -> Text {
  (side, age) = if is_up { ("above", "later") } else { ("below", "earlier") }
  (direct, all) = model.counts_beyond(here, is_up, shows_all)
  place = "{side} {number(model, here)}"
  if all == 0 { return "Nothing is known to lie {place}." }
  if direct > 1 {
    return "{direct} contexts lie directly {place}. Choose one and press Enter."
  }

  "Nothing is recorded directly {place}, but {all} context{if all > 1 { "s" } else { "" }} must be {age}."
    + " Press s to go on through its deposit."
}

fn expect_evidence(model: Model, screen: Str, here: Size) {
  stated = line_after(screen, "Earliest date: ") else panic("the page gives no date")
  rows = panel(screen, "Chain of evidence")
  if model.earliest(here) is none {
    expect stated.starts_with("unknown.") and rows.is_empty()
    expect shows_finds(model, screen, here, none)
    return
  }

  // Labels needn't be unique, so the words may fit more than one thing.
  cited = model.citable(here)
    .filter(witness => stated == "{date(model, here)}, set by {citation(model, witness)}")
  expect not cited.is_empty()
  expect cited.any(witness => shows_finds(model, screen, here, witness.thing))

  downward = rows[..rows.size - 1].map(row => spot_in(model, row))
  expect model.trusted.is_chain(downward.reversed(), cited[0].spot, here)
  var steps = name(model, here)
  for at in 1..downward.size {
    is_same = model.trusted.twins.has((downward[at], downward[at - 1]))
    steps.add(
      " {if is_same { "is the same as" } else { "lies above" }} {name(model, downward[at])}"
    )
  }

  expect rows.join(" ") == "{steps} {end_of_chain(model, cited[0])}"
}

fn mark_of(model: Model, at: Size, cited: Size?) -> Str {
  thing = model.dig.things[at]
  is_residual = thing.to is some(to) and model.earliest(thing.spot) is some(limit) and to < limit
  if at == cited { "sets the date" } else if is_residual { "residual" } else { "" }
}

// The panel has room for four finds, and may have been scrolled.
fn shows_finds(model: Model, screen: Str, here: Size, cited: Size?) -> Bool {
  var expected = List<Text>()
  for at, thing in model.dig.things {
    if thing.spot != here { continue }
    mark = mark_of(model, at, cited)
    expected.push(squeezed("{thing.kind} {thing.label}, {made(thing)} {mark} {thing.description}"))
  }

  rows = panel(screen, "Finds: {expected.size}")
  for scrolled in 0..=max(expected.size - 4, 0) {
    if rows == expected[scrolled..].first_items(4) { return true }
  }

  false
}

// The rows of the whole record that are in view, without its border, scroll bar and help line.
pub fn record_rows(screen: Str) -> List<Text> {
  lines = screen.lines()
  expect lines[0].starts_with("╭ Whole record ─")
  lines[1..lines.size - 2].map(line => squeezed(line.replace("│", "").replace("┃", "")))
}

// A row may end anywhere, even inside a long word, so spaces aren't compared.
pub fn expect_record(model: Model, rows: [Text], here: Size) {
  citable: List<Size?> = model.citable(here).map(witness => witness.thing)
  expected = (if citable.is_empty() { [none] } else { citable }).map(
    cited => whole_record(model, here, cited).replace(" ", "")
  )
  expect expected.has(rows.join("").replace(" ", ""))
}

fn whole_record(model: Model, here: Size, cited: Size?) -> Text {
  layer = model.dig.layers[here]
  var text = "Context {layer.number} Trench: {layer.trench}"
  if not layer.kind.is_empty() { text.add(" Type: {layer.kind}") }
  if has_range(layer) { text.add(" Recorded range: {formed(model, here)}") }
  text.add(" {layer.description}")
  for other in model.rest_of_deposit(here) { text.add(" Same as {name(model, other)}") }
  text.add(" Finds: {model.dig.things.count(thing => thing.spot == here)}")
  for at, thing in model.dig.things {
    if thing.spot != here { continue }
    mark = mark_of(model, at, cited)
    text.add(" {thing.kind} {thing.label} {made(thing)} {mark} {thing.description}")
  }

  text
}

// A row of a chain or a loop. A "same as" has no direction, but is listed in one.
pub data Listed { lower: Size, upper: Size, is_same: Bool }

// The same however it's listed.
pub fn Listed.key(self) -> Listed {
  if @is_same {
    Listed { lower: min(@lower, @upper), upper: max(@lower, @upper), is_same: true }
  } else {
    self
  }
}

pub fn Listed.is_disputed(self, model: Model) -> Bool {
  if @is_same {
    model.is_disputed_pair(@lower, @upper)
  } else {
    not model.trusted.has(@lower, @upper)
  }
}

// Reads rows such as "2 lies above 1 relations.csv:7" and "2 is the same as 1 same.csv:3". Each has
// to give the first line that records it.
pub fn steps_in(model: Model, rows: [Text]) -> List<Listed> {
  if rows.is_empty() { return [] }
  (dig, book) = (model.dig, Workbook(model.dig))
  (relation_lines, same_lines) =
    (book.relations.save(dig.seed).lines, book.same.save(dig.seed).lines)
  var steps = List<Listed>()
  for row in rows {
    (upper, lower) = (spot_in(model, row), spot_in(model, row.cut(' ').1 else ""))
    (first, second) = (number(model, upper), number(model, lower))
    is_same = row.contains("same")
    if is_same {
      either = [Twins { first: upper, second: lower }, Twins { first: lower, second: upper }]
      at = dig.twins.find_where(twins => either.has(twins)) else panic("{row} isn't recorded")
      expect row == "{first} is the same as {second} same.csv:{same_lines[at]}"
    } else {
      at = dig.relations.find(Relation { lower, upper }) else panic("{row} isn't recorded")
      expect row == "{first} lies above {second} relations.csv:{relation_lines[at]}"
    }

    steps.push(Listed { lower, upper, is_same })
  }

  steps
}

// The chain that these steps make, from the bottom up. Each has to go on from the one before.
pub fn chain_of(steps: [Listed]) -> List<Size> {
  last = steps.last() else return []
  for at in 1..steps.size { expect steps[at].upper == steps[at - 1].lower }
  [last.lower] + steps.map(step => step.upper).reversed()
}

fn chain_in(model: Model, rows: [Text]) -> List<Size> { chain_of(steps_in(model, rows)) }

pub fn expect_loop(model: Model, chain: [Size], spot: Size) {
  expect model.recorded.is_chain_up(chain, spot, spot)
  expect model.recorded.steps[spot][spot] == chain.size - 1
}

// The screen of contradictions, with this one chosen.
pub fn expect_contradictions(model: Model, screen: Str, chosen: Size) {
  contradictions = model.contradictions()
  expect screen.lines()[0] == "Contradictions: {contradictions.size}"
  expect panel(screen, "Contexts caught") == contradictions.map(contradiction => {
    whole = contradiction.map(spot => number(model, spot)).join(", ")
    if whole.size <= contradiction_width { return whole }
    "{whole[..contradiction_width - 1].cut_last(' ').0} …"
  })

  rows = panel(screen, "Loop").filter(row => not row.starts_with("Other loops"))
  expect rows.any(row => row.contains("lies above"))
  expect_loop(model, chain_in(model, rows), contradictions[chosen][0])
}
