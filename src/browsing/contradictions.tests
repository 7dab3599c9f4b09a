// The loops in contradictory records, and the steps that they dispute.
import ../digs { Dig, Layer, Relation, Sketch }
import ../fixtures { example, example_loop, numbered, street }
import ../model { Model }
import ../screens { Listed }
import ./browser { Browser, dates_in, down, escape, home, sequence_in, shows, step_rows }

test "consistent records have no loops to show" {
  screen = Browser(numbered(0, 6).above(1, 0).files()).press("l")
  expect shows(screen, ["don't contradict each other"]) and not shows(screen, ["The records have"])
}

test "a contradiction is announced, and shown as a loop with the lines that record it" {
  expect shows(Browser(example()).press(""), ["The records have 1 contradiction."])
  expect shows(Browser(example()).press("l"), ["301, 302, 303"])
    and shows(Browser(example()).press("l"), example_loop)
  expect Browser(example()).press("l\r").starts_with("Context 301")
  expect Browser(example()).press("l\rb") == Browser(example()).press("l")
    and Browser(example()).press("l{escape}") == Browser(example()).press("")
}

test "the page of a context in a loop shows that loop" {
  expect shows(Browser(example()).press("g302\r"), ["302 above 303 above 301 above 302"])
  expect shows(Browser(example()).press("g301\rl"), example_loop)
  expect not shows(Browser(example()).press("g300\r"), ["In a loop"])
}

test "each contradiction has its own loop, even a context recorded above itself" {
  var browser = Browser(numbered(0, 6).above(0, 0).stack([3, 2, 3]).stack([4, 3, 4]).files())
  expect shows(browser.press("l"), ["Contradictions: 2", "0 lies above 0"])
  expect shows(browser.press(down), ["2 lies above 3", "3 lies above 2", "Other loops"])
}

test "a loop isn't hidden by another among the same contexts" {
  ring = numbered(0, 6).stack([2, 1, 0, 2]).above(1, 2)
  slips_of_the_pen = numbered(0, 6).above(1, 1).above(2, 2).stack([2, 1, 2])
  expect shows(Browser(each(ring, slips_of_the_pen).files()).press("l"), ["1 lies above 2"])
}

test "the disputed relations are red, and the trusted ones aren't" {
  expect Browser(example()).red_after("g300\rc305\r") == "301 lies above 302 302 lies above 303"
  expect shows(Browser(example()).red_after("g303\r"), ["? above 302", "? below 301"])
  expect not shows(Browser(example()).red_after("g303\r"), ["304"])
}

test "a wrong same-as is shown in its loop, where only the same-as steps are red" {
  files = street().same(2, 12).same(3, 11).files()
  screen = Browser(files).press("l")
  expect shows(screen, ["Contradictions: 1", `every "same as" in a loop`, "still trusted."])
  expect screens.panel(screen, "Contexts caught") == ["2, 3, 11, 12"]
  expect screens.panel(screen, "Loop") == [
    "2 lies above 3 relations.csv:3",
    "3 is the same as 11 same.csv:3",
    "11 lies above 12 relations.csv:4",
    "12 is the same as 2 same.csv:2",
  ]
  expect Browser(files).red_after("l")
    == "Contradictions: 1 3 is the same as 11 12 is the same as 2"
  expect shows(Browser(files).press("g2\r"), ["2 above 3 same as 11 above 12 same as 2"])
  expect Browser(files)
    .red_after("g2\r")
    .starts_with("In a loop (l lists it): 2 same as 11 same as 2")
}

test "a wrong same-as leaves both trenches as they'd be alone" {
  files = street().same(2, 12).same(3, 11).files()
  expect dates_in(Browser(files).press(""))
    == ["1 2600 BCE", "2 2600 BCE", "3 2600 BCE", "11 -", "12 -", "13 -"]
  expect shows(Browser(files).press("g2\rc3\r"), ["2 must be later than 3."])
  expect Browser(files).press("g2\rd").starts_with("Context 3 fill")
  expect [1, 2, 3, 11, 12, 13].filter(number => {
    shows(Browser(files).press("g{number}\r"), ["Not counted", "pottery P1"])
  }) == [11, 12]

  expect shows(Browser(files).press("g1\rc13\r"), [
    "1 and 13 are connected only through",
    "in doubt.",
  ])
}

test "a same-as within one sequence doesn't carry a date down it" {
  files = street().same(1, 3).find(1, "coin", "SF3", "150 CE", "200 CE").files()
  expect screens.panel(Browser(files).press("l"), "Contexts caught") == ["1, 2, 3"]
  expect dates_in(Browser(files).press(""))[..3] == ["1 150 CE", "2 2600 BCE", "3 2600 BCE"]
  expect shows(Browser(files).press(each("g2\r", "g3\r")), ["Not counted", "coin SF3"])
  expect shows(Browser(files).press("g1\rc3\r"), ["1 must be later than 3."])
}

test "a loop of relations disputes a same-as that touches it" {
  files = street().same(2, 12).above(13, 12).files()
  expect screens.panel(Browser(files).press("l"), "Contexts caught") == ["2, 12, 13"]
  expect Browser(files).red_after("l")
    == "Contradictions: 1 2 is the same as 12 12 lies above 13 13 lies above 12 12 is the same as 2"
  expect shows(Browser(files).press("g2\r"), ["Earliest date: 2600 BCE"])
  expect shows(Browser(files).press("g11\r"), [
    "Earliest date: unknown.",
    "Not counted",
    "pottery P1",
  ])
}

test "a same-as opens a loop of its own, even where relations run both ways beside it" {
  files = street().same(1, 2).above(2, 1).files()
  expect screens.panel(Browser(files).press("l"), "In other loops")
    == ["2 is the same as 1 same.csv:2"]
  expect screens.panel(Browser(files).press("l\t\t\r"), "Loop through 1")[..2]
    == ["1 lies above 2 relations.csv:2", "2 is the same as 1 same.csv:2"]
}

test "a disputed same-as is listed in red, and Enter opens it though s doesn't" {
  files = street().same(2, 12).same(3, 11).files()
  expect sequence_in(Browser(files).press("g2\r"), "1 later, 1 earlier")
    == ["↑ above 1", "● here 2", "? same 12", "↓ below 3"]
  expect Browser(files).red_after("g2\r").ends_with("same as 2 ? same 12 street -")
  expect Browser(files).press("g2\rs").starts_with("Context 2 street")
  expect Browser(files).press("g2\r{down}\r").starts_with("Context 12 street")
  expect not shows(Browser(files).press("g2\ri"), ["Same as"])
}

fn Browser.read_chain(edit self, expected: Model, title: Str) -> List<Size> {
  screens.chain_of(@read_steps(expected, title))
}

test "every contradiction is shown as a loop, and so is a context's own" (sketch: Sketch) {
  set_time_limit(120s)
  for dig in sketch.digs() {
    expected = Model(dig)
    var browser = Browser.of_dig(dig)
    screen = browser.press("l")
    expect screen.contains("don't contradict each other") == expected.contradictions().is_empty()
    for at, contradiction in expected.contradictions() {
      screens.expect_contradictions(expected, browser.press(""), at)
      screens.expect_page(expected, browser.press("\r"), contradiction[0], false)

      last = contradiction[contradiction.size - 1]
      number = screens.number(expected, last)
      _ = browser.press("g{number}\rl")
      screens.expect_loop(expected, browser.read_chain(expected, "Loop through {number}"), last)
      _ = browser.press(escape)
      _ = browser.press(down)
    }
  }
}

test "a loop that's too long for its line is cut short there, and can be read in full" {
  ring = Dig {
    layers: List.filled_by(40, at => Layer {
      number: 100 + at,
      trench: "A",
      kind: "",
      description: "",
    }),
    relations: List.filled_by(40, at => Relation { lower: at, upper: (at + 1) % 40 }),
    things: [],
    seed: 0,
  }

  expected = Model(ring)
  var browser = Browser.of_dig(ring)
  screens.expect_contradictions(expected, browser.press("l"), 0)
  screens.expect_page(expected, browser.press("\r"), 0, false)
  _ = browser.press("l")
  screens.expect_loop(expected, browser.read_chain(expected, "Loop through 100"), 0)
}

// Reads the loop in the dialog that's open, which has to be a shortest one for its lowest step.
// Returns that step.
fn Browser.read_loop(edit self, expected: Model) -> Listed {
  title =
    @press("").cut_text("╭ Loop through ").1.map(rest => Text(rest)) else panic("no loop is shown")
  start = screens.spot_in(expected, title)
  steps = @read_steps(expected, "Loop through {screens.number(expected, start)}")
  (chain, lowest) = (screens.chain_of(steps), steps[steps.size - 1])
  expect expected.recorded.is_chain(chain, start, start) and steps.any(step => not step.is_same)
  rest = if lowest.is_same {
    [expected.recorded.steps[chain[1]][start], expected.recorded.steps[start][chain[1]]]
      .filter_map(count => count)
      .min()
  } else {
    expected.recorded.ways[chain[1]][start]
  }

  expect rest == steps.size - 1
  lowest
}

// The steps that are in red on the screen, from the top down.
fn Browser.red_steps(edit self, expected: Model) -> List<Listed> {
  var steps = List<Listed>()
  for run in @red_runs_after("") {
    if run.starts_with("Contradictions") { continue }
    (upper, lower) =
      (screens.spot_in(expected, run), screens.spot_in(expected, run.cut(' ').1 else ""))
    steps.push(Listed { lower, upper, is_same: run.contains("same") })
  }

  steps
}

test "every step of a contradiction is listed once, and can be seen in a loop" (
  sketch: Sketch,
  choice: u8,
) {
  set_time_limit(120s)
  for dig in sketch.digs() {
    expected = Model(dig)
    var browser = Browser.of_dig(dig, (160, 160)), listed = List<Listed>()
    for at, _ in expected.contradictions() {
      screen = browser.press("l{home}{down.repeat(at)}")
      others = screens.steps_in(expected, step_rows(screen, "In other loops"))
      in_loop = screens.steps_in(expected, step_rows(screen, "Loop"))
      expect browser.red_steps(expected)
        == (in_loop + others).filter(step => step.is_disputed(expected))

      // A loop may take one "same as" both ways.
      listed += Set.of(in_loop.map(step => step.key())).keys() + others.map(step => step.key())
      if not others.is_empty() {
        row = choice % others.size
        _ = browser.press("\t\t{home}{down.repeat(row)}\r")
        expect browser.read_loop(expected).key() == others[row].key()
      }

      _ = browser.press(escape)
    }

    all = dig.relations.map(pair => Listed { lower: pair.lower, upper: pair.upper, is_same: false })
      + dig.twins.map(row => Listed { lower: row.first, upper: row.second, is_same: true }.key())
    caught = all.filter(step => {
      expected.recorded.leads_up(step.lower, step.lower)
        and expected.recorded.leads(step.upper, step.lower)
    })

    expect Set.of(listed) == Set.of(caught) and listed.size == Set.of(caught).size
  }
}
