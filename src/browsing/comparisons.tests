// Comparing two contexts.
import ../digs { Sketch }
import ../fixtures { example, example_loop, street }
import ../model { Model }
import ../screens
import ./browser { Browser, backspace, shows }

test "two contexts are put in order only by a chain of relations" {
  expect shows(Browser(example()).press("g104\rc107\r"), [
    "104 must be later than 107.",
    "104 lies above 105",
    "105 lies above 107",
  ])
  expect shows(Browser(example()).press("g108\rc203\r"), ["108 must be earlier than 203."])

  // The dates of these two are centuries apart, which still doesn't order them.
  expect shows(Browser(example()).press("g103\rc205\r"), [
    "No chain of relations connects 103 and 205",
  ])
}

test "a number that's refused stays in the dialog, to be corrected" {
  var browser = Browser(example())
  expect screens.panel(browser.press("g104\rc999\r"), "Compare with")
    == ["999", "There's no context 999."]
  expect shows(browser.press("{backspace.repeat(3)}0107\r"), ["104 must be later than 107."])
}

test "a comparison goes from one trench to another, and only a lies-above gives an order" {
  files = each(street().same(2, 12), street().same(12, 2)).files()
  expect screens.panel(Browser(files).press("g11\rc3\r"), "11 and 3")[..4] == [
    "11 must be later than 3.",
    "11 lies above 12 relations.csv:4",
    "12 is the same as 2 same.csv:2",
    "2 lies above 3 relations.csv:3",
  ]
  expect screens.panel(Browser(files).press("g2\rc12\r"), "2 and 12")[..2]
    == ["2 and 12 are the same deposit.", "2 is the same as 12 same.csv:2"]
  expect shows(Browser(files).press(each("g1\rc11\r", "g3\rc13\r")), ["No chain", "unknown."])
}

test "a comparison says when a loop is in the way" {
  expect shows(Browser(example()).press("g301\rc303\r"), ["each of 301 and 303 above the other."])
  expect shows(Browser(example()).press("g301\rc303\r"), example_loop)
  expect shows(Browser(example()).press("g300\rc305\r"), [
    "300 and 305 are connected only through a loop",
  ])
}

fn Browser.expect_comparison(edit self, expected: Model, here: Size, other: Size) {
  (a, b) = (screens.number(expected, here), screens.number(expected, other))
  verdict: Text = match expected.verdict(here, other) {
    :itself => "That's the same context."
    :one_deposit => "{a} and {b} are the same deposit."
    :earlier => "{a} must be earlier than {b}."
    :later => "{a} must be later than {b}."
    :in_loop => "The records put each of {a} and {b} above the other."
    :doubtful => "{a} and {b} are connected only through a loop, so their order is in doubt."
    :unconnected => "No chain of relations connects {a} and {b}, so their order is unknown."
  }

  title = "{a} and {b}"
  expect screens.panel(@press("g{a}\rc{b}\r"), title).join(" ").starts_with(verdict)
  steps = @read_steps(expected, title)
  expect expected.supports_verdict(screens.chain_of(steps), here, other)
  expect steps.any(step => step.is_disputed(expected))
    == (expected.verdict(here, other) is :in_loop | :doubtful)
}

test "each kind of verdict is shown with a chain that bears it out" (sketch: Sketch, choice: u16) {
  set_time_limit(120s)
  for dig in sketch.digs() {
    expected = Model(dig)
    var browser = Browser.of_dig(dig)
    pairs = expected.spots().flat_map(a => expected.spots().map(b => (a, b)))
    for _, alike in pairs.group_by(((a, b)) => expected.verdict(a, b)) {
      (here, other) = alike[choice % alike.size]
      browser.expect_comparison(expected, here, other)
    }
  }
}
