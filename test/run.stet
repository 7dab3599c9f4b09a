// Types into the built program, PROGRAM, on a terminal of its own, and checks what it draws. The
// sites are far larger than a real one, and their chains are as long as can be.
import exec
import io
import net
import settings
import tasks
import extra/tui

const depth = 100_000

// The text of a site's files.
type Dig {
  contexts: Text = "context,trench,type,from,to\n",
  relations: Text = "upper,lower\n",
  finds: Text = "find,context,kind,from,to\n",
  same: Text = "context,same_as\n",
}

fn Dig.context(edit self, number: Int, trench: Str, kind: Str = "", from: Str = "", to: Str = "") {
  @contexts.add("{number},{trench},{kind},{from},{to}\n")
}

fn Dig.above(edit self, upper: Int, lower: Int) { @relations.add("{upper},{lower}\n") }

// Each context from `top` to `bottom` lies above the next.
fn Dig.stack(edit self, top: Int, bottom: Int) {
  for number in top..bottom { @above(number, number + 1) }
}

// Adds the contexts from `top` to `bottom`, and stacks them.
fn Dig.trench(edit self, name: Str, top: Int, bottom: Int) {
  for number in top..=bottom { @context(number, name) }
  @stack(top, bottom)
}

fn Dig.pair(edit self, first: Int, second: Int) { @same.add("{first},{second}\n") }

fn Dig.find(edit self, number: Int, kind: Str, label: Str, from: Str = "", to: Str = "") {
  @finds.add("{label},{number},{kind},{from},{to}\n")
}

fn Dig.save(self) {
  io.make_folders("dig")
  io.save("dig/contexts.csv", @contexts)
  io.save("dig/relations.csv", @relations)
  io.save("dig/finds.csv", @finds)
  io.save("dig/same.csv", @same)
}

// The only datable find is at the bottom of the column, and beside that is a loop with as many
// contexts again. Each context in the loop has a range, and the last has 100,000 finds.
fn column_and_loop() -> Dig {
  var dig = Dig {}
  dig.find(depth, "seal", "S1", "2600 BCE", "2450 BCE")
  for number in 1..=2 * depth {
    (from, to) = if number > depth { ("2200 BCE", "2000 BCE") } else { ("", "") }
    dig.context(number, "T{number % 50}", "floor", from, to)
    dig.find(number, "bead", "B{number}")
  }

  for number in 1..depth { dig.find(2 * depth, "pottery", "P{number}") }
  dig.stack(1, depth)
  dig.stack(depth + 1, 2 * depth)
  dig.above(2 * depth, depth + 1)
  dig
}

// Each context is the same as the one that's as far down the other trench.
fn tied_trenches() -> Dig {
  half = depth / 2
  var dig = Dig {}
  dig.trench("A", 1, half)
  dig.trench("B", half + 1, depth)
  for number in 1..=half { dig.pair(number, number + half) }
  dig.find(half, "seal", "S1", "2600 BCE")
  dig
}

fn deep_trench() -> Dig {
  var dig = Dig {}
  dig.trench("A", 1, depth)
  dig.find(depth, "seal", "S1", "2600 BCE")
  dig
}

// Trench B stops at context 0, which is the same as the deep trench's top.
fn shallow_trench() -> Dig {
  var dig = deep_trench()
  dig.context(0, "B")
  dig.pair(0, 1)
  dig
}

// Pit 0 is recorded above every context of the deep trench.
fn pit() -> Dig {
  var dig = deep_trench()
  dig.context(0, "A")
  for number in 1..=depth { dig.above(0, number) }
  dig
}

// Each context is the same as the next.
fn one_deposit() -> Dig {
  var dig = Dig {}
  for number in 1..=depth { dig.context(number, "A") }
  for number in 1..depth { dig.pair(number, number + 1) }
  dig.find(1, "seal", "S1", "2600 BCE")
  dig
}

// Types the keys, and plays the program's output on `screen`, which is a terminal emulator, until
// that shows `text`.
fn type_until(terminal: net.Conn, edit screen: tui.Pane, keys: Str, text: Str) {
  terminal.add(keys.bytes)
  while not screen.frame(0).text().contains(text) {
    output = tasks.limit_waits(30s, () => terminal.next()) catch _ { none }
    _ = screen.push(output else panic("it didn't show {text}, but {screen.frame(0).text()}"))
  }
}

// Each step is some keys, and what the screen has to show after them. The `limit` is for each
// step but the first, which waits for the records to load.
fn browse(dig: Dig, steps: [(Str, Str)], limit: Duration? = none) {
  dig.save()
  program = settings.program("PROGRAM") else panic("PROGRAM isn't set")
  options = exec.Start {
    input: :terminal,
    output: :terminal,
    rows: 24,
    columns: 80,
    input_permit: exec.any_input(),
  }

  :started(child) = exec.start("{program} dig", options) else panic("it didn't start")
  terminal = Exec.stream(child, :input) else panic("it has no terminal")
  var screen = tui.Pane.new(80, 24, 0)
  for at, (keys, text) in steps {
    began = Clock.monotonic()
    type_until(terminal, edit screen, keys, text)
    taken = Clock.monotonic() - began
    if at > 0 and limit is some(most) and taken > most { panic("it took {taken} to show {text}") }
  }

  terminal.add("q".bytes)

  // Read to the end, since it can't end while the terminal's buffer is full.
  while tasks.limit_waits(30s, () => terminal.next()) is not none {}
  if not exec.wait_for_end(child) is :exited(0) { panic("it didn't end cleanly") }
}

fn main() {
  browse(column_and_loop(), [
    ("", "200,000 contexts"),
    ("f\x1b[F\r", "Kind of find: seal"),
    ("g1\r", "Earliest date: 2600 BCE, set by seal S1 (2600–2450 BCE) in 100000."),
    ("dd", "Context 3 floor"),
    ("a", "⇣ earlier 5 floor"),
    ("c100000\r", "3 must be later than 100000."),
    ("\rl", "100001 lies above 100002"),
    ("\r", "In a loop"),
    ("g200000\r", "set by the range recorded for 200000 (2200–2000 BCE)."),
    ("i", "Whole record"),
    ("\x1b[F", "pottery P99999"),
    ("\x1b", "Context 200000 floor"),
  ])

  browse(tied_trenches(), [
    ("", "100,000 contexts"),
    ("l", "The relations don't contradict each other."),
    ("g50001\r", "Earliest date: 2600 BCE, set by seal S1 (2600 BCE or later) in 50000."),
    ("a", "Sequence: 0 later, 99998 earlier"),
    ("c50000\r", "50001 must be later than 50000."),
    ("\rs", "Context 1, trench A"),
  ])

  browse(shallow_trench(), [
    ("", "100,001 contexts"),
    ("g0\r", "Sequence: 0 later, 99999 earlier"),
    ("d", "Nothing is recorded directly below 0, but 99999 contexts must be earlier."),
    ("u", "Nothing is known to lie above 0."),
    ("sd", "Context 2, trench A"),
  ])

  browse(
    pit(),
    [
      ("", "100,001 contexts"),
      ("g0\r", "Sequence: 0 later, 100000 earlier"),
      ("d", "Context 1, trench A"),
      ("g100000\r", "Sequence: 100000 later, 0 earlier"),
      ("u", "Context 99999, trench A"),
      ("g0\ra", "↓ below   2"),
      ("d", "100000 contexts lie directly below 0."),
    ],
    limit: 1s,
  )

  browse(one_deposit(), [
    ("", "100,000 contexts"),
    ("g100000\r", "Earliest date: 2600 BCE, set by seal S1 (2600 BCE or later) in 1."),
    ("s", "99999 contexts are the same as 100000."),
    ("c1\r", "100000 and 1 are the same deposit."),
    ("\ri", "Whole record"),
    ("\x1b[F", "Same as 99999"),
    ("\x1b", "Context 100000"),
  ])
}
