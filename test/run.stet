// Types into the built program, PROGRAM, on a terminal of its own, and checks what it draws. The
// sites are far larger than a real one, and their chains are as long as can be.
import exec
import io
import net
import settings
import tasks
import extra/tui

const depth = 100_000

// Context 1 is at the top. The only datable find is at the bottom, and beside the column is a loop
// with as many contexts again. Each context in that has a range, and the last has 100,000 finds.
fn write_site() {
  var contexts = "context,trench,type,from,to\n", relations = "upper,lower\n"
  var finds = "find,context,kind,from,to\nS1,{depth},seal,2600 BCE,2450 BCE\n"
  for number in 1..=2 * depth {
    range = if number > depth { "2200 BCE,2000 BCE" } else { "," }
    contexts.add("{number},T{number % 50},floor,{range}\n")
    finds.add("B{number},{number},bead,,\n")
    if number % depth != 0 { relations.add("{number},{number + 1}\n") }
  }

  for number in 1..depth { finds.add("P{number},{2 * depth},pottery,,\n") }
  relations.add("{2 * depth},{depth + 1}\n")
  io.make_folders("dig")
  io.save("dig/contexts.csv", contexts)
  io.save("dig/relations.csv", relations)
  io.save("dig/finds.csv", finds)
}

// Two trenches, in which each context is the same as the one at its level in the other. The only
// find is at the bottom of the first.
fn write_trenches() {
  half = depth / 2
  var contexts = "context,trench\n", relations = "upper,lower\n", same = "context,same_as\n"
  for number in 1..=depth {
    contexts.add("{number},{if number <= half { "A" } else { "B" }}\n")
    if number % half != 0 { relations.add("{number},{number + 1}\n") }
    if number <= half { same.add("{number},{number + half}\n") }
  }

  save_tied(contexts, relations, same, half)
}

// One deep trench, and another that stops at context 0, which is the same as the first one's top.
fn write_shallow_trench() {
  var contexts = "context,trench\n0,B\n", relations = "upper,lower\n"
  for number in 1..=depth {
    contexts.add("{number},A\n")
    if number < depth { relations.add("{number},{number + 1}\n") }
  }

  save_tied(contexts, relations, "context,same_as\n0,1\n", depth)
}

// One deep trench, and pit 0, which is recorded above every context in it.
fn write_pit() {
  var contexts = "context,trench\n0,A\n", relations = "upper,lower\n"
  for number in 1..=depth {
    contexts.add("{number},A\n")
    relations.add("0,{number}\n")
    if number < depth { relations.add("{number},{number + 1}\n") }
  }

  save_tied(contexts, relations, "context,same_as\n", depth)
}

// Each context is the same as the next, and the only find is in the first.
fn write_deposit() {
  var contexts = "context,trench\n", same = "context,same_as\n"
  for number in 1..=depth {
    contexts.add("{number},A\n")
    if number < depth { same.add("{number},{number + 1}\n") }
  }

  save_tied(contexts, "upper,lower\n", same, 1)
}

fn save_tied(contexts: Str, relations: Str, same: Str, find_in: Int) {
  io.make_folders("dig")
  io.save("dig/contexts.csv", contexts)
  io.save("dig/relations.csv", relations)
  io.save("dig/same.csv", same)
  io.save("dig/finds.csv", "find,context,kind,from,to\nS1,{find_in},seal,2600 BCE,\n")
}

// Types the keys, and plays the program's output on `screen`, which is a terminal emulator, until
// that shows `text`.
fn type_until(terminal: net.Conn, edit screen: tui.Pane, keys: Str, text: Str) {
  terminal.add(keys.bytes)
  while not screen.frame(0).text().contains(text) {
    output = tasks.limit_waits(30s, () => terminal.next()) catch _ { none }
    _ = screen.push(output else panic("it didn't show {text}, but {screen.frame(0).text()}"))
  }
}

// Each step is some keys, and what the screen has to show after them. The `limit` is for each
// step but the first, which waits for the records to load.
fn browse(steps: [(Str, Str)], limit: Duration? = none) {
  program = settings.program("PROGRAM") else panic("PROGRAM isn't set")
  options = exec.Start {
    input: :terminal,
    output: :terminal,
    rows: 24,
    columns: 80,
    input_permit: exec.any_input(),
  }

  :started(child) = exec.start("{program} dig", options) else panic("it didn't start")
  terminal = Exec.stream(child, :input) else panic("it has no terminal")
  var screen = tui.Pane.new(80, 24, 0)
  for at, (keys, text) in steps {
    began = Clock.monotonic()
    type_until(terminal, edit screen, keys, text)
    taken = Clock.monotonic() - began
    if at > 0 and limit is some(most) and taken > most { panic("it took {taken} to show {text}") }
  }

  terminal.add("q".bytes)

  // Read to the end, since it can't end while the terminal's buffer is full.
  while tasks.limit_waits(30s, () => terminal.next()) is not none {}
  if not exec.wait_for_end(child) is :exited(0) { panic("it didn't end cleanly") }
}

fn main() {
  write_site()
  browse([
    ("", "200,000 contexts"),
    ("f\x1b[F\r", "Kind of find: seal"),
    ("g1\r", "Earliest date: 2600 BCE, set by seal S1 (2600–2450 BCE) in 100000."),
    ("dd", "Context 3 floor"),
    ("a", "⇣ earlier 5 floor"),
    ("c100000\r", "3 must be later than 100000."),
    ("\rl", "100001 lies above 100002"),
    ("\r", "In a loop"),
    ("g200000\r", "set by the range recorded for 200000 (2200–2000 BCE)."),
    ("i", "Whole record"),
    ("\x1b[F", "pottery P99999"),
    ("\x1b", "Context 200000 floor"),
  ])

  write_trenches()
  browse([
    ("", "100,000 contexts"),
    ("l", "The relations don't contradict each other."),
    ("g50001\r", "Earliest date: 2600 BCE, set by seal S1 (2600 BCE or later) in 50000."),
    ("a", "Sequence: 0 later, 99998 earlier"),
    ("c50000\r", "50001 must be later than 50000."),
    ("\rs", "Context 1, trench A"),
  ])

  write_shallow_trench()
  browse([
    ("", "100,001 contexts"),
    ("g0\r", "Sequence: 0 later, 99999 earlier"),
    ("d", "Nothing is recorded directly below 0, but 99999 contexts must be earlier."),
    ("u", "Nothing is known to lie above 0."),
    ("sd", "Context 2, trench A"),
  ])

  write_pit()
  browse(
    [
      ("", "100,001 contexts"),
      ("g0\r", "Sequence: 0 later, 100000 earlier"),
      ("d", "Context 1, trench A"),
      ("g100000\r", "Sequence: 100000 later, 0 earlier"),
      ("u", "Context 99999, trench A"),
      ("g0\ra", "↓ below   2"),
      ("d", "100000 contexts lie directly below 0."),
    ],
    limit: 1s,
  )

  write_deposit()
  browse([
    ("", "100,000 contexts"),
    ("g100000\r", "Earliest date: 2600 BCE, set by seal S1 (2600 BCE or later) in 1."),
    ("s", "99999 contexts are the same as 100000."),
    ("c1\r", "100000 and 1 are the same deposit."),
    ("\ri", "Whole record"),
    ("\x1b[F", "Same as 99999"),
    ("\x1b", "Context 100000"),
  ])
}
