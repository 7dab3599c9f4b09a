// Types into the built program, PROGRAM, on a terminal of its own, and checks what it draws. The
// site is far larger than a real one, and is one deep column, so its chains are as long as can be.
import exec
import io
import net
import settings
import tasks
import extra/tui

const depth = 100_000

// Context 1 is at the top. The only datable find is at the bottom, and beside the column is a loop
// with as many contexts again. Each context in that has a range, and the last has 100,000 finds.
fn write_site() {
  var contexts = "context,trench,type,from,to\n", relations = "upper,lower\n"
  var finds = "find,context,kind,from,to\nS1,{depth},seal,2600 BCE,2450 BCE\n"
  for number in 1..=2 * depth {
    range = if number > depth { "2200 BCE,2000 BCE" } else { "," }
    contexts.add("{number},T{number % 50},floor,{range}\n")
    finds.add("B{number},{number},bead,,\n")
    if number % depth != 0 { relations.add("{number},{number + 1}\n") }
  }

  for number in 1..depth { finds.add("P{number},{2 * depth},pottery,,\n") }
  relations.add("{2 * depth},{depth + 1}\n")
  io.make_folders("dig")
  io.save("dig/contexts.csv", contexts)
  io.save("dig/relations.csv", relations)
  io.save("dig/finds.csv", finds)
}

// Types the keys, and plays the program's output on `screen`, which is a terminal emulator, until
// that shows `text`.
fn type_until(terminal: net.Conn, edit screen: tui.Pane, keys: Str, text: Str) {
  terminal.add(keys.bytes)
  while not screen.frame(0).text().contains(text) {
    output = tasks.limit_waits(30s, () => terminal.next()) catch _ { none }
    _ = screen.push(output else panic("it didn't show {text}, but {screen.frame(0).text()}"))
  }
}

fn main() {
  program = settings.program("PROGRAM") else panic("PROGRAM isn't set")
  options = exec.Start {
    input: :terminal,
    output: :terminal,
    rows: 24,
    columns: 80,
    input_permit: exec.any_input(),
  }

  write_site()
  :started(child) = exec.start("{program} dig", options) else panic("it didn't start")
  terminal = Exec.stream(child, :input) else panic("it has no terminal")
  var screen = tui.Pane.new(80, 24, 0)
  steps = [
    ("", "200,000 contexts"),
    ("f\x1b[F\r", "Kind of find: seal"),
    ("g1\r", "Earliest date: 2600 BCE, set by seal S1 (2600–2450 BCE) in 100000."),
    ("dd", "Context 3 floor"),
    ("a", "⇣ earlier 5 floor"),
    ("c100000\r", "3 must be later than 100000."),
    ("\rl", "100001 lies above 100002"),
    ("\r", "In a loop"),
    ("g200000\r", "set by the range recorded for 200000 (2200–2000 BCE)."),
    ("i", "Whole record"),
    ("\x1b[F", "pottery P99999"),
    ("\x1b", "Context 200000 floor"),
  ]

  for (keys, text) in steps { type_until(terminal, edit screen, keys, text) }
  terminal.add("q".bytes)

  // Read to the end, since it can't end while the terminal's buffer is full.
  while tasks.limit_waits(30s, () => terminal.next()) is not none {}
  if not exec.wait_for_end(child) is :exited(0) { panic("it didn't end cleanly") }
}
