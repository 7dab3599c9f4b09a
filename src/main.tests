// These tests run the real main on a fake terminal. Time is simulated, so waiting takes no time.
import file_details
import sockets { FakeSignals }
import system { FakeDisk, FakeEnv, FakeLog, FakeStdin, FakeStdout }
import unix { FakeTerminal }
import extra/tui

fn disk_with_records() -> FakeDisk {
  var disk = FakeDisk.new()
  disk.files["dig/contexts.csv"] = concat(["context,trench,type\n1,A,floor\n2,A,pit fill\n"])
  disk.files["dig/relations.csv"] = concat(["upper,lower\n1,2\n"])
  disk
}

with Env = FakeEnv { vars: Map(), arguments: ["dig"] },
  Fs, Disk, FileControl = disk_with_records(),
  Log = FakeLog.new(),
  Signals = FakeSignals.new(),
  Stdin = FakeStdin { input: [], stays_open: true },
  Stdout, Console = FakeStdout.new(),
  Terminal = FakeTerminal.new()

test "the records are shown until q, and the terminal is put back" {
  run_as_written()  // If the q were lost, the program would rightly keep running.
  Stdin.after(1s, "q")
  expect main() == 0 and Terminal.mode is :normal
  expect Stdout.out.contains("floor")
}

test "Ctrl-C isn't a success" {
  run_as_written()
  Stdin.after(1s, each("\x03", "\ri\x03"))  // in the list, and in the whole record
  expect main() == 130
}

test "the terminal is put back after SIGTERM" {
  run_as_written()
  Signals.after(1s, :term)
  _ = main()
  expect Terminal.mode is :normal and Signals.exit_signal == :term
}

test "it says so if there's no terminal" {
  run_as_written()
  Terminal.attached = false
  expect main() == 1 and Log.lines.any(line => line.contains("can't use the terminal"))
}

test "a missing file is named" {
  run_as_written()
  _ = Fs.files.swap_remove("dig/contexts.csv")
  expect main() == 1 and Log.lines.any(line => line.contains("contexts.csv"))
}

test "bad records are listed, and the browser doesn't start" {
  run_as_written()
  Fs.files["dig/contexts.csv"] = concat(["context,trench\n1,A\n1,B\n"])
  expect main() == 1 and Stdout.out.is_empty()
  expect Log.lines[0] == "contexts.csv:3: context 1 is already on line 2"
}

test "the files' problems are listed in order, but only once contexts.csv has none" {
  run_as_written()
  is_repeated = each(false, true)
  repeat = if is_repeated { "2,B\n" } else { "" }
  Fs.files["dig/contexts.csv"] = concat(["context,trench\n1,A\n2,A\n{repeat}"])
  Fs.files["dig/relations.csv"] = concat(["upper,lower\n1,9\n"])
  Fs.files["dig/finds.csv"] = concat(["find,context,kind,from,to\nP1,2,pottery,2600,\n"])
  Fs.files["dig/same.csv"] = concat(["context,same_as\n1,1\n"])
  problems: List<Text> = if is_repeated {
    ["contexts.csv:4: context 2 is already on line 3"]
  } else {
    [
      "relations.csv:2: context 9 isn't in contexts.csv",
      `finds.csv:2: "2600" isn't a year, such as 2600 BCE or 150 CE`,
      "same.csv:2: context 1 can't be the same as itself",
    ]
  }

  expect main() == 1
  expect Log.lines == problems + ["layers: the records can't be loaded until that is mended"]
}

test "a file of finds that can't be read isn't taken for a missing one" {
  run_as_written()
  Fs.files["dig/finds.csv"] = [0xff]
  expect main() == 1 and Log.lines.any(line => line.contains("finds.csv"))
}

test "each line with a ditto mark is named, and the browser doesn't start" {
  run_as_written()
  Stdin.after(1s, "q")
  Fs.files["dig/finds.csv"] = concat([
    "find,context,kind,from,to,description\n",
    "P1,2,pottery,2600 BCE,2450 BCE,\"\n",
    "SF1,1,coin,150 CE,200 CE,\"\n",
  ])
  expect main() == 1 and Stdout.out.is_empty()
  expect Log.lines[0].starts_with("finds.csv:2: ") and Log.lines[0].contains("ditto mark")
  expect Log.lines[1].starts_with("finds.csv:3: ") and Log.lines[1].contains("ditto mark")
}

test "every bad row of same.csv is named, and the browser doesn't start" {
  run_as_written()
  Fs.files["dig/contexts.csv"] = concat(["context,trench\n1,A\n2,A\n3,A\n12,B\n"])
  Fs.files["dig/same.csv"] = concat(["context,same_as\n2,99\n3,3\nx,12\n"])
  expect main() == 1 and Stdout.out.is_empty()
  expect Log.lines[..3] == [
    "same.csv:2: context 99 isn't in contexts.csv",
    "same.csv:3: context 3 can't be the same as itself",
    `same.csv:4: "x" isn't a context number`,
  ]
}

test "a same.csv that can't be read isn't taken for a missing one" {
  run_as_written()
  Fs.files["dig/same.csv"] = [0xff]
  expect main() == 1 and Log.lines.any(line => line.contains("same.csv"))
}

// What the terminal showed before the program left the full screen.
fn drawn() -> Text {
  var screen = tui.Pane.new(80, 24, 0)
  _ = screen.push(Stdout.out.cut_bytes("\x1b[?1049l").0)
  screen.frame(0).text()
}

test "a same.csv that's misnamed, or is a link to nothing, is warned of" {
  run_as_written()
  Stdin.after(1s, "q")
  Fs.files["dig/Same.csv"] = concat(["context,same_as\n1,2\n"])
  if each(false, true) { file_details.make_symlink("gone.csv", "dig/same.csv") }
  expect main() == 0
  expect drawn().contains(`No "same as" was loaded from same.csv.`)
}
