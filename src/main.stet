// layers FOLDER
//
// Loads an excavation's records from FOLDER, and browses them until the user quits.
import cli
import io
import screen_io { ScreenIo }
import system
import terminal
import extra/term_ui as ui
import ./app { App }
import ./records { Files, Records }
import ./site { Site }
import ./view

// Browses the layers of an excavation, whose records are the CSV files in FOLDER.
data Options { folder: cli.File }

Options is cli.Cli { folder as "FOLDER" }

// How long the program has to finish after a signal such as SIGTERM.
const time_to_stop = 5s

fn read_files(folder: Path) -> Files {
  Files {
    contexts: io.read_text("{folder}/{records.contexts_file}"),
    relations: io.read_text("{folder}/{records.relations_file}"),
    finds: read_if_there("{folder}/{records.finds_file}"),
    same: read_if_there("{folder}/{records.same_file}"),
  }
}

fn read_if_there(file: Path) -> Text? {
  io.read_text(file) catch io.Error { reason: :missing, .. } { none }
}

// Takes over the terminal, runs the view until it ends, and then puts the terminal back.
fn run_on_screen(edit app: App) -> ui.Ending {
  (ending, received) = terminal.full_screen(time_to_stop, screen => with ScreenIo = screen.io() {
    ui.run(edit app, (edit draft, edit provider) => with ui.View = edit provider {
      view.show(edit draft)
    })
  })

  // If a signal stopped the program, it exits by that signal once main has returned.
  if received is some(signal) { Signals.exit_with_signal(signal) }
  ending
}

fn main() -> u8 {
  options = cli.read<Options>("layers") catch e { return cli.report(e) }
  files = read_files(options.folder.path()) catch e { return io.report(1, "layers: {e}") }
  loaded = Records.read(files) catch e {
    for problem in e.problems {
      Log.line(system.unquoted_line("{problem.file}:{problem.line}: {problem.message}"))
    }

    return io.report(1, "layers: the records can't be loaded until that is mended")
  }

  var app = App(Site(loaded))
  ending = run_on_screen(edit app) catch e {
    return io.report(1, "layers: can't use the terminal: {e}")
  }

  match ending {
    :quit => 0
    :interrupted => 130  // as a shell reports Ctrl-C
  }
}
