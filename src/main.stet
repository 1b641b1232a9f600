// letters FILE [--list]
//
// Opens a collection of letters on the terminal, or prints its listing.
import cli
import io
import screen_io { ScreenIo }
import system
import terminal
import extra/term_ui as ui
import ./app { App }
import ./listing
import ./storage
import ./view

// Nothing is written except by taking up a change, so the file can't get ahead of the screen.
claim never uses files except [files.read, app.App.adopt]

// Dates undated letters by their place among others. Each change is saved in FILE.
data Options {
  file: cli.File,
  list: Bool,  // print the listing and stop
}

Options is cli.Cli { file as "FILE" }

// How long the program has to finish after a signal such as SIGTERM.
const time_to_stop = 5s

// Takes over the terminal, runs the view until it ends, and then puts the terminal back.
fn run_on_screen(take app: App) -> ui.Ending {
  var state = view.Screen.new(app)
  (ending, received) = terminal.full_screen(time_to_stop, screen => with ScreenIo = screen.io() {
    // No key uses Alt, so Esc and a quick second key are two keys.
    ui.run(
      edit state,
      ui.Options { uses_alt: false },
      (edit draft, edit provider) => with ui.View = edit provider { draft.show() },
    )
  })

  // If a signal stopped the program, it exits by that signal once main has returned.
  if received is some(signal) { Signals.exit_with_signal(signal) }
  ending
}

fn edit_collection(path: Path) -> u8 {
  app = App.open(path)
  ending = run_on_screen(app) catch e {
    return io.report(1, "letters: can't use the terminal: {e}")
  }

  // Each change was saved as it was made, so there's nothing left to do.
  match ending {
    :quit => 0
    :interrupted => 130  // as a shell reports Ctrl-C
  }
}

fn print_listing(path: Path) -> u8 {
  collection = storage.decode(io.read(path))
  io.write_stdout(listing.text(collection)) catch e {
    return io.report(1, "letters: the listing was lost: {e}")
  }

  0
}

fn main() -> u8 {
  options = cli.read<Options>("letters") catch e { return cli.report(e) }
  path = options.file.path()

  // Either job only fails if it can't open the file.
  (if options.list { print_listing(path) } else { edit_collection(path) }) catch e {
    match e {
      io.Error(problem) => io.report(1, "letters: {problem}")
      storage.Invalid { reason } =>
        io.report(1, "letters: that file isn't a valid collection: {system.unquoted_line(reason)}")
    }
  }
}
