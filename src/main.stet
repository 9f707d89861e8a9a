// partfit FOLDER
//
// Loads the catalog in FOLDER, and shows the parts counter's screen until the clerk quits.
import cli
import io
import screen_io { ScreenIo }
import system
import terminal
import extra/term_ui as ui
import ./app { App }
import ./load
import ./looks
import ./placing
import ./view

claim never uses files except [files.read, placing.place]

// Finds the parts that fit a car, and what now replaces an old number.
data Options {
  folder: cli.File,  // has the catalog's CSV files
}

Options is cli.Cli { folder as "FOLDER" }

// How long the program has to finish after a signal such as SIGTERM.
const time_to_stop = 5s

// Takes over the terminal, runs the view until it ends, and then puts the terminal back.
fn run_on_screen(edit app: App, folder: Path) -> ui.Ending {
  (ending, received) = terminal.full_screen(time_to_stop, screen => with ScreenIo = screen.io() {
    options = ui.Options { theme: looks.theme, uses_alt: false }
    ui.run(edit app, options, (edit draft, edit provider) => with ui.View = edit provider {
      view.show(edit draft, folder)
    })
  })

  // If a signal stopped the program, it exits by that signal once main has returned.
  if received is some(signal) { Signals.exit_with_signal(signal) }
  ending
}

fn main() -> u8 {
  options = cli.read<Options>("partfit") catch e { return cli.report(e) }
  folder = options.folder.path()
  catalog = load.from_folder(folder) catch refused {
    for problem in refused.problems { Log.line("partfit: {system.unquoted_line(problem)}") }
    return 1
  }

  var app = App.new(catalog)
  ending = run_on_screen(edit app, folder) catch e {
    return io.report(1, "partfit: can't use the terminal: {e}")
  }

  match ending {
    :quit => 0
    :interrupted => 130  // as a shell reports Ctrl-C
  }
}
