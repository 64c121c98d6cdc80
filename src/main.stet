// gaugings GAUGINGS
//
// Reads the gaugings, and runs the picker on the terminal until the user quits.
import cli
import io
import screen_io { ScreenIo }
import terminal
import extra/term_ui as ui
import ./app { App }
import ./gauging { Gauging }
import ./rating { Rating }
import ./view

// Picks the gaugings that a rating curve is fitted to.
data Options {
  gaugings: cli.File,  // a CSV file with the columns site, party, date, stage and discharge
}

Options is cli.Cli { gaugings as "GAUGINGS" }

// How long the program has to finish after a signal such as SIGTERM.
const time_to_stop = 5s

type Failure { message: LogLine }

fn load_gaugings(path: Path) -> List<Gauging> {
  gaugings = gauging.from_csv(io.read_text(path)) catch e {
    fail Failure { message: "can't read the gaugings: {e}" }
  }

  if gaugings.is_empty() { fail Failure { message: "that file has no gaugings" } }
  gaugings
}

// Takes over the terminal, runs the view until it ends, and then puts the terminal back.
fn run_on_screen(edit app: App) -> ui.Ending {
  (ending, received) = terminal.full_screen(time_to_stop, screen => with ScreenIo = screen.io() {
    ui.run(edit app, (edit draft, edit provider) => with ui.View = edit provider {
      view.show(edit draft)
    })
  })

  // If a signal stopped the program, it exits by that signal once main has returned.
  if received is some(signal) { Signals.exit_with_signal(signal) }
  ending
}

fn run(options: Options) -> ui.Ending {
  var app = App.new(Rating.new(load_gaugings(options.gaugings.path())))
  run_on_screen(edit app) catch e { fail Failure { message: "can't use the terminal: {e}" } }
}

fn main() -> u8 {
  options = cli.read<Options>("gaugings") catch e { return cli.report(e) }
  ending = run(options) catch failure { return io.report(1, "gaugings: {failure.message}") }
  match ending {
    :quit => 0
    :interrupted => 130  // as a shell reports Ctrl-C
  }
}
