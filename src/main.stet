// gaugings GAUGINGS CHOICES
//
// Reads the gaugings, runs the picker on the terminal, and saves the choices as they change.
import cli
import io
import screen_io { ScreenIo }
import terminal
import extra/term_ui as ui
import ./app { App }
import ./choices_file { ChoicesFile }
import ./sheet { Sheet }
import ./view
import ./warnings { Warnings }
import ./wording

// Picks the gaugings that a rating curve is fitted to.
data Options {
  gaugings: cli.File,  // a CSV file with the columns site, party, date, stage and discharge
  choices: cli.File,   // a JSON file for the selection, shifts and breaks, made if it's missing
}

Options is cli.Cli { gaugings as "GAUGINGS", choices as "CHOICES" }

// How long the program has to finish after a signal such as SIGTERM.
const time_to_stop = 5s
const save_interval = 250ms

type State { app: App, file: ChoicesFile }
type Failure { message: LogLine }

fn load_sheet(path: Path) -> Sheet {
  loaded = sheet.read(io.read_text(path)) catch e {
    fail Failure { message: "can't read the gaugings: {e}" }
  }

  if loaded.gaugings.is_empty() { fail Failure { message: "that file has no gaugings" } }
  loaded
}

fn load(options: Options) -> State {
  Sheet { gaugings, joined_rows } = load_sheet(options.gaugings.path())
  (file, rating) = choices_file.open(options.choices.path(), gaugings) catch e {
    fail Failure { message: "can't read the choices: {e}" }
  }

  State { app: App.new(rating, Warnings.new(joined_rows, file.missing)), file }
}

// A save that fails is tried again, so the user can carry on while they free some space.
fn autosave(path: Path, edit state: State) {
  if not state.file.is_behind(state.app.rating) {
    state.app.save_error = none
  } else if ui.every("save", save_interval) {
    // The branch above would only clear this after the screen has been drawn.
    state.app.save_error = none
    state.file.save(path, state.app.rating) catch e { state.app.save_error = "{e}" }
  }
}

// Takes over the terminal, runs the view until it ends, and then puts the terminal back.
fn run_on_screen(choices_path: Path, edit state: State) -> ui.Ending {
  (ending, received) = terminal.full_screen(time_to_stop, screen => with ScreenIo = screen.io() {
    ui.run(edit state, (edit draft, edit provider) => with ui.View = edit provider {
      view.show(edit draft.app)
      autosave(choices_path, edit draft)
    })
  })

  // If a signal stopped the program, it exits by that signal once main has returned.
  if received is some(signal) { Signals.exit_with_signal(signal) }
  ending
}

fn save_or_print(path: Path, edit state: State) {
  if not state.file.is_behind(state.app.rating) { return }
  state.file.save(path, state.app.rating) catch e {
    Console.print(state.file.json_for(state.app.rating))
    fail Failure { message: "can't save the choices, so they're printed above: {e}" }
  }
}

fn run(options: Options) -> ui.Ending {
  var state = load(options)
  ending = run_on_screen(options.choices.path(), edit state) catch e {
    fail Failure { message: "can't use the terminal: {e}" }
  }

  if ending is :quit {
    for line in state.app.warnings.lines() { io.print_error(line.text) }
  }

  save_or_print(options.choices.path(), edit state)
  if ending is :quit {
    rating = state.app.rating
    for index, segment in rating.segments {
      Console.print(wording.segment(segment, index, rating.breaks))
    }
  }

  ending
}

fn main() -> u8 {
  options = cli.read<Options>("gaugings") catch e { return cli.report(e) }
  ending = run(options) catch failure { return io.report(1, "gaugings: {failure.message}") }
  match ending {
    :quit => 0
    :interrupted => 130  // as a shell reports Ctrl-C
  }
}
