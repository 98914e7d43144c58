// Opens a closing's folder, runs the view on the terminal, and saves each change as it's made.
import cli
import io
import screen_io { ScreenIo }
import terminal
import extra/term_ui as ui
import ./app { App }
import ./closing_file
import ./disk/closing_folder { Failure }
import ./disk/closing_keeper { ClosingKeeper }
import ./disk/list_keeper { ListKeeper }
import ./styles
import ./view

// Shows who gets paid first from the sale of a house. The claims and agreements are kept in FOLDER,
// or else in the current folder.
data Options { folder: cli.File? }

Options is cli.Cli { folder as "FOLDER" }

// How long the program has to finish after a signal such as SIGTERM.
const time_to_stop = 5s
const retry_interval = 2s

type State { app: App, closing_keeper: ClosingKeeper, list_keeper: ListKeeper }

fn State.open(folder: Path) -> State {
  (for_closing, for_list) = (ClosingKeeper.open(folder), ListKeeper(folder))
  closing = for_closing.saved
  app = App { closing, list_warning: for_list.warning(closing) }
  State { app, closing_keeper: for_closing, list_keeper: for_list }
}

// Runs after each pass of the view.
fn State.keep_files(edit self) {
  // Each change or undo makes the history longer or shorter.
  is_changed = ui.has_changed("changes", "{@app.earlier.size}")

  // Work goes on after a failure. The screen says so until another try succeeds.
  is_retry = @app.save_failure is not none and ui.every("retry", retry_interval)
  if is_changed or is_retry {
    @closing_keeper.save_changes(edit @app) catch e { @app.save_failure = "{e}" }
  }

  if is_changed { @app.list_warning = @list_keeper.warning(@app.closing) }
  @list_keeper.save_if_asked(edit @app)
}

// Takes over the terminal, runs the view until it ends, and then puts the terminal back.
fn run_on_screen(edit state: State) -> ui.Ending {
  options = ui.Options { theme: styles.theme }
  (ending, received) = terminal.full_screen(time_to_stop, screen => with ScreenIo = screen.io() {
    ui.run(edit state, options, (edit draft, edit provider) => with ui.View = edit provider {
      view.show(edit draft.app)
      draft.keep_files()
    })
  }) catch e {
    fail Failure { message: "can't use the terminal: {e}" }
  }

  // If a signal stopped the program, it exits by that signal once main has returned.
  if received is some(signal) { Signals.exit_with_signal(signal) }
  ending
}

fn sit(edit state: State) -> ui.Ending {
  ending = run_on_screen(edit state)
  state.closing_keeper.save_changes(edit state.app) catch e {
    Console.print(closing_file.encode(state.app.closing))
    fail Failure { message: "can't save the closing, so it's printed above: {e}" }
  }

  state.closing_keeper.warn_of_a_late_edit(state.app)
  ending
}

fn run(folder: Path) -> ui.Ending {
  _lock = closing_folder.lock(folder)
  var state = State.open(folder)
  ending = sit(edit state) catch failure {
    state.closing_keeper.name_kept_copies(state.app)
    fail failure
  }

  state.closing_keeper.name_kept_copies(state.app)
  ending
}

fn main() -> u8 {
  options = cli.read<Options>("paid-first") catch e { return cli.report(e) }
  folder: Path = if options.folder is some(named) { named.path() } else { "." }
  ending = run(folder) catch failure { return io.report(1, "paid-first: {failure.message}") }
  match ending {
    :quit => 0
    :interrupted => 130  // as a shell reports Ctrl-C
  }
}
