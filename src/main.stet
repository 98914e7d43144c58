// Opens a closing's folder, runs the view on the terminal, and saves each change as it's made.
import cli
import file_details
import io
import screen_io { ScreenIo }
import terminal
import extra/term_ui as ui
import ./agreement_list
import ./app { App }
import ./closing { Closing }
import ./closing_file
import ./styles
import ./view

// Shows who gets paid first from the sale of a house. The claims and agreements are kept in FOLDER,
// or else in the current folder.
data Options { folder: cli.File? }

Options is cli.Cli { folder as "FOLDER" }

// How long the program has to finish after a signal such as SIGTERM.
const time_to_stop = 5s
const retry_interval = 2s

type Failure { message: LogLine }

type State {
  app: App,
  // The closing that was opened or last saved.
  saved: Closing,
  // What closing.json may hold that a save can replace with no loss.
  replaceable: List<List<u8>>,
  // The list of agreements that this sitting last saved.
  saved_list: Text? = none,
}

// Two copies on one folder would each overwrite the other's changes.
fn lock(folder: Path) -> io.Lock {
  {
    io.make_folders(folder)
    io.lock("{folder}/", 0s)
  } catch e {
    if e.reason is :busy {
      fail Failure { message: "that closing is open in another window" }
    }

    fail Failure { message: "can't use the folder: {e}" }
  }
}

// Returns none only if nothing has that name. `io.read` would take a link to a missing file for no
// file, and would wait on a named pipe.
fn read_if_there(path: Path) -> List<u8>? {
  if not io.exists(path) { return none }
  file = file_details.open_regular_file(path) catch e {
    if e.reason is not :missing { fail e }
    fail io.Error { ..e, path: "{e.path} (what it links to)" }
  }

  file.read_all()
}

fn load(folder: Path) -> State {
  found = read_if_there("{folder}/closing.json") catch e {
    fail Failure { message: "can't read the closing: {e}" }
  }

  bytes = found else return State { app: App {}, saved: Closing(), replaceable: [] }
  saved = closing_file.decode(bytes) catch e {
    fail Failure { message: "closing.json doesn't hold a valid closing: {e.reason}" }
  }

  State { app: App { closing: saved }, saved, replaceable: [bytes] }
}

// Copies a file to the first free number, and returns the copy's name.
fn keep_a_copy(folder: Path, stem: Str, extension: Str) -> Text {
  var number = 1
  loop {
    name = "{stem}.other-{number}.{extension}"
    if not io.exists("{folder}/{name}") {
      file_details.copy_new("{folder}/{stem}.{extension}", "{folder}/{name}")
      return name
    }

    number += 1
  }
}

fn save_changes(folder: Path, edit state: State) {
  // After a failure, the file may hold either version.
  if state.app.closing == state.saved and state.app.save_failure is none { return }

  path: Path = "{folder}/closing.json"
  ours = closing_file.encode(state.app.closing).into_bytes()
  if read_if_there(path) is some(found) {
    if not state.replaceable.has(found) {
      state.app.kept_copies.push(keep_a_copy(folder, "closing", "json"))
    }

    state.replaceable = [found, ours]
  } else {
    state.replaceable = [ours]
  }

  io.save(path, ours)
  state.replaceable = [ours]
  state.saved = state.app.closing
  state.app.save_failure = none
}

// Work goes on after a failure. The screen says so until another try succeeds.
fn autosave(folder: Path, edit state: State, is_changed: Bool) {
  is_retry = state.app.save_failure is not none and ui.every("retry", retry_interval)
  if is_changed or is_retry {
    save_changes(folder, edit state) catch e { state.app.save_failure = "{e}" }
  }
}

// Why saving the list could put it in the closing's place, if it could.
fn threat_to_closing(folder: Path) -> Text? {
  list: Path = "{folder}/agreements.txt"
  closing: Path = "{folder}/closing.json"
  if io.is_same_file(list, closing) {
    return "that would write over the closing, since agreements.txt and closing.json are linked."
  }

  if not io.exists(list) and io.exists(closing) and io.stat(closing) is none {
    return "closing.json links to a missing file, which may be agreements.txt."
  }

  none
}

// Whether `list` can replace what was found in agreements.txt with no loss.
fn is_replaceable_list(found: [u8], list: Str, state: State) -> Bool {
  if found == list.bytes { return true }
  if state.saved_list is some(last) and found == last.bytes { return true }
  as_opened = agreement_list.write(state.app.as_opened()) catch _ { return false }
  found == as_opened.bytes
}

fn save_requested_list(folder: Path, edit state: State) {
  list = state.app.list_to_save.take() else return
  path: Path = "{folder}/agreements.txt"
  var kept = ""
  {
    if threat_to_closing(folder) is some(why) {
      return state.app.refuse("The list wasn't saved: {why}")
    }

    if read_if_there(path) is some(found) and not is_replaceable_list(found, list, state) {
      name = keep_a_copy(folder, "agreements", "txt")
      kept = "What agreements.txt held is kept in {name}.\n"
    }

    io.save(path, list)
  } catch e {
    return state.app.refuse("{kept}The list wasn't saved: {e}")
  }

  state.app.notice = :done("{kept}Saved the list of agreements in {path.display()}.")
  state.app.list_warning = none
  state.saved_list = list
}

// The list is saved only when it's asked for, so a change can leave it behind.
fn list_warning(folder: Path, closing: Closing) -> Text? {
  found = read_if_there("{folder}/agreements.txt") catch e {
    return "Can't tell whether the saved list is up to date: {e}"
  }

  saved = try found
  current = agreement_list.write(closing) catch _ { return "agreements.txt is out of date." }
  if saved == current.bytes { return none }
  "agreements.txt is out of date. Press s to replace it."
}

fn keep_files(folder: Path, edit state: State) {
  // Each change or undo makes the history longer or shorter.
  is_changed = ui.has_changed("changes", "{state.app.earlier.size}")
  autosave(folder, edit state, is_changed)
  if is_changed {
    state.app.list_warning = list_warning(folder, state.app.closing)
  }

  save_requested_list(folder, edit state)
}

// Takes over the terminal, runs the view until it ends, and then puts the terminal back.
fn run_on_screen(folder: Path, edit state: State) -> ui.Ending {
  options = ui.Options { theme: styles.theme }
  (ending, received) = terminal.full_screen(time_to_stop, screen => with ScreenIo = screen.io() {
    ui.run(edit state, options, (edit draft, edit provider) => with ui.View = edit provider {
      view.show(edit draft.app)
      keep_files(folder, edit draft)
    })
  }) catch e {
    fail Failure { message: "can't use the terminal: {e}" }
  }

  // If a signal stopped the program, it exits by that signal once main has returned.
  if received is some(signal) { Signals.exit_with_signal(signal) }
  ending
}

// An outside edit that no save came after is left as it is, though it may have undone the
// officer's.
fn warn_of_a_late_edit(folder: Path, state: State) {
  if state.app.earlier.is_empty() { return }

  found = read_if_there("{folder}/closing.json") catch e {
    return Log.line("paid-first: can't tell whether the closing is still saved: {e}")
  }

  if found is some(contents) and state.replaceable.has(contents) { return }
  Log.line(
    "paid-first: closing.json was changed or deleted from outside after the last save, so what was entered on the screen may not be in it"
  )
}

fn sit(folder: Path, edit state: State) -> ui.Ending {
  state.app.list_warning = list_warning(folder, state.saved)
  ending = run_on_screen(folder, edit state)
  save_changes(folder, edit state) catch e {
    Console.print(closing_file.encode(state.app.closing))
    fail Failure { message: "can't save the closing, so it's printed above: {e}" }
  }

  warn_of_a_late_edit(folder, state)
  ending
}

// The screen names only the latest, and may have closed before it could.
fn name_kept_copies(app: App) {
  for name in app.kept_copies {
    Log.line("paid-first: an outside edit to closing.json is kept in {name}")
  }
}

fn run(folder: Path) -> ui.Ending {
  _lock = lock(folder)
  var state = load(folder)
  ending = sit(folder, edit state) catch failure {
    name_kept_copies(state.app)
    fail failure
  }

  name_kept_copies(state.app)
  ending
}

fn main() -> u8 {
  options = cli.read<Options>("paid-first") catch e { return cli.report(e) }
  folder: Path = if options.folder is some(named) { named.path() } else { "." }
  ending = run(folder) catch failure { return io.report(1, "paid-first: {failure.message}") }
  match ending {
    :quit => 0
    :interrupted => 130  // as a shell reports Ctrl-C
  }
}
