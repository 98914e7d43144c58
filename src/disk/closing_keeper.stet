// Opens the closing and saves its changes, without losing an edit that was made from outside.
import io
import ../app { App }
import ../closing { Closing }
import ../closing_file
import ./closing_folder { Failure, File }

pub type ClosingKeeper {
  file: File,
  // The closing that was opened or last saved.
  pub readonly saved: Closing,
  // What the file was last known to hold. It was opened or written here, or a copy of it is kept.
  known: List<u8>?,
  // What a save that failed was writing, which may have reached the file even so.
  attempted: List<u8>? = none,
}

pub fn ClosingKeeper.open(folder: Path) -> ClosingKeeper {
  file = File.closing(folder)
  found = file.read() catch e { fail Failure { message: "can't read the closing: {e}" } }
  bytes = found else return ClosingKeeper { file, saved: Closing(), known: none }
  saved = closing_file.decode(bytes) catch e {
    fail Failure { message: "{file.name} doesn't hold a valid closing: {e.reason}" }
  }

  ClosingKeeper { file, saved, known: bytes }
}

// Whether a save can replace these contents with no loss.
fn ClosingKeeper.is_replaceable(self, found: List<u8>) -> Bool {
  @known == some(found) or @attempted == some(found)
}

pub fn ClosingKeeper.save_changes(edit self, edit app: App) {
  // After a failure, the file may hold either version.
  if app.closing == @saved and app.save_failure is none { return }

  ours = closing_file.encode(app.closing).into_bytes()
  found = @file.read()
  if found is some(contents) and not @is_replaceable(contents) {
    app.kept_copies.push(@file.keep_a_copy())
  }

  // If this save fails, the next try may find either of these, and mustn't take it for a new edit.
  (@known, @attempted) = (found, ours)
  io.save(@file.path, ours)

  // From here on, even an edit back to the earlier version is an outside edit.
  @known = @attempted.take()
  @saved = app.closing
  app.save_failure = none
}

// An outside edit that no save came after is left as it is, though it may have undone the
// officer's.
pub fn ClosingKeeper.warn_of_a_late_edit(self, app: App) {
  if app.earlier.is_empty() { return }

  found = @file.read() catch e {
    return Log.line("paid-first: can't tell whether the closing is still saved: {e}")
  }

  if found is some(contents) and @is_replaceable(contents) { return }
  Log.line(
    "paid-first: {@file.name} was changed or deleted from outside after the last save, so what was entered on the screen may not be in it"
  )
}

// The screen names only the latest, and may have closed before it could.
pub fn ClosingKeeper.name_kept_copies(self, app: App) {
  for name in app.kept_copies {
    Log.line("paid-first: an outside edit to {@file.name} is kept in {name}")
  }
}
