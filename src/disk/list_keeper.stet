// Saves the list of agreements when it's asked for, without losing the closing or anything that
// was written in the list by hand.
import io
import ../agreement_list
import ../app { App }
import ../closing { Closing }
import ./closing_folder { File }

pub type ListKeeper {
  file: File,
  closing_file: File,
  // The list that this sitting last saved.
  saved: Text? = none,
}

pub fn ListKeeper.new(folder: Path) -> ListKeeper {
  ListKeeper { file: File.list(folder), closing_file: File.closing(folder) }
}

// The list is saved only when it's asked for, so a change can leave it behind.
pub fn ListKeeper.warning(self, closing: Closing) -> Text? {
  found = @file.read() catch e {
    return "Can't tell whether the saved list is up to date: {e}"
  }

  on_disk = try found
  out_of_date = "{@file.name} is out of date."
  current = agreement_list.write(closing) catch _ { return out_of_date }
  if on_disk == current.bytes { none } else { "{out_of_date} Press s to replace it." }
}

pub fn ListKeeper.save_if_asked(edit self, edit app: App) {
  list = app.list_to_save.take() else return
  var kept = ""
  {
    if @threat_to_closing() is some(why) { return app.refuse("The list wasn't saved: {why}") }
    if @file.read() is some(found) and not @is_replaceable(found, list, app) {
      kept = "What {@file.name} held is kept in {@file.keep_a_copy()}.\n"
    }

    io.save(@file.path, list)
  } catch e {
    return app.refuse("{kept}The list wasn't saved: {e}")
  }

  app.notice = :done("{kept}Saved the list of agreements in {@file.path.display()}.")
  app.list_warning = none
  @saved = list
}

// Why saving the list could put it in the closing's place, if it could.
fn ListKeeper.threat_to_closing(self) -> Text? {
  (list, closing) = (@file, @closing_file)
  if io.is_same_file(list.path, closing.path) {
    return "that would write over the closing, since {list.name} and {closing.name} are linked."
  }

  if not io.exists(list.path) and io.exists(closing.path) and io.stat(closing.path) is none {
    return "{closing.name} links to a missing file, which may be {list.name}."
  }

  none
}

// Whether `list` can replace what was found in the file with no loss.
fn ListKeeper.is_replaceable(self, found: [u8], list: Str, app: App) -> Bool {
  if found == list.bytes { return true }
  if @saved is some(last) and found == last.bytes { return true }
  as_opened = agreement_list.write(app.as_opened()) catch _ { return false }
  found == as_opened.bytes
}
