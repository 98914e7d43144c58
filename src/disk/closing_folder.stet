// A closing's folder, and the two files that are kept in it.
import file_details
import io

// Why the program can't start, or can't end well.
pub data Failure { message: LogLine }

// Two copies on one folder would each overwrite the other's changes.
pub fn lock(folder: Path) -> io.Lock {
  {
    io.make_folders(folder)
    io.lock("{folder}/", 0s)
  } catch e {
    if e.reason is :busy {
      fail Failure { message: "that closing is open in another window" }
    }

    fail Failure { message: "can't use the folder: {e}" }
  }
}

// `path` is written out, since a name that's filled in counts as data, and links are then followed
// by stricter rules.
pub type File { folder: Path, pub readonly name: LogLine, pub readonly path: Path }

pub fn File.closing(folder: Path) -> File {
  File { folder, name: "closing.json", path: "{folder}/closing.json" }
}

pub fn File.list(folder: Path) -> File {
  File { folder, name: "agreements.txt", path: "{folder}/agreements.txt" }
}

// Returns none only if nothing has that name. `io.read` would take a link to a missing file for no
// file, and would wait on a named pipe.
pub fn File.read(self) -> List<u8>? {
  if not io.exists(@path) { return none }
  opened = file_details.open_regular_file(@path) catch e {
    if e.reason is not :missing { fail e }
    fail io.Error { ..e, path: "{e.path} (what it links to)" }
  }

  opened.read_all()
}

// Copies the file to the first free number, as in closing.other-1.json, and returns that name.
// Both names are filled in here, so neither may pass through a link that leaves the folder.
pub fn File.keep_a_copy(self) -> Text {
  var number = 1
  loop {
    copy_name = @name.unquoted().replace(".", ".other-{number}.")
    if not io.exists("{@folder}/{copy_name}") {
      file_details.copy_new("{@folder}/{@name.unquoted()}", "{@folder}/{copy_name}")
      return copy_name
    }

    number += 1
  }
}
