// Checks that the program's own folder is this user's alone. Whoever can write to the top of the
// drive can give any folder there its name, and a forged history could have `recover` make any file
// for any owner.
import file_details
import io
import system
import unix { Metadata, Process }
import ./drive_paths { home }

// These bits are for the group and for everyone. The group's also limit what an ACL grants.
const others_may_write = 0o022
const others_may_enter = 0o011
const all_of_others = 0o077

pub type Untrusted = foreign(path: Text) | writable(path: Text) | swapped

pub Untrusted is Shown {
  fn text(self) -> LogLine {
    match self {
      :foreign(path) =>
        "{system.unquoted_line(path)} belongs to another user, so it can't be trusted"
      :writable(path) =>
        "other users could write to {system.unquoted_line(path)}, so it can't be trusted"
      :swapped => "the drive's .cameback folder was moved while this command ran"
    }
  }
}

// Says what's wrong with a file or a folder, if anything. Its mode only matters if others can get
// at it, as they may by a file's second name.
fn flaw(found: Metadata, user: Int, is_reachable: Bool, path: Str) -> Untrusted? {
  if found.user != user { return :foreign(path) }

  is_exposed = is_reachable or (found.kind is :file and found.links > 1)
  if is_exposed and found.mode & others_may_write != 0 { :writable(path) } else { none }
}

// Opens the program's own folder, unless another user could change what's at its top.
pub fn open_home(drive: io.Folder) -> io.Folder {
  own = drive.subfolder(home)
  if flaw(file_details.metadata_of(own), Process.user(), true, home) is some(why) { fail why }
  own
}

// Checks the history and the spares, and the folder where spares are made. What's set aside or
// replaced keeps its owner, and so does the draft of a file that's being recovered.
pub fn check_contents(own: io.Folder) {
  user = Process.user()
  is_reachable = file_details.metadata_of(own).mode & others_may_enter != 0
  for name in ["history", "spares", "drafts"] {
    found = file_details.metadata_in(own, name) else continue
    if flaw(found, user, is_reachable, "{home}/{name}") is some(why) { fail why }
    if name == "drafts" or found.kind is not :folder { continue }

    folder = own.subfolder(name)
    for inner in folder.list_names() {
      file = visible(folder, inner) else continue
      if flaw(file, user, is_reachable, "{home}/{name}/{inner}") is some(why) { fail why }
    }
  }
}

// What can't even be looked at can't be read either.
fn visible(folder: io.Folder, name: Str) -> Metadata? {
  file_details.metadata_in(folder, name) catch io.Error { reason: :denied, .. } { none }
}

// Fails unless `own` still has its name, by which the spares and the shelves are reached.
pub fn check_place(drive: io.Folder, own: io.Folder) {
  named = file_details.metadata_in(drive, home)
  if named?.is_same_file(file_details.metadata_of(own)) != true { fail Untrusted.swapped }
}

// Shuts others out, since it holds names and files from folders that not every member may read.
pub fn close(own: io.Folder) {
  mode = u16(file_details.metadata_of(own).mode)
  if mode & all_of_others == 0 { return }

  file_details.set_metadata(own, mode: mode & ~all_of_others)
  own.sync()
}
