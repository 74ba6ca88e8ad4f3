// Makes copies in the program's own folder, where they stay until they're whole and checked.
import file_details
import io
import sha256
import ./drive_paths { home }
import ./entries { Contents }

pub const folder = "{home}/drafts"

fn path_of(number: Int) -> Text { "{folder}/draft-{number}" }

// `path` is the name that it has until it's moved into place.
pub data Draft { path: Text, file: io.File }

// Copies `source`, unless it turns out not to have these contents. The copy isn't synced.
pub fn write(drive: io.Folder, number: Int, source: io.File, contents: Contents) -> Draft? {
  // It only writes to the file that it has just created.
  claim never uses files except [files.read, io.Folder.create_new, io.File.add, discard]
  claim before io.File.add(target, _) {
    any io.Folder.create_new returned created { created.name == target.name }
  }

  :file(digest, size) = contents else panic("only files are copied")
  if source.size() != size { return none }

  path = path_of(number)
  file = drive.create_new(path, none, mode: 0o600)
  var hash = sha256.Sha256.new()
  source.read_with(chunk => {
    hash.add(chunk)
    file.add(chunk)
  }) catch e {
    discard(drive, number)  // On a full disk, the members need the space.
    if e.reason is :busy and source.size() != size { return none }
    fail e
  }

  if hash.digest() == digest { return Draft { path, file } }
  discard(drive, number)
  none
}

// Fails with `exists` if `to` is taken. The move isn't synced.
pub fn place(drive: io.Folder, draft: Str, to: Str) { drive.rename_new(draft, to, durable: false) }

// Whether a draft has been moved to `to`. After a power cut it may have both names.
pub fn is_placed(drive: io.Folder, draft: Str, to: Str) -> Bool {
  left = file_details.metadata_in(drive, draft) else return true
  there = file_details.metadata_in(drive, to) catch io.Error { reason: :link | :denied, .. } {
    none
  }

  there?.is_same_file(left) == true
}

fn discard(drive: io.Folder, number: Int) {
  claim never uses files except [io.Folder.remove]
  claim before io.Folder.remove(_, path, _) { path.starts_with(".cameback/drafts/draft-") }

  drive.remove(path_of(number), durable: false)
}

// Deletes the drafts that were never moved into place. No recovery may be under way, or its draft
// would seem to have been.
pub fn clear(drive: io.Folder) {
  for name in drive.list_names(folder) catch io.Error { reason: :missing, .. } { [] } {
    if name.strip_prefix("draft-")?.to_int() is some(number) { discard(drive, number) }
  }
}
