// Moves files between the drive and the shelves where they're set aside. A file has the same path
// on its shelf as it had on the drive. Every move is one rename that replaces nothing, so a file is
// never lost on the way.
import file_details
import io
import time
import ./entries { Contents }
import ./history { History, parent }
import ./survey { home }

pub const top = "{home}/set-aside"

// Each record has a shelf, for the files that it was the first to find. So a path that comes back
// twice has two places, and a run can tell where one that crashed would have put a file.
pub fn shelf_name(past: History, record: Size) -> Text {
  "{top}/{time.date(past.dates[record])}-{record}"
}

// Lists the shelves that still have a copy of `path`, oldest first.
pub fn holding(drive: io.Folder, past: History, path: Str) -> List<Text> {
  timeline = past.timelines.get(path) else return []
  var names = List<Text>()
  for stay in timeline.stays {
    if not (stay.entry.is_file() and stay.ended_by(:set_aside)) { continue }
    shelf = shelf_name(past, stay.record)
    if drive.exists("{shelf}/{path}") { names.push(shelf) }
  }

  names
}

// Makes a move to or from `path` durable, in case the run that made it ended before its syncs.
pub fn sync_parent(drive: io.Folder, path: Str) {
  // Members may have replaced or closed that folder since, which mustn't stop every later run.
  drive.sync(parent(path)) catch io.Error { reason: :link | :not_folder | :denied, .. } {}
}

// Remembers the folders that it has made, since each takes a sync.
pub type Mover { ready: Set<Text> = Set() }

pub fn Mover.new() -> Mover { Mover {} }

// Whether the file has these contents, and nobody is known to be writing to it.
pub fn is_idle_with(drive: io.Folder, path: Str, contents: Contents) -> Bool {
  claim if succeeds {
    result
      == (not io.Folder.is_open_for_writing(drive, path) returned some(true)
        and io.Folder.open(drive, path) returned _
        and any survey.read_entry returned entry { entry.contents == contents })
  }

  drive.is_open_for_writing(path) != true
    and survey.read_entry(drive.open(path)).contents == contents
}

// Moves a file that's due to its shelf, unless it's in use or has changed since the scan.
pub fn Mover.move_out(edit self, drive: io.Folder, past: History, path: Str) {
  proved require past.is_due(path)
  claim before io.Folder.rename_new(_, from, _, _, _) {
    from == path
      and past.current(path) is some(stay)
      and last is_idle_with(_, path, stay.entry.contents) returned true
  }

  claim if succeeds {
    is_idle_with returned false or io.Folder.rename_new(from: path) returned _
  }

  stay = past.current(path) else panic("a file that's due is there")
  shelf = shelf_name(past, stay.record)
  @make_folders(drive, top)
  @make_folders(drive, shelf)
  @mirror_folders(drive, parent(path), "", "{shelf}/")
  if is_idle_with(drive, path, stay.entry.contents) { drive.rename_new(path, "{shelf}/{path}") }
}

// Moves a file from its shelf to `to`, in its old folder. Fails with `exists` if that's taken.
pub fn Mover.move_back(edit self, drive: io.Folder, shelf: Str, path: Str, to: Str) {
  @mirror_folders(drive, parent(path), "{shelf}/", "")
  drive.rename_new("{shelf}/{path}", to)
}

fn Mover.make_folders(edit self, drive: io.Folder, folder: Str) {
  if @ready.has(folder) { return }
  drive.make_folders(folder)
  @ready.add(folder)
}

// Makes `folder` and those above it under one prefix, like the ones under another. So a folder that
// has to be made again is open to the same members as before.
fn Mover.mirror_folders(edit self, drive: io.Folder, folder: Str, from: Str, to: Str) {
  if folder.is_empty() or @ready.has("{to}{folder}") { return }
  @mirror_folders(drive, parent(folder), from, to)

  is_new = not drive.exists("{to}{folder}")
  @make_folders(drive, "{to}{folder}")
  if is_new {
    copy_access(drive.subfolder("{from}{folder}"), drive.subfolder("{to}{folder}"))
  }
}

fn copy_access(from: io.Folder, to: io.Folder) {
  // Some disks, such as FAT, give everything one mode and owner, and refuse to set them.
  (wanted, made) = (file_details.metadata_of(from), file_details.metadata_of(to))
  if (wanted.mode, wanted.user, wanted.group) == (made.mode, made.user, made.group) { return }

  // That leaves out the set-group-ID bit, which shared folders often have.
  if file_details.copy_permissions(from, to) { file_details.set_metadata(to, mode: wanted.mode) }
}
