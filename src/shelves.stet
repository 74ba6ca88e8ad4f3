// Moves files between the drive and the shelves where they're set aside. A file has the same path
// on its shelf as it had on the drive. Every move is one rename that replaces nothing, so a file is
// never lost on the way.
import io
import time
import ./access
import ./drive_paths { home, parent }
import ./history { History }
import ./probes { is_idle_with }

pub const top = "{home}/set-aside"
const replaced_top = "{home}/replaced"

// Each record has a shelf, for the files that it was the first to find. So a path that comes back
// twice has two places, and a run can tell where one that crashed would have put a file.
fn shelf_name(past: History, record: Size) -> Text {
  "{top}/{time.date(past.dates[record])}-{record}"
}

// Names the shelf that a due file goes to.
pub fn shelf_for(past: History, path: Str) -> Text { shelf_name(past, past.due_stay(path).record) }

// Lists the shelves that still have a copy of `path`, oldest first.
pub fn holding(drive: io.Folder, past: History, path: Str) -> List<Text> {
  timeline = past.timelines.get(path) else return []
  var names = List<Text>()
  for stay in timeline.stays {
    // A file that's still due may have been moved by a run that was then interrupted.
    may_be_aside = stay.ended_by(:set_aside) or (stay.end is none and timeline.is_due())
    if not (stay.entry.is_file() and may_be_aside) { continue }
    shelf = shelf_name(past, stay.record)
    if drive.exists("{shelf}/{path}") { names.push(shelf) }
  }

  names
}

// Names the shelf for the files that the next record plans to displace.
pub fn next_replaced_shelf(past: History, now: Moment) -> Text {
  "{replaced_top}/{time.date(now)}-{past.dates.size}"
}

// Lists the files that recovered ones have replaced, each with its shelf.
pub fn replaced_files(drive: io.Folder) -> List<(Text, Text)> {
  if not drive.exists(replaced_top) { return [] }

  drive.walk(replaced_top, _ => true).filter_map(entry => {
    (shelf, some(path)) = entry.name.cut('/') else return none
    if entry.stat.kind is :file { (copy path, "{replaced_top}/{shelf}") } else { none }
  })
}

// Makes a move to or from `path` durable, in case the run that made it ended before its syncs.
pub fn sync_parent(drive: io.Folder, path: Str) {
  // Members may have replaced or closed that folder since, which mustn't stop every later run.
  drive.sync(parent(path)) catch io.Error { reason: :link | :not_folder | :denied, .. } {}
}

// Remembers the folders that it has made, since each takes a sync.
pub type Mover { ready: Set<Text> = Set() }

pub fn Mover.new() -> Mover { Mover {} }

// Moves a file that's due to its shelf, unless it's in use or has changed since the scan.
pub fn Mover.move_out(edit self, drive: io.Folder, past: History, path: Str) {
  proved require past.is_due(path)
  claim before io.Folder.rename_new(_, from, _, _, _) {
    from == path
      and past.current(path) is some(stay)
      and last is_idle_with(_, path, stay.entry.contents) returned true
  }

  claim if succeeds {
    is_idle_with returned false or io.Folder.rename_new(from: path) returned _
  }

  (shelf, contents) = (shelf_for(past, path), past.due_stay(path).entry.contents)
  @make_folders(drive, top)
  @make_folders(drive, shelf)
  @shelve_folders(drive, shelf, parent(path))
  if is_idle_with(drive, path, contents) { drive.rename_new(path, "{shelf}/{path}") }
}

// Makes the folders for `displace`, so that no time is lost between the file's check and its move.
pub fn Mover.prepare_replaced_shelf(edit self, drive: io.Folder, shelf: Str, path: Str) {
  @make_folders(drive, replaced_top)
  @make_folders(drive, shelf)
  @shelve_folders(drive, shelf, parent(path))
}

// Moves a file out of a recovered one's way.
pub fn displace(drive: io.Folder, shelf: Str, path: Str) {
  drive.rename_new(path, "{shelf}/{path}")
}

// Moves a file from its shelf to `to`, in its old folder. Fails with `exists` if that's taken.
pub fn Mover.move_back(edit self, drive: io.Folder, shelf: Str, path: Str, to: Str) {
  @restore_folders(drive, shelf, parent(path))
  drive.rename_new("{shelf}/{path}", to)
}

fn Mover.make_folders(edit self, drive: io.Folder, folder: Str) {
  if @ready.has(folder) { return }
  drive.make_folders(folder)
  @ready.add(folder)
}

// Makes `folder` and those above it on the shelf, where they remember who had access. One that's
// there already may have been left half made.
fn Mover.shelve_folders(edit self, drive: io.Folder, shelf: Str, folder: Str) {
  shelved = "{shelf}/{folder}"
  if folder.is_empty() or @ready.has(shelved) { return }
  @shelve_folders(drive, shelf, parent(folder))

  drive.make_folders(shelved)
  access.copy_to(drive.subfolder(folder), drive.subfolder(shelved))
  @ready.add(shelved)
}

// Makes `folder` and those above it again where they're missing, open to the same members as
// before.
fn Mover.restore_folders(edit self, drive: io.Folder, shelf: Str, folder: Str) {
  if folder.is_empty() or @ready.has(folder) { return }
  @restore_folders(drive, shelf, parent(folder))

  if not drive.exists(folder) {
    // It only gets its name once it's finished, since a later run couldn't tell it from a member's.
    draft = make_draft(drive, parent(folder))
    access.copy_to(drive.subfolder("{shelf}/{folder}"), drive.subfolder(draft))
    drive.rename_new(draft, folder) catch io.Error { reason: :exists, .. } {
      _ = drive.remove_folder_if_empty(draft)
    }
  }

  @make_folders(drive, folder)
}

// Makes an empty folder in `above`, in place of any that an interrupted run left there.
fn make_draft(drive: io.Folder, above: Str) -> Text {
  draft = if above.is_empty() { "{home}-new" } else { "{above}/{home}-new" }
  _ = drive.remove_folder_if_empty(draft)

  // A member mustn't get access to somebody else's folder by giving it this name.
  if drive.exists(draft) { fail drive.error(draft, :not_empty) }
  drive.make_folders(draft)
  draft
}
