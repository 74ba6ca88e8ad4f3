// Sets aside what's due. The flood is recorded before anything moves, and the moves afterward, so
// whatever a crash leaves on a shelf is still due, and `finish_interrupted` finds it.
import io
import ./archive { Archive }
import ./drive_paths { last_name, max_name_bytes, parent, with_folders_above }
import ./entries { Entry }
import ./floods { Gap }
import ./history { History }
import ./probes
import ./records { Change, Record }
import ./report { Outcome, shown }
import ./shelves { Mover }

pub fn due_files(past: History) -> List<Text> {
  claim every path: Text {
    result.has(path)
      == (past.is_due(path) and past.stays_at(path).last()?.entry.contents != :folder)
  }

  due_paths(past, are_files: true)
}

fn due_paths(past: History, are_files: Bool) -> List<Text> {
  var paths = List<Text>()
  for path, timeline in past.timelines {
    if timeline.is_due() and timeline.current()?.entry.is_file() == are_files { paths.push(path) }
  }

  paths.sort()
  paths
}

// Finishes the moves of a run that was interrupted. This has to come before a scan, which would
// take those files for deleted.
pub fn finish_interrupted(edit store: Archive, edit outcome: Outcome) {
  var changes = List<Change>()
  for path in due_files(store.past) {
    if confirm_or_put_back(store, path, edit outcome) {
      sync_move(store, path)
      changes.append(interrupted_move(store, path))
    }
  }

  for folder in due_paths(store.past, are_files: false) { shelves.sync_parent(store.drive, folder) }
  store.commit(changes)
}

// Returns the changes that record a move which an interrupted run made. A power cut can leave the
// file at its path as well. Then its identity is forgotten, so that it isn't taken for moved back.
fn interrupted_move(store: Archive, path: Str) -> List<Change> {
  entry = store.past.due_stay(path).entry
  moved = Change { path, event: :set_aside }
  if entry.identity is none or probes.identity_at(store.drive, path) != entry.identity {
    return [moved]
  }

  [Change { path, event: :found(Entry { ..entry, identity: none }) }, moved]
}

// Makes a due file's move durable, in case it was cut short before its syncs.
fn sync_move(store: Archive, path: Str) {
  shelves.sync_parent(store.drive, "{shelves.shelf_for(store.past, path)}/{path}")
  shelves.sync_parent(store.drive, path)
}

// Says which moves `finish_interrupted` would record, and notes them in the history in memory
// alone.
pub fn preview_interrupted(edit store: Archive, edit outcome: Outcome) {
  var changes = List<Change>()
  for path in due_files(store.past) {
    shelved = "{shelves.shelf_for(store.past, path)}/{path}"
    if store.drive.exists(shelved)
        and probes.is_idle_with(store.drive, shelved, store.past.due_stay(path).entry.contents) {
      outcome.output.add(report.due_line("would set aside", store.past, path, outcome.local))
      changes.append(interrupted_move(store, path))
    }
  }

  if not changes.is_empty() { store.past.add(Record { date: Clock.now(), changes }) }
}

// Nothing is said of a due file that has to wait because it's `half_written`.
pub fn sweep(edit store: Archive, half_written: Set<Text>, edit outcome: Outcome) {
  // No file that's due is passed over.
  claim if succeeds {
    every path in due_files(old store.past) { Mover.move_out(path: path) called }
  }

  var mover = Mover(), changes = List<Change>()
  for path in due_files(store.past) {
    var has_failed = false
    _ = mover.move_out(store.drive, store.past, path) catch e {
      has_failed = true
      outcome.problems.push("couldn't set {shown(path)} aside: {e.reason}")
    }

    if confirm_or_put_back(store, path, edit outcome) {
      if has_failed { sync_move(store, path) }
      changes.push(Change { path, event: :set_aside })
    } else if not half_written.has(path) {
      outcome.output.add("waiting: {shown(path)} (the next scan looks at it again)\n")
    }
  }

  store.commit(changes)
}

// Returns whether a due file is on its shelf, and is to stay there. Somebody may have opened or
// saved it in the instant before it moved, and then it goes back.
fn confirm_or_put_back(store: Archive, path: Str, edit outcome: Outcome) -> Bool {
  claim if succeeds and result {
    store.past.current(path) is some(stay)
      and probes.is_idle_with(_, _, stay.entry.contents) returned true
  }

  shelf = shelves.shelf_for(store.past, path)
  contents = store.past.due_stay(path).entry.contents
  if not store.drive.exists("{shelf}/{path}") { return false }

  // If it can't be read, it isn't known to be the stale file.
  if probes.is_idle_with(store.drive, "{shelf}/{path}", contents) catch _ { false } {
    outcome.output.add(report.due_line("set aside", store.past, path, outcome.local))
    return true
  }

  rescue(store, shelf, path, edit outcome)
  false
}

// Puts back a file that somebody saved as it was moved, beside any that has taken its path.
pub fn rescue(store: Archive, shelf: Str, path: Str, edit outcome: Outcome) {
  var mover = Mover()
  mover.move_back(store.drive, shelf, path, path) catch io.Error { reason: :exists, .. } {
    beside = with_suffix(path, ".rescued-{store.past.dates.size}")
    mover.move_back(store.drive, shelf, path, beside)
    outcome.problems.push(
      "{shown(path)} was saved twice as it moved. One version is {shown(beside)}"
    )
  }
}

// Cuts the file's name short if there's no room for the suffix.
fn with_suffix(path: Str, suffix: Str) -> Text {
  name = last_name(path)
  path.first_bytes(path.size - name.size + max_name_bytes - suffix.size) + suffix
}

// Returns the folders that hold something that's to stay.
fn folders_in_use(past: History) -> Set<Text> {
  var folders = Set<Text>()
  for path, timeline in past.timelines {
    if timeline.current() is not none and not timeline.is_due() { folders.add(parent(path)) }
  }

  with_folders_above(folders.keys())
}

// Removes each revived folder that has nothing left in it, unless a copy may still have needed it
// when the scan `began`. Any other is in use, and is spared.
pub fn remove_emptied_folders(edit store: Archive, began: Moment, gap: Gap, edit outcome: Outcome) {
  // No folder is removed until the gap has passed since its flood's last file arrived.
  claim before io.Folder.remove_folder_if_empty(_, folder) {
    every _, flood in (old store.past).floods.by_start {
      if flood.paths.has(folder) { began - flood.ended > gap }
    }
  }

  folders = due_paths(store.past, are_files: false)
  if folders.is_empty() { return }

  flooding = with_folders_above(store.past.floods.still_flooding(began, gap))
  in_use = folders_in_use(store.past)

  // A folder has to wait for what's still due in it.
  var waiting = Set.of(due_files(store.past).map(path => copy parent(path)))
  var changes = List<Change>()
  for folder in reverse folders {
    if waiting.has(folder) {
      waiting.add(parent(folder))
      continue
    }

    if flooding.has(folder) {
      if in_use.has(folder) { changes.push(Change { path: folder, event: :spared }) }
      continue
    }

    was_removed = store.drive.remove_folder_if_empty(folder) catch e {
      outcome.problems.push("couldn't remove the folder {shown(folder)}: {e.reason}")
      waiting.add(parent(folder))
      continue
    }

    changes.push(Change { path: folder, event: if was_removed { :set_aside } else { :spared } })
  }

  store.commit(changes)
}
