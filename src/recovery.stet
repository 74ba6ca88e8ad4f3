// Brings versions back from their spares. Each is copied to a draft, the history is told where that
// will go, and then it's moved there. So a draft that has gone has been recovered, whatever became
// of the file since, and `finish` can record that even after a crash.
import file_details
import io
import ./access
import ./archive { Archive }
import ./drafts
import ./entries { Contents, Entry }
import ./history { Change, Displacement, FileVersion, History, Record, Recovery, parent }
import ./losses
import ./report { Outcome, shown }
import ./shelves { Mover, max_name_bytes }
import ./spares
import ./survey
import ./sweep

pub fn recover(edit store: Archive, versions: [FileVersion], edit outcome: Outcome) {
  // An interrupted run may have done some of the work.
  done = Set.of(report_placed(store, edit outcome))
  finish(edit store, edit outcome)
  drafts.clear(store.drive)

  wanted = versions.filter(version => not done.has(version))
  drafted = draft_all(store, in_order(store.past, wanted), edit outcome)
  var left = place_all(edit store, drafted, may_displace: true, edit outcome)
  while not left.is_empty() {
    left = place_all(edit store, left, may_displace: false, edit outcome)
  }

  drafts.clear(store.drive)
}

// Sorts by path, and puts the newest version first.
fn in_order(past: History, versions: [FileVersion]) -> List<FileVersion> {
  versions.sorted_by(version => {
    (version.path[..], -past.timelines[version.path].rank(version.position))
  })
}

fn complain(edit outcome: Outcome, version: FileVersion, reason: Str) {
  outcome.problems.push("couldn't recover {shown(version.path)}: {reason}")
}

fn draft_all(store: Archive, versions: [FileVersion], edit outcome: Outcome) -> List<Recovery> {
  var drafted = List<Recovery>()
  for number, version in versions {
    made = draft(store, number, version) catch e {
      complain(edit outcome, version, "{e.reason}")
      continue
    }

    if made is some(recovery) {
      drafted.push(recovery)
    } else {
      outcome.problems.push("no spare of {shown(version.path)}")
    }
  }

  if not drafted.is_empty() {
    store.drive.sync_all(drafted.map(recovery => recovery.draft) + [drafts.folder, survey.home])
  }

  drafted
}

// Copies a version from its spare, as it was last seen. Returns none if that's missing or damaged.
fn draft(store: Archive, number: Int, version: FileVersion) -> Recovery? {
  known = store.past.stay_of(version).entry
  spare = try spares.open(store.drive, known.contents)
  store.drive.make_folders(drafts.folder, durable: false)

  made = try drafts.write(store.drive, number, spare, known.contents)
  file_details.set_metadata(made.file, modified: known.modification_time())
  if known.access is some(wanted) { access.give(made.file, wanted) }

  metadata = file_details.metadata_of(made.file)
  entry = Entry {
    contents: known.contents,
    touched: Clock.now(),
    identity: survey.identity_of(made.file, metadata),
    modified: metadata.modified,
    access: access.of_file(made.file, metadata),
  }

  Recovery { version, draft: made.path, entry }
}

// Moves the drafts onto the drive. Returns those whose places somebody took or saved meanwhile.
fn place_all(
  edit store: Archive,
  waiting: [Recovery],
  may_displace: Bool,
  edit outcome: Outcome,
) -> List<Recovery> {
  plan = make_plan(store, waiting, may_displace, edit outcome)
  store.commit(plan.map((path, recovery) => Change { path, event: :recovering(recovery) }))

  var mover = Mover(), left = List<Recovery>()
  for to, recovery in plan {
    is_placed = place(store, edit mover, to, recovery, edit outcome) catch e {
      complain(edit outcome, recovery.version, "{e.reason}")
      continue
    }

    if not is_placed { left.push(Recovery { ..recovery, displacement: none }) }
  }

  _ = report_placed(store, edit outcome)
  finish(edit store, edit outcome)
  left
}

// Decides where each draft is to go.
fn make_plan(
  store: Archive,
  waiting: [Recovery],
  may_displace: Bool,
  edit outcome: Outcome,
) -> Map<Text, Recovery> {
  shelf = shelves.next_replaced_shelf(store.past, Clock.now())
  var plan = Map<Text, Recovery>()
  for recovery in waiting {
    path = recovery.version.path
    if may_displace
        and not plan.has(path)
        and losses.displaceable(store.past, recovery.version) is some(contents)
        and is_untouched(store, path, contents) {
      plan[path] = Recovery { ..recovery, displacement: Displacement { contents, shelf } }
      continue
    }

    to = free_place(store.drive, path, plan) catch e {
      complain(edit outcome, recovery.version, "{e.reason}")
      continue
    }

    if to is some(free) {
      plan[free] = recovery
    } else {
      complain(edit outcome, recovery.version, "its folder is missing")
    }
  }

  plan
}

// If it can't be read, it isn't known to be the file that did the overwriting.
fn is_untouched(store: Archive, path: Str, contents: Contents) -> Bool {
  shelves.is_idle_with(store.drive, path, contents) catch _ { false }
}

// Returns `path` or else a name beside it, or none if its folder is missing.
fn free_place(drive: io.Folder, path: Str, plan: Map<Text, Recovery>) -> Text? {
  if not has_folder(drive, path) { return none }

  var to: Text = path, number = 0
  while plan.has(to) or drive.exists(to) {
    number += 1
    to = beside(path, number)
  }

  to
}

fn has_folder(drive: io.Folder, path: Str) -> Bool {
  (drive.stat(parent(path))?.kind == :folder) catch io.Error { reason: :link, .. } { false }
}

fn beside(path: Str, number: Int) -> Text {
  name = path.cut_last('/').1 else path
  "{path[..path.size - name.size]}{"recovered-{number}-{name}".first_bytes(max_name_bytes)}"
}

test beside {
  "rules", 1      => "recovered-1-rules"
  "plans/a.b", 12 => "plans/recovered-12-a.b"
}

// Returns false if the place is taken.
fn place(
  store: Archive,
  edit mover: Mover,
  to: Str,
  recovery: Recovery,
  edit outcome: Outcome,
) -> Bool {
  if recovery.displacement is some(displacement) {
    _ = mover.displace(store.drive, displacement.shelf, to, displacement.contents) catch e {
      if e.reason is not :missing | :changed | :busy { fail e }  // Somebody deleted or saved it.
    }

    if not settle(store, to, displacement, edit outcome) { return false }
  }

  drafts.place(store.drive, recovery.draft, to) catch io.Error { reason: :exists, .. } {
    return false
  }

  true
}

// Returns whether the file that was in the way is on its shelf, and is the one that was meant.
// Somebody may have opened or saved it in the instant before it moved, and then it goes back.
fn settle(store: Archive, path: Str, displacement: Displacement, edit outcome: Outcome) -> Bool {
  shelved = "{displacement.shelf}/{path}"
  if not store.drive.exists(shelved) { return false }
  if is_untouched(store, shelved, displacement.contents) { return true }

  sweep.rescue(store, displacement.shelf, path, edit outcome)
  false
}

// Puts back a file whose place wasn't taken after all, so that no scan counts it as discarded.
fn undo(store: Archive, path: Str, displacement: Displacement, edit outcome: Outcome) {
  if not settle(store, path, displacement, edit outcome) { return }

  // If a member has filled the path or done away with its folder, the file stays replaced.
  if not has_folder(store.drive, path) { return }
  var mover = Mover()
  mover.move_back(
    store.drive, displacement.shelf, path, path,
  ) catch io.Error { reason: :exists, .. } {}
}

// Lists where the recoveries that are under way have got their files to, in order.
fn placed(store: Archive) -> Set<Text> {
  var paths = Set<Text>()
  for to, recovery in store.past.recoveries {
    if drafts.is_placed(store.drive, recovery.draft, to) { paths.add(to) }
  }

  paths
}

// Prints a line for each of those, before they're recorded, and returns their versions.
fn report_placed(store: Archive, edit outcome: Outcome) -> List<FileVersion> {
  var versions = List<FileVersion>()
  for to in placed(store) {
    version = store.past.recoveries[to].version
    outcome.output.add(report.recovery_line(version.path, to))
    versions.push(version)
  }

  outcome.flush()
  versions
}

fn success(past: History, to: Str) -> List<Change> {
  recovery = past.recoveries[to]
  [losses.closing(past, recovery.version), Change { path: to, event: :recovered(recovery.entry) }]
}

// Records how the recoveries that are under way have ended. This has to come before a scan, which
// could take their files for stale copies.
pub fn finish(edit store: Archive, edit outcome: Outcome) {
  if store.past.recoveries.is_empty() { return }

  done = placed(store)
  var changes = List<Change>()
  for to, recovery in store.past.recoveries {
    if done.has(to) {
      changes.append(success(store.past, to))
    } else {
      changes.push(Change { path: to, event: :abandoned })
      if recovery.displacement is some(displacement) { undo(store, to, displacement, edit outcome) }
    }
  }

  // The moves have to be on the disk before the record of them is.
  var folders = Set<Text>()
  for to, recovery in store.past.recoveries {
    shelved = recovery.displacement.map(displacement => "{displacement.shelf}/{to}")
    for path in [to, recovery.draft, shelved else to] {
      if not folders.has(parent(path)) { shelves.sync_parent(store.drive, path) }
      folders.add(parent(path))
    }
  }

  store.commit(changes)
}

// Notes the files that `finish` would record, in the history in memory alone.
pub fn preview_finish(edit store: Archive) {
  changes = placed(store).keys().flat_map(to => success(store.past, to))
  if not changes.is_empty() { store.past.add(Record { date: Clock.now(), changes }) }
}
