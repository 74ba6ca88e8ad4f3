// Brings versions back from their spares. Each is copied to a draft, the history is told where that
// will go, and then it's moved there. So a draft that has gone has been recovered, whatever became
// of the file since, and `finish_interrupted` can record that even after a crash.
import file_details
import io
import ./access
import ./archive { Archive }
import ./drafts
import ./drive_paths { last_name, max_name_bytes, parent }
import ./entries { Contents, Entry }
import ./history { History }
import ./losses
import ./probes
import ./records { Change, Displacement, FileVersion, Record, Recovery }
import ./report { Outcome, shown }
import ./shelves { Mover }
import ./spares
import ./sweep

pub fn recover(edit store: Archive, versions: [FileVersion], edit outcome: Outcome) {
  // An interrupted run may have done some of the work.
  done = finish_and_report(edit store, edit outcome)
  drafts.clear(store.drive)

  wanted = versions.filter(version => not done.has(version))
  drafted = draft_all(store, in_order(store.past, wanted), edit outcome)
  var left = place_all(edit store, drafted, may_displace: true, edit outcome)
  while not left.is_empty() {
    left = place_all(edit store, left, may_displace: false, edit outcome)
  }

  drafts.clear(store.drive)
}

// Sorts by path, and puts the newest version first and possible fragments last.
fn in_order(past: History, versions: [FileVersion]) -> List<FileVersion> {
  versions.sorted_by(version => {
    timeline = past.timelines[version.path]
    (version.path[..], timeline.may_be_fragment(version.position), -timeline.rank(version.position))
  })
}

fn complain(edit outcome: Outcome, version: FileVersion, reason: Str) {
  outcome.problems.push("couldn't recover {shown(version.path)}: {reason}")
}

fn draft_all(store: Archive, versions: [FileVersion], edit outcome: Outcome) -> List<Recovery> {
  var drafted = List<Recovery>()
  for number, version in versions {
    made = draft(store, number, version) catch e {
      complain(edit outcome, version, "{e.reason}")
      continue
    }

    if made is some(recovery) {
      drafted.push(recovery)
    } else {
      outcome.problems.push("no spare of {shown(version.path)}")
    }
  }

  if not drafted.is_empty() {
    store.drive.sync_all(
      drafted.map(recovery => recovery.draft) + [drafts.folder, drive_paths.home]
    )
  }

  drafted
}

// Copies a version from its spare, as it was last seen. Returns none if that's missing or damaged.
fn draft(store: Archive, number: Int, version: FileVersion) -> Recovery? {
  known = store.past.stay_of(version).entry
  spare = try spares.open(store.drive, known.contents)
  store.drive.make_folders(drafts.folder, durable: false)

  made = try drafts.write(store.drive, number, spare, known.contents)
  file_details.set_metadata(made.file, modified: known.modification_time())
  if known.access is some(wanted) { access.give(made.file, wanted) }

  metadata = file_details.metadata_of(made.file)
  entry = Entry {
    contents: known.contents,
    touched: Clock.now(),
    identity: probes.identity_of(made.file, metadata),
    modified: metadata.modified,
    access: access.of_file(made.file, metadata),
  }

  Recovery { version, draft: made.path, entry }
}

// Moves the drafts onto the drive. Returns those whose places somebody took or saved meanwhile.
fn place_all(
  edit store: Archive,
  waiting: [Recovery],
  may_displace: Bool,
  edit outcome: Outcome,
) -> List<Recovery> {
  plan = make_plan(store, waiting, may_displace, edit outcome)
  store.commit(plan.map((path, recovery) => Change { path, event: :recovering(recovery) }))

  var mover = Mover(), left = List<Recovery>()
  for to, recovery in plan {
    is_placed = place(store, edit mover, to, recovery, edit outcome) catch e {
      complain(edit outcome, recovery.version, "{e.reason}")
      continue
    }

    if not is_placed { left.push(recovery) }
  }

  _ = finish_and_report(edit store, edit outcome)
  left
}

// Decides where each draft is to go.
fn make_plan(
  store: Archive,
  waiting: [Recovery],
  may_displace: Bool,
  edit outcome: Outcome,
) -> Map<Text, Recovery> {
  claim every to, planned in result {
    if planned.displacement is some(displacement) {
      to == planned.version.path
        and losses.may_displace(store.past, planned.version, displacement.contents)
    }
  }

  shelf = shelves.next_replaced_shelf(store.past, Clock.now())
  var plan = Map<Text, Recovery>(), names_tried = Map<Text, Int>()
  for recovery in waiting {
    path = recovery.version.path
    _ = {
      if not has_folder(store.drive, path) {
        complain(edit outcome, recovery.version, "its folder is missing")
      } else if may_displace
          and not plan.has(path)
          and losses.displaceable(store.past, recovery.version) is some(contents)
          and is_untouched(store.drive, path, contents)
          and not is_unnoted_fragment(store, recovery.version, contents) {
        plan[path] = Recovery { ..recovery, displacement: Displacement { contents, shelf } }
      } else {
        to = free_place(store.drive, path, plan, edit names_tried.get_or_insert(path, 0))
        plan[to] = Recovery { ..recovery, displacement: none }
      }
    } catch e {
      complain(edit outcome, recovery.version, "{e.reason}")
    }
  }

  plan
}

// Whether the file that holds `contents` overwrote this version, and begins with it. The records of
// earlier builds don't say.
fn is_unnoted_fragment(store: Archive, version: FileVersion, contents: Contents) -> Bool {
  store.past.timelines[version.path].stays[version.position + 1].entry.contents == contents
    and probes.begins_with(store.drive, version.path, store.past.stay_of(version).entry.contents)
}

// Whether a file with these contents is at `path`, and nobody is at work on it. If the disk fails,
// so does this, and the loss stays open.
fn is_untouched(drive: io.Folder, path: Str, contents: Contents) -> Bool {
  claim if succeeds and result { probes.is_idle_with(_, path, contents) returned true }

  probes.is_idle_with(drive, path, contents) catch e {
    if e.reason is not :missing | :is_folder | :not_file | :link | :denied | :changed | :busy {
      fail e
    }

    false
  }
}

// Returns `path`, or if that's taken, a name beside it. The names before `number` are known to be
// taken, and `path` itself is number 0.
fn free_place(drive: io.Folder, path: Str, plan: Map<Text, Recovery>, edit number: Int) -> Text {
  loop {
    to: Text = if number == 0 { path } else { beside(path, number) }
    if not plan.has(to) and not drive.exists(to) { return to }
    number += 1
  }
}

fn has_folder(drive: io.Folder, path: Str) -> Bool {
  (drive.stat(parent(path))?.kind == :folder) catch io.Error { reason: :link, .. } { false }
}

fn beside(path: Str, number: Int) -> Text {
  name = last_name(path)
  "{path[..path.size - name.size]}{"recovered-{number}-{name}".first_bytes(max_name_bytes)}"
}

test beside {
  "rules", 1      => "recovered-1-rules"
  "plans/a.b", 12 => "plans/recovered-12-a.b"
}

// Returns false if the place is taken.
fn place(
  store: Archive,
  edit mover: Mover,
  to: Str,
  recovery: Recovery,
  edit outcome: Outcome,
) -> Bool {
  // Only the file that was meant is moved, and its place is only taken if it still was afterward.
  claim before shelves.displace(_, _, path) {
    path == to
      and recovery.displacement is some(meant)
      and last is_untouched(_, to, meant.contents) returned true
  }

  claim before drafts.place(_, _, _) {
    if recovery.displacement is some(meant) {
      last is_untouched(_, "{meant.shelf}/{to}", meant.contents) returned true
    }
  }

  if recovery.displacement is some(Displacement { contents, shelf }) {
    mover.prepare_replaced_shelf(store.drive, shelf, to)
    if not is_untouched(store.drive, to, contents) { return false }
    shelves.displace(store.drive, shelf, to) catch io.Error { reason: :missing, .. } {
      return false
    }

    // Somebody may have opened or saved it in the instant before it moved, and then it goes back.
    if not is_untouched(store.drive, "{shelf}/{to}", contents) {
      sweep.rescue(store, shelf, to, edit outcome)
      return false
    }
  }

  drafts.place(store.drive, recovery.draft, to) catch io.Error { reason: :exists, .. } {
    return false
  }

  true
}

// Puts back a file whose place wasn't taken after all, so that no scan counts it as discarded.
fn undo(store: Archive, path: Str, displacement: Displacement, edit outcome: Outcome) {
  shelved = "{displacement.shelf}/{path}"
  if not store.drive.exists(shelved) { return }

  // If it can't be read, it isn't known to be the stale file.
  if not (is_untouched(store.drive, shelved, displacement.contents) catch _ { false }) {
    return sweep.rescue(store, displacement.shelf, path, edit outcome)
  }

  // If a member has filled its path or done away with its folder, it stays replaced.
  if not has_folder(store.drive, path) { return }
  var mover = Mover()
  mover.move_back(
    store.drive, displacement.shelf, path, path,
  ) catch io.Error { reason: :exists, .. } {}
}

// Lists where the recoveries that are under way have got their files to, in order.
fn placed(store: Archive) -> Set<Text> {
  var paths = Set<Text>()
  for to, recovery in store.past.recoveries {
    if drafts.is_placed(store.drive, recovery.draft, to) { paths.add(to) }
  }

  paths
}

// Undoes what's half done of the recoveries that are under way, and makes the rest durable. Returns
// what `placed` does.
fn undo_or_sync(store: Archive, edit outcome: Outcome) -> Set<Text> {
  done = placed(store)
  var moved = Map<Text, Text>()  // a path in each folder that a file may have reached or left
  for to, recovery in store.past.recoveries {
    var paths: List<Text> = [to, recovery.draft]
    if recovery.displacement is some(displacement) {
      if not done.has(to) { undo(store, to, displacement, edit outcome) }
      paths.push("{displacement.shelf}/{to}")
    }

    for path in paths { moved[parent(path)] = path }
  }

  for _, path in moved { shelves.sync_parent(store.drive, path) }
  done
}

fn success(past: History, to: Str) -> List<Change> {
  recovery = past.recoveries[to]
  [losses.closing(past, recovery.version), Change { path: to, event: :recovered(recovery.entry) }]
}

// Returns the changes that end every recovery, if those in `done` have succeeded.
fn endings(past: History, done: Set<Text>) -> List<Change> {
  past.recoveries.keys().flat_map(to => {
    if done.has(to) { success(past, to) } else { [Change { path: to, event: :abandoned }] }
  })
}

// Records how the recoveries of a run that was interrupted have ended. This has to come before a
// scan, which could take their files for stale copies.
pub fn finish_interrupted(edit store: Archive, edit outcome: Outcome) {
  store.commit(endings(store.past, undo_or_sync(store, edit outcome)))
}

// The same, but it first prints a line for each version that was recovered, and returns those.
fn finish_and_report(edit store: Archive, edit outcome: Outcome) -> Set<FileVersion> {
  done = undo_or_sync(store, edit outcome)
  var versions = Set<FileVersion>()
  for to in done {
    version = store.past.recoveries[to].version
    outcome.output.add(report.recovery_line(version.path, to))
    versions.add(version)
  }

  outcome.flush()
  store.commit(endings(store.past, done))
  versions
}

// Notes the files that `finish_interrupted` would record, in the history in memory alone.
pub fn preview_interrupted(edit store: Archive) {
  changes = placed(store).keys().flat_map(to => success(store.past, to))
  if not changes.is_empty() { store.past.add(Record { date: Clock.now(), changes }) }
}
