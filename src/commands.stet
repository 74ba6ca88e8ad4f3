// What each command does. One that fails partway leaves what it has done so far in its outcome.
//
// A run that's interrupted can leave a sweep unfinished, with files on a shelf that aren't recorded
// as set aside, or it can leave recoveries under way. A command begins by finishing the kinds that
// would mislead it. Their order doesn't matter, since neither is begun while the other is
// unfinished.
import io
import ./archive { Archive }
import ./drive_paths { is_within }
import ./floods { Policy }
import ./listings { Listing }
import ./losses
import ./marks
import ./records { Change, FileVersion, Protection, Record }
import ./recovery
import ./report { Outcome, shown }
import ./shelves
import ./spares
import ./survey
import ./sweep
import ./verdicts

pub fn init(top: Path, edit outcome: Outcome) {
  var store = Archive.create(io.Folder.open_to_edit(top))
  date = Clock.now()
  record = Record { date, changes: look(store, edit outcome).changes_since(store.past) }
  store.past.add(record)
  store.save(record)
  outcome.summary = report.scan_summary(store.past, 0)
}

pub fn scan(top: Path, policy: Policy, edit outcome: Outcome) {
  // What a crash left on a shelf isn't taken for deleted, and nothing moves until its flood is
  // saved.
  claim before examine { sweep.finish_interrupted returned _ }
  claim before sweep.sweep {
    any examine returned examined {
      examined.record is none or any Archive.save(_, saved) returned _ { examined.record == saved }
    }
  }

  // Only this scan can name what it found, so that's printed before it's saved.
  claim before Archive.save {
    after examine returned _ { Outcome.flush returned _ }
  }

  claim if succeeds { sweep.sweep returned _ }

  // A recovered file is known before it's looked at, and a loss is saved before any spare goes.
  claim before examine { recovery.finish_interrupted returned _ }
  claim before spares.update {
    any examine returned examined {
      examined.record is none or any Archive.save(_, saved) returned _ { examined.record == saved }
    }
  }

  began = Clock.now()
  var store = Archive.open(io.Folder.open_to_edit(top))

  // The totals take in the files that an interrupted sweep had set aside.
  first = store.past.dates.size
  recovery.finish_interrupted(edit store, edit outcome)
  sweep.finish_interrupted(edit store, edit outcome)

  found = examine(edit store, policy, edit outcome)
  outcome.flush()
  if found.record is some(record) { store.save(record) }
  sweep.sweep(edit store, found.half_written, edit outcome)
  sweep.remove_emptied_folders(edit store, began, policy.gap, edit outcome)
  outcome.summary = report.scan_summary(store.past, first)
  if store.past.protection is some(protection) {
    without_room = spares.update(
      store.drive,
      store.past,
      protection,
      found.unseen,
      edit outcome,
    ) catch e {
      outcome.problems.push("couldn't bring the spares up to date: {e}")
      return
    }

    outcome.summary.add(report.no_room_line(without_room))
  }
}

pub fn protect(top: Path, protection: Protection, edit outcome: Outcome) {
  var store = Archive.open(io.Folder.open_to_edit(top))

  // Storing spares clears the drafts, which a recovery still needs. A sweep can wait for the next
  // scan, since this takes no file for deleted.
  recovery.finish_interrupted(edit store, edit outcome)
  store.commit([Change { path: "", event: :protected(protection) }])

  listing = look(store, edit outcome)
  coverage = spares.protect(edit store, protection, listing, edit outcome)
  outcome.summary = report.protection_summary(coverage.protected, coverage.too_large)
    + report.no_room_line(coverage.without_room)
}

// Fails unless the drive has a history that can be used.
pub fn check_drive(top: Path) { _store = Archive.open_to_read(io.Folder.open_to_edit(top)) }

// Says what a scan would do.
pub fn preview(top: Path, policy: Policy, edit outcome: Outcome) {
  claim never uses files except [files.read, io.Folder.open_to_edit, io.Folder.lock, io.Folder.sync]

  var store = Archive.open_to_read(io.Folder.open_to_edit(top))
  recovery.preview_interrupted(edit store)
  sweep.preview_interrupted(edit store, edit outcome)

  // A dry run's totals count no file as set aside, so they begin after those two.
  first = store.past.dates.size
  found = examine(edit store, policy, edit outcome)
  for path in sweep.due_files(store.past) {
    if found.half_written.has(path) { continue }
    outcome.output.add(report.due_line("would set aside", store.past, path, outcome.local))
  }

  outcome.summary = report.scan_summary(store.past, first)
}

// What the rest of a scan needs to know of the drive. The two sets are those of its listing.
data Examination {
  record: Record?,  // what has changed, if anything, which is still to be saved
  unseen: Set<Text>,
  half_written: Set<Text>,
}

// Looks at the drive, and adds what has changed to the history in memory.
fn examine(edit store: Archive, policy: Policy, edit outcome: Outcome) -> Examination {
  // Nothing at or below a path that couldn't be read is taken for deleted.
  claim if succeeds and result.record is some(record) {
    every survey.visit(_, unread) failed _ {
      every change in record.changes {
        change.event is not :removed or not is_within(change.path, unread)
      }
    }
  }

  claim if succeeds {
    any verdicts.review(after, _, _, used) returned record {
      used == policy and record == result.record and identical(after, store.past)
    }
  }

  // When an older version, or a copy that's dated earlier, has overwritten an unmarked file, the
  // output says so.
  claim if succeeds {
    any look returned listing {
      every path, entry in listing.entries {
        if (old store.past).has_to_report(result.record?.changes else [], path, entry) {
          outcome.output.contains(report.overwrite_line(store.past, path, outcome.local))
        }
      }
    }
  }

  date = Clock.now()
  listing = look(store, edit outcome)
  (unseen, half_written) = (listing.unseen, listing.half_written)
  record = verdicts.review(edit store.past, listing, date, policy)
  if record is some(found) {
    outcome.output.add(report.findings(store.past, found.floods, policy.gap, outcome.local))
  }

  Examination { record, unseen, half_written }
}

// Lists the drive, and notes what couldn't be read.
fn look(store: Archive, edit outcome: Outcome) -> Listing {
  claim if succeeds {
    every survey.visit(_, unread) failed _ { result.unseen.has(unread) }
  }

  var found = survey.survey(store.drive, store.past)

  // Only a dry run has any of these left. A real scan would have put back what they displaced.
  for path, under_way in store.past.recoveries {
    if under_way.displacement is not none { found.listing.unseen.add(path) }
  }

  for problem in found.problems {
    outcome.problems.push("couldn't read {shown(problem.path)}: {problem.reason}")
  }

  found.listing
}

// Marks nothing unless every path is understood.
pub fn keep(top: Path, typed_paths: [Text], edit outcome: Outcome) {
  var store = Archive.open(io.Folder.open_to_edit(top))

  // Either kind may have moved the very file that's to be marked.
  recovery.finish_interrupted(edit store, edit outcome)
  sweep.finish_interrupted(edit store, edit outcome)

  real_top = io.real_path(top)
  removed = marks.ever_removed(store.past)
  var files = Set<Text>()
  for typed in typed_paths {
    path = path_meant(typed, top, real_top) else fail marks.NothingToKeep { path: typed }
    meant = marks.files_meant(store, removed, path)
    if meant.is_empty() { fail marks.NothingToKeep { path: typed } }
    files.extend(meant)
  }

  marks.keep(edit store, files, edit outcome)
}

fn path_meant(typed: Str, top: Path, real_top: Str) -> Text? {
  drive_paths.path_on_drive(typed, top.display()) else drive_paths.path_on_drive(typed, real_top)
}

// Returns the versions that `versions_at` gives for the paths. If it gives none for some, it names
// those, and returns none.
fn versions_meant(
  top: Path,
  typed_paths: [Text],
  edit outcome: Outcome,
  versions_at: fn(Str) -> List<FileVersion>,
) -> List<FileVersion>? {
  real_top = io.real_path(top)
  var versions = Set<FileVersion>(), is_understood = true
  for typed in typed_paths {
    meant = path_meant(typed, top, real_top).map(path => versions_at(path)) else []
    versions.extend(meant)
    if meant.is_empty() {
      outcome.problems.push(
        "{shown(typed)} stands for no lost version. Paths start at the top of the drive"
      )
      is_understood = false
    }
  }

  if is_understood { versions.keys() } else { none }
}

pub fn recover(top: Path, typed_paths: [Text], edit outcome: Outcome) {
  var store = Archive.open(io.Folder.open_to_edit(top))

  // This comes first, so that the paths mean what they did to a run that was interrupted.
  lost = losses.open_losses(store.past)
  versions = versions_meant(top, typed_paths, edit outcome, path => {
    losses.recoverable(store.past, lost, path)
  }) else return

  // A file that's on its shelf has to be known as set aside before a version takes its path.
  // Interrupted recoveries are left to `recovery.recover`, which names them among its own.
  sweep.finish_interrupted(edit store, edit outcome)
  recovery.recover(edit store, versions, edit outcome)
}

pub fn dismiss(top: Path, typed_paths: [Text], edit outcome: Outcome) {
  var store = Archive.open(io.Folder.open_to_edit(top))

  // What has been recovered is no longer lost. A sweep can wait, since it closes no loss.
  recovery.finish_interrupted(edit store, edit outcome)
  lost = losses.open_losses(store.past)
  versions = versions_meant(top, typed_paths, edit outcome, path => losses.at_or_below(lost, path))
    else return
  losses.dismiss(edit store, versions, edit outcome)
}

pub fn list(top: Path, edit outcome: Outcome) {
  store = Archive.open_to_read(io.Folder.open_to_edit(top))
  var lines = List<Text>()
  for path, timeline in store.past.timelines {
    if timeline.is_marked { lines.push("marked: {shown(path)}\n") }
    for shelf in shelves.holding(store.drive, store.past, path) {
      lines.push("set aside: {shown(path)} (in {shelf})\n")
    }
  }

  for (path, shelf) in shelves.replaced_files(store.drive) {
    lines.push("replaced: {shown(path)} (in {shown(shelf)})\n")
  }

  for version in losses.open_losses(store.past) {
    contents = store.past.stay_of(version).entry.contents
    has_spare = spares.is_intact(store.drive, contents) catch e {
      outcome.problems.push("couldn't read the spare of {shown(version.path)}: {e.reason}")
      false
    }

    lines.push(report.loss_line(store.past, version, has_spare, outcome.local))
  }

  outcome.output.add(lines.sorted().join(""))
}

pub fn show_history(top: Path, edit outcome: Outcome) {
  store = Archive.open_to_read(io.Folder.open_to_edit(top))
  outcome.output.add(report.history_lines(store.past, outcome.local))
}
