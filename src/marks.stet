// Marks files as restored on purpose, and puts back any that were set aside.
import io
import ./archive { Archive }
import ./drive_paths { at_or_below }
import ./entries { Identity }
import ./history { History }
import ./probes
import ./records { Change }
import ./report { Outcome, shown }
import ./shelves { Mover }

pub data NothingToKeep { path: Text }

pub NothingToKeep is Shown {
  fn text(self) -> Text {
    "{shown(@path)} is neither a file that the drive has had, nor a folder with files that came back."
      + " Paths start at the top of the drive"
  }
}

// Lists the paths from which something has been removed, in order.
pub fn ever_removed(past: History) -> List<Text> {
  var paths = List<Text>()
  for path, timeline in past.timelines {
    if timeline.stays.any(stay => stay.ended_by(:removed)) { paths.push(path) }
  }

  paths.sort()
  paths
}

// Returns the files that `path` stands for. For a folder, those are only the ones in question, so
// that the rest of it is still protected from floods. `removed` is from `ever_removed`.
pub fn files_meant(store: Archive, removed: [Text], path: Str) -> List<Text> {
  kind = store.drive.stat(path)?.kind
  if kind == :file { return [path] }

  files = at_or_below(removed, path, known => known).filter(known => is_in_question(store, known))

  // A file can be marked before it's restored.
  was_file = store.past.timelines.get(path)?.stays.any(stay => stay.entry.is_file()) else false
  if files.is_empty() and kind is none and was_file { return [path] }

  files
}

// Whether a file that was once removed has been set aside, or is back, even if no scan has seen it.
fn is_in_question(store: Archive, path: Str) -> Bool {
  kind = store.drive.stat(path)?.kind catch io.Error { reason: :link, .. } { return false }
  kind == :file
    or (store.past.timelines[path].stays.last()?.ended_by(:set_aside) == true
      and not shelves.holding(store.drive, store.past, path).is_empty())
}

// Returns the identity of the file that's at `path`, or else of the one that would be put back.
fn identity_meant(store: Archive, path: Str) -> Identity? {
  if probes.identity_at(store.drive, path) is some(identity) { return identity }
  holding = shelves.holding(store.drive, store.past, path)
  probes.identity_at(store.drive, "{try holding.last()}/{path}")
}

// Between them, the history and the changes mark `path`, and the file that was found for it.
spec fn has_both_marks(past: History, changes: [Change], path: Text) -> Bool {
  (past.is_marked(path) or changes.has(Change { path, event: :marked }))
    and any identity_meant(_, asked) returned found {
      asked == path
        and if found is some(identity) {
          past.kept.has(identity) or changes.has(Change { path, event: :kept(identity) })
        }
    }
}

// Marks the paths, and the files themselves in case they're moved.
fn mark(edit store: Archive, paths: Set<Text>) {
  var changes = List<Change>()
  for path in paths {
    invariant every done in paths { _rest.has(done) or has_both_marks(store.past, changes, done) }

    if store.past.timelines.get(path)?.is_marked != true {
      changes.push(Change { path, event: :marked })
    }

    if identity_meant(store, path) is some(identity) and not store.past.kept.has(identity) {
      changes.push(Change { path, event: :kept(identity) })
    }
  }

  store.commit(changes)
}

// The marks are saved first, so that no scan can take a file that's been put back for a flood.
pub fn keep(edit store: Archive, files: Set<Text>, edit outcome: Outcome) {
  claim before Mover.move_back(_, _, _, path, _) {
    any Archive.commit(_, saved) returned _ { has_both_marks(old store.past, saved, path) }
  }

  mark(edit store, files)

  var mover = Mover()
  for path in files {
    outcome.output.add("marked: {shown(path)}\n")
    holding = shelves.holding(store.drive, store.past, path)
    shelf = holding.last() else {
      shelves.sync_parent(store.drive, path)
      continue
    }

    mover.move_back(store.drive, shelf, path, path) catch e {
      if e.reason is :exists {
        outcome.output.add("still aside: {shelf}/{shown(path)} (its path is in use)\n")
      } else {
        outcome.problems.push("couldn't put {shown(path)} back: {e.reason}")
      }

      continue
    }

    outcome.output.add("put back: {shown(path)}\n")
  }
}
