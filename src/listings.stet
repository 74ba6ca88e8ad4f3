// What a scan saw of the drive, and how that differs from the history.
import ./drive_paths { is_within_any }
import ./entries { Entry }
import ./history { History }
import ./records { Change, has_no_path_twice }

pub data Listing {
  entries: Map<Text, Entry> = Map(),
  unseen: Set<Text> = Set(),        // it couldn't tell what's at or below these paths
  half_written: Set<Text> = Set(),  // those of them that somebody was writing
}

// Returns how the listing differs from the latest inventory.
pub fn Listing.changes_since(self, past: History) -> List<Change> {
  claim every change in result {
    if change.event is :removed {
      not @entries.has(change.path) and not is_within_any(change.path, @unseen)
    }
  }

  // Nothing that has changed is left out.
  claim every path, entry in @entries {
    result.has(Change { path, event: :found(entry) })
      or (past.current(path) is some(stay)
        and stay.entry.contents == entry.contents
        and stay.entry.identity == entry.identity
        and stay.entry.modification_time() == entry.modification_time())
  }

  claim every path, timeline in past.timelines {
    if timeline.current() is not none
        and not @entries.has(path)
        and not is_within_any(path, @unseen) {
      result.has(Change { path, event: :removed })
    }
  }

  claim every change in result { change.event is :found(_) | :removed }
  claim has_no_path_twice(result)

  var changes = List<Change>()
  for path, entry in @entries {
    invariant every change in changes { @entries.has(change.path) and not _rest.has(change.path) }

    if past.current(path) is some(stay)
        and stay.seen is not none
        and is_unchanged(stay.entry, entry) {
      continue
    }

    changes.push(Change { path, event: :found(entry) })
  }

  for path, timeline in past.timelines {
    // No path that's still to come has been removed already, so none is named twice.
    invariant every change in changes { @entries.has(change.path) or not _rest.has(change.path) }

    if timeline.current() is none or @entries.has(path) { continue }
    if not is_within_any(path, @unseen) { changes.push(Change { path, event: :removed }) }
  }

  changes
}

// `touched` is left out, since a folder's changes whenever anything in it does.
fn is_unchanged(known: Entry, seen: Entry) -> Bool {
  known.contents == seen.contents
    and known.identity == seen.identity
    and known.stamp == seen.stamp
    and known.modification_time() == seen.modification_time()
    and known.access == seen.access
}
