// Takes a scan's listing into the history, and decides what's to be done about it.
import ./drive_paths { is_within_any }
import ./floods { Policy, came_back }
import ./history { History }
import ./listings { Listing }
import ./moves { may_have_moved }
import ./records { Record }
import ./terms { has_now, is_return, is_revival }

// If the drive has changed, adds a record to the history, and returns it to be saved.
pub fn review(edit past: History, take listing: Listing, date: Moment, policy: Policy) -> Record? {
  spec before = old past
  spec seen = old listing
  claim if result is none { identical(past, before) }

  // What wasn't seen isn't removed.
  claim if result is some(record) {
    every change in record.changes {
      if change.event is :removed { not is_within_any(change.path, seen.unseen) }
    }
  }

  // A copy of discarded contents is known for revived, unless it has been marked or recovered, or
  // may be a file that has just left another path.
  claim every path, entry in seen.entries {
    if is_revival(before.stays_at(path), entry)
        and not before.is_kept_arrival(path, entry)
        and not before.is_recovered_arrival(path, entry) {
      result is some(record)
        and (may_have_moved(before, record.changes, entry) or is_revived(past, path))
    }
  }

  // The floods are those of the history as it is with this listing, and they change nothing else.
  claim if result is some(record) {
    any floods.find(known, used) returned found {
      used == policy and found == record.floods and known.dates == past.dates and every path: Text {
        past.is_flooded_as(known, path, any flood in found { flood.paths.has(path) })
      }
    }
  }

  // A revived, unmarked file that arrived during a flood, or within the gap of it, is due.
  claim if result is some(record) {
    every flood in record.floods {
      every path: Text {
        if is_revived(past, path)
            and came_back(past, path, flood.began - policy.gap, flood.ended + policy.gap) {
          past.is_due(path)
        }
      }
    }
  }

  // Nothing else becomes due.
  claim if result is some(record) {
    every path: Text {
      if past.is_due(path) {
        before.is_due(path) or any flood in record.floods { flood.paths.has(path) }
      }
    }
  }

  // A file that's moved back is left alone, whether from the trash or from another path.
  claim every path, entry in seen.entries {
    if is_return(before.stays_at(path), entry) { not past.is_due(path) }
  }

  claim if result is some(record) {
    every path, entry in seen.entries {
      if may_have_moved(before, record.changes, entry)
          and not has_now(before.stays_at(path), entry.contents) {
        not past.is_due(path)
      }
    }
  }

  // So is a marked file, wherever it's moved to.
  claim every path, entry in seen.entries {
    if before.is_kept_arrival(path, entry) and not has_now(before.stays_at(path), entry.contents) {
      not past.is_due(path)
    }
  }

  // A recovered file that's moved to another path is neither due nor an overwrite.
  claim every path, entry in seen.entries {
    if before.is_recovered_arrival(path, entry) {
      not past.is_due(path) and not past.finds_overwritten(path)
    }
  }

  // Every overwrite of an unmarked file is found, by an older version or by a copy that's dated
  // earlier, in whatever order the scans saw the two.
  claim every path, entry in seen.entries {
    if before.has_to_report(result?.changes else [], path, entry) {
      result is not none and past.finds_overwritten(path)
    }
  }

  changes = listing.changes_since(past)
  _ = take listing  // On a large drive, the history needs its memory.
  if changes.is_empty() { return none }

  past.add_changes(date, changes)
  found = floods.find(past, policy)
  past.add_floods(found)
  Record { date, changes, floods: found }
}

spec fn is_revived(past: History, path: Str) -> Bool {
  past.stays_at(path).last() is some(now) and now.end is none and now.arrival is :revived(_)
}
