// Tells floods from intentional restores. A stale copy brings back many files in one go, and
// somebody who wants an old plan fetches one or two.
//
// Files are grouped by when they reached the drive, and not by which scan found them. So a scan in
// the middle of a copy doesn't split it, and a nightly one doesn't lump the day's restores
// together.
import ./dating { Batch }
import ./history { Flood, History }

pub data Policy {
  min_files: Int,  // how many files make a flood
  gap: Duration,   // the longest pause within one
}

// A time that old contents returned to a path. `position` is the stay's, in the path's timeline.
data Comeback { path: Text, position: Size, arrived: Moment, record: Size }

// Returns the floods that the latest record began or continued.
pub fn find(past: History, policy: Policy) -> List<Flood> {
  var floods = List<Flood>()
  for run in runs(comebacks(past), policy.gap) {
    if not run.any(comeback => comeback.record == past.dates.size - 1) { continue }

    var batch = Batch()
    for comeback in run {
      batch[comeback.path] = max(comeback.position, batch.get(comeback.path) else 0)
    }

    if batch.size < policy.min_files { continue }

    (began, ended) = (run[0].arrived, run[run.size - 1].arrived)
    floods.push(Flood {
      began,
      ended,
      paths: members(past, began - policy.gap, ended + policy.gap),
      likeness: dating.likeness(past, batch),
    })
  }

  floods
}

// Lists every unmarked file's comebacks, oldest first.
fn comebacks(past: History) -> List<Comeback> {
  var found = List<Comeback>()
  for path, timeline in past.timelines {
    if timeline.is_marked { continue }
    for position, stay in timeline.stays {
      if stay.entry.is_file() and stay.is_stale() {
        found.push(Comeback { path, position, arrived: stay.arrived, record: stay.record })
      }
    }
  }

  found.sort_by(comeback => comeback.arrived)
  found
}

// Splits sorted comebacks at each pause that's longer than `gap`.
fn runs(take sorted: List<Comeback>, gap: Duration) -> List<List<Comeback>> {
  var found = List<List<Comeback>>(), previous: Moment? = none
  for comeback in take sorted {
    if not (previous is some(time) and comeback.arrived - time <= gap) { found.push([]) }
    previous = comeback.arrived
    found[found.size - 1].push(comeback)
  }

  found
}

// Lists the files and folders that came back in this period and are still there.
fn members(past: History, from: Moment, to: Moment) -> List<Text> {
  var paths = List<Text>()
  for path, timeline in past.timelines {
    if not timeline.is_marked
        and timeline.current() is some(stay)
        and stay.is_stale()
        and from <= stay.arrived <= to {
      paths.push(path)
    }
  }

  paths.sort()
  paths
}
