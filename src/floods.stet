// Tells floods from intentional restores. A stale copy brings back many files in one go, and
// somebody who wants an old plan fetches one or two.
//
// Files are grouped by when they reached the drive, and not by which scan found them. So a scan in
// the middle of a copy doesn't split it, and a nightly one doesn't lump the day's restores
// together.
import ./dating { Batch }
import ./entries { is_telling }
import ./history { History }
import ./records { Flood }

pub type Gap = Duration where it >= 0s, "can't be negative"

pub data Policy {
  min_files: Int,  // how many files make a flood
  gap: Gap,        // the longest pause within one
}

// A time that old contents returned to a path, other than as a lock file or an empty file.
// `position` is the stay's, in the path's timeline.
data Comeback { path: Text, position: Size, arrived: Moment, record: Size }

// The comebacks at positions `from..to` of the sorted list.
data Run { from: Size, to: Size }

spec fn is_comeback(past: History, comeback: Comeback) -> Bool {
  not past.is_marked(comeback.path)
    and past.stays_at(comeback.path).get(comeback.position) is some(stay)
    and is_telling(comeback.path, stay.entry.contents)
    and stay.arrival is :revived(_) | :rolled_back
    and (stay.arrived, stay.record) == (comeback.arrived, comeback.record)
}

// Whether the comeback at `at` is the first, or follows a pause that's longer than the gap. The end
// of the list counts too.
spec fn is_break(sorted: [Comeback], at: Int, gap: Duration) -> Bool {
  at <= 0 or at >= sorted.size or sorted[at].arrived - sorted[at - 1].arrived > gap
}

spec fn is_run(sorted: [Comeback], run: Run, gap: Duration) -> Bool {
  run.from < run.to <= sorted.size
    and is_break(sorted, run.from, gap)
    and is_break(sorted, run.to, gap)
    and every at in run.from + 1..run.to { not is_break(sorted, at, gap) }
}

// A file that came back several times counts once.
spec fn file_count(run: [Comeback]) -> Int {
  last = run.last() else return 0
  earlier = run[..run.size - 1]
  file_count(earlier) + if earlier.any(other => other.path == last.path) { 0 } else { 1 }
}

// The run has enough files, and the latest record began or continued it.
spec fn is_new_flood(past: History, sorted: [Comeback], run: Run, policy: Policy) -> Bool {
  is_run(sorted, run, policy.gap)
    and file_count(sorted[run.from..run.to]) >= policy.min_files
    and any at in run.from..run.to { sorted[at].record == past.dates.size - 1 }
}

spec fn spans(flood: Flood, sorted: [Comeback], run: Run) -> Bool {
  sorted.get(run.from)?.arrived == flood.began and sorted.get(run.to - 1)?.arrived == flood.ended
}

// What's at the path now isn't marked, and came back in this period.
pub spec fn came_back(past: History, path: Str, from: Moment, to: Moment) -> Bool {
  not past.is_marked(path)
    and past.stays_at(path).last() is some(now)
    and now.end is none
    and now.arrival is :revived(_) | :rolled_back
    and from <= now.arrived <= to
}

// The latest thing at the path is a file, and neither a lock file nor an empty one.
spec fn has_telling_file(past: History, path: Text) -> Bool {
  past.stays_at(path).last() is some(now) and is_telling(path, now.entry.contents)
}

// The flood has just what came back within the gap of it. Of that, only folders, lock files and
// empty files came before or after it.
pub spec fn has_its_members(past: History, flood: Flood, gap: Duration) -> Bool {
  every path: Text {
    flood.paths.has(path) == came_back(past, path, flood.began - gap, flood.ended + gap)
      and if flood.paths.has(path) and has_telling_file(past, path) {
        came_back(past, path, flood.began, flood.ended)
      }
  }
}

// Returns the floods that the latest record began or continued.
pub fn find(past: History, policy: Policy) -> List<Flood> {
  spec all = comebacks(past)
  claim every run: Run {
    if is_new_flood(past, all, run, policy) {
      any flood in result { spans(flood, all, run) }
    }
  }

  claim every flood in result {
    any run: Run {
      is_new_flood(past, all, run, policy)
        and spans(flood, all, run)
        and flood.likeness == dating.likeness(past, batch_of(all[run.from..run.to]))
    }
  }

  claim every flood in result { has_its_members(past, flood, policy.gap) }

  sorted = comebacks(past)
  var floods = List<Flood>()
  found = runs(sorted, policy.gap)
  for done, run in found {
    invariant every earlier in found[..done] {
      if is_new_flood(past, sorted, earlier, policy) {
        any flood in floods { spans(flood, sorted, earlier) }
      }
    }

    if flood_of(past, sorted, run, policy) is some(flood) { floods.push(flood) }
  }

  floods
}

fn flood_of(past: History, sorted: [Comeback], run: Run, policy: Policy) -> Flood? {
  proved require lists_comebacks(past, sorted) and is_run(sorted, run, policy.gap)
  claim (result is not none) == is_new_flood(past, sorted, run, policy)
  claim if result is some(flood) {
    spans(flood, sorted, run) and has_its_members(past, flood, policy.gap)
  }

  claim if result is some(flood) {
    flood.likeness == dating.likeness(past, batch_of(sorted[run.from..run.to]))
  }

  together = sorted[run.from..run.to]
  if not together.any(comeback => comeback.record == past.dates.size - 1) { return none }

  batch = batch_of(together)
  if batch.size < policy.min_files { return none }

  (began, ended) = (sorted[run.from].arrived, sorted[run.to - 1].arrived)
  prove every path: Text {
    if came_back(past, path, began - policy.gap, ended + policy.gap) {
      came_back(past, path, began, ended) or not has_telling_file(past, path)
    }
  } by {
    no_file_is_near(past, sorted, run, policy.gap, path)
  }

  Flood {
    began,
    ended,
    paths: members(past, began - policy.gap, ended + policy.gap),
    likeness: dating.likeness(past, batch),
  }
}

// Looking a gap's length to either side of a run finds no other run's files.
proof fn no_file_is_near(past: History, sorted: [Comeback], run: Run, gap: Gap, path: Text) {
  require lists_comebacks(past, sorted) and is_run(sorted, run, gap)
  require came_back(past, path, sorted[run.from].arrived - gap, sorted[run.to - 1].arrived + gap)
  claim came_back(past, path, sorted[run.from].arrived, sorted[run.to - 1].arrived)
    or not has_telling_file(past, path)

  stays = past.stays_at(path)
  now = stays[stays.size - 1]
  if is_telling(path, now.entry.contents) {
    comeback = Comeback { path, position: stays.size - 1, arrived: now.arrived, record: now.record }
    prove is_comeback(past, comeback)
    prove sorted.has(comeback)
    if sorted.find(comeback) is some(at) { prove run.from <= at < run.to }
  }
}

// Has the latest comeback of each of the run's files.
fn batch_of(run: [Comeback]) -> Batch {
  claim result.size == file_count(run)
  claim every comeback in run {
    result.get(comeback.path) is some(position) and position >= comeback.position
  }

  claim every path, position in result {
    any comeback in run { comeback.path == path and comeback.position == position }
  }

  var batch = Batch()
  for done, comeback in run {
    invariant every earlier in run[..done] {
      batch.get(earlier.path) is some(position) and position >= earlier.position
    }

    invariant every path, position in batch {
      any earlier in run[..done] { earlier.path == path and earlier.position == position }
    }

    batch[comeback.path] = max(comeback.position, batch.get(comeback.path) else 0)
  }

  batch
}

// The list has every unmarked file's comebacks and nothing else, oldest first.
spec fn lists_comebacks(past: History, sorted: [Comeback]) -> Bool {
  (every comeback: Comeback { sorted.has(comeback) == is_comeback(past, comeback) })
    and every later in 0..sorted.size {
      every earlier in 0..later { sorted[earlier].arrived <= sorted[later].arrived }
    }
}

fn comebacks(past: History) -> List<Comeback> {
  claim lists_comebacks(past, result)

  var found = List<Comeback>()
  for path, timeline in past.timelines {
    invariant every comeback: Comeback {
      found.has(comeback) == (is_comeback(past, comeback) and not _rest.has(comeback.path))
    }

    if timeline.is_marked { continue }
    spec before = found
    for position, stay in timeline.stays {
      invariant every comeback: Comeback {
        found.has(comeback)
          == (before.has(comeback)
            or (is_comeback(past, comeback)
              and comeback.path == path
              and comeback.position < position))
      }

      if stay.is_stale() and is_telling(path, stay.entry.contents) {
        found.push(Comeback { path, position, arrived: stay.arrived, record: stay.record })
      }
    }
  }

  found.sort_by(comeback => comeback.arrived)
  found
}

// Splits sorted comebacks at each pause that's longer than `gap`.
fn runs(sorted: [Comeback], gap: Duration) -> List<Run> {
  claim every run: Run { result.has(run) == is_run(sorted, run, gap) }

  var found = List<Run>(), from: Size = 0
  for at, comeback in sorted {
    invariant from <= at
      and is_break(sorted, from, gap)
      and (at == sorted.size) == (from == sorted.size)
    invariant every between in from + 1..=at { not is_break(sorted, between, gap) }
    invariant every run: Run {
      found.has(run) == (is_run(sorted, run, gap) and run.to <= from)
    }

    if sorted.get(at + 1) is some(next) and next.arrived - comeback.arrived <= gap { continue }
    found.push(Run { from, to: at + 1 })
    from = at + 1
  }

  found
}

// Lists the files and folders that came back in this period and are still there.
fn members(past: History, from: Moment, to: Moment) -> List<Text> {
  claim every path: Text { result.has(path) == came_back(past, path, from, to) }

  var paths = List<Text>()
  for path, timeline in past.timelines {
    if not timeline.is_marked
        and timeline.current() is some(stay)
        and stay.is_stale()
        and from <= stay.arrived <= to {
      paths.push(path)
    }
  }

  paths.sort()
  paths
}
