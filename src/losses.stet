// Works out which lost versions a path stands for, and dismisses them.
import ./archive { Archive }
import ./drive_paths
import ./entries { Contents }
import ./history { History }
import ./records { Change, FileVersion }
import ./report { Outcome, shown }

// Lists the open losses, in order of path.
pub fn open_losses(past: History) -> List<FileVersion> {
  var lost = List<FileVersion>()
  for path, timeline in past.timelines {
    for position in timeline.lost_positions() { lost.push(FileVersion { path, position }) }
  }

  lost.sort_by(version => version.path[..])
  lost
}

// Returns those of `lost` that are at or below `path`. `lost` is from `open_losses`.
pub fn at_or_below(lost: [FileVersion], path: Str) -> List<FileVersion> {
  drive_paths.at_or_below(lost, path, version => version.path)
}

// The same, but a file with no open loss stands for its previous version.
pub fn recoverable(past: History, lost: [FileVersion], path: Str) -> List<FileVersion> {
  found = at_or_below(lost, path)
  if not found.is_empty() { return found }

  position = past.timelines.get(path)?.previous_position() else return []
  [FileVersion { path, position }]
}

// The version is lost and is no fragment, its path isn't marked, and `contents` followed the last
// loss there.
pub spec fn may_displace(past: History, version: FileVersion, contents: Contents) -> Bool {
  past.timelines.get(version.path) is some(timeline)
    and not timeline.is_marked
    and (any _, lost in timeline.losses {
      lost.position == version.position and not lost.may_be_fragment
    })
    and timeline.overwriter is some(latest)
    and timeline.stays.get(latest)?.entry.contents == contents
}

// Returns the contents of a file whose place this version may take.
pub fn displaceable(past: History, version: FileVersion) -> Contents? {
  claim if result is some(contents) { may_displace(past, version, contents) }

  timeline = past.timelines[version.path]
  if timeline.is_marked or not timeline.is_lost(version.position) { return none }
  if timeline.may_be_fragment(version.position) { return none }

  contents = try timeline.last_overwriter()
  if timeline.current() is some(stay) {
    // If a scan has seen something else since, they've overwritten that too, and the next scan has
    // to find them there to say so.
    if stay.entry.contents != contents { return none }
    if stay.entry.identity is some(identity) and past.kept.has(identity) { return none }
  }

  contents
}

pub fn closing(past: History, version: FileVersion) -> Change {
  Change { path: version.path, event: :loss_closed(past.stay_of(version).entry.contents) }
}

pub fn dismiss(edit store: Archive, versions: [FileVersion], edit outcome: Outcome) {
  store.commit(versions.map(version => closing(store.past, version)))
  for path in Set.of(versions.map(version => version.path)).keys().sorted() {
    outcome.output.add("dismissed: {shown(path)}\n")
  }
}
