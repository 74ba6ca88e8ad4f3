// The floods that scans have found, and how long each path has been part of one.
import ./records { Flood }

pub type FloodLog {
  pub readonly by_start: Map<Moment, Flood> = Map(),
  ends: Map<Text, Moment> = Map(),  // of the latest flood that took in each path
}
  // No moment belongs to two floods, so no stale copy is listed twice.
  claim every began, flood in @by_start {
    every other_began, other in @by_start { began == other_began or not flood.overlaps(other) }
  }

  claim every _, flood in @by_start {
    every path in flood.paths { is_flooded_until(@ends, path, flood.ended) }
  }

spec fn is_flooded_until(ends: Map<Text, Moment>, path: Text, moment: Moment) -> Bool {
  ends.get(path) is some(ended) and ended >= moment
}

pub fn FloodLog.new() -> FloodLog { FloodLog {} }

// A flood that continues an earlier one takes its place.
pub fn FloodLog.add(edit self, flood: Flood) {
  for at, member in flood.paths {
    invariant every path in flood.paths[..at] { is_flooded_until(@ends, path, flood.ended) }
    invariant every path, ended in old @ends { is_flooded_until(@ends, path, ended) }

    @ends[member] = max(flood.ended, @ends.get(member) else flood.ended)
  }

  @by_start.retain((began, earlier) => began == flood.began or not earlier.overlaps(flood))
  @by_start[flood.began] = flood
}

// Lists the paths of the floods that may still be going on at `date`. That includes what a flood
// lost to earlier scans, and no longer lists.
pub fn FloodLog.still_flooding(self, date: Moment, gap: Duration) -> List<Text> {
  claim every _, flood in @by_start {
    every path in flood.paths { result.has(path) or date - flood.ended > gap }
  }

  var since = date
  for _, flood in @by_start {
    if date - flood.ended <= gap { since = min(since, flood.began) }
  }

  var paths = List<Text>()
  for path, ended in @ends {
    invariant every done, last in @ends { _rest.has(done) or paths.has(done) or date - last > gap }

    if date - ended <= gap or ended >= since { paths.push(path) }
  }

  paths
}
