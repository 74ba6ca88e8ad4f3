// Hands out the room that spares may take.
import ./entries { Digest }
import ./history { History, Protection }

// Contents that have a spare, or that should get one.
pub data Candidate { digest: Digest, size: Size }

// The lowest gets room first.
data Rank {
  is_too_large: Bool,  // It only has a spare until a scan deletes that.
  age: Int,            // 0 if a file has the contents, and 1 if they went in the latest record
  size: Size,
  path: Str,
}

Rank is Ordered

// Lists the candidates, each once, in the order in which they get room. `present` are the spares
// that are stored.
pub fn queue(past: History, protection: Protection, present: Set<Digest>) -> List<Candidate> {
  var ranks = Map<Digest, Rank>()
  for path, timeline in past.timelines {
    for stay in timeline.stays {
      :file(digest, size) = stay.entry.contents else continue
      is_too_large = not protection.covers(stay.entry.contents)
      if (is_too_large or stay.end is not none) and not present.has(digest) { continue }

      age = stay.end.map(end => past.dates.size - end.record) else 0
      rank = Rank { is_too_large, age, size, path }
      edit best = ranks.get_or_insert(digest, rank)
      best = min(best, rank)
    }
  }

  var ranked = ranks.entry_list()
  ranked.sort_by(entry => entry.value)
  ranked.map(entry => Candidate { digest: entry.key, size: entry.value.size })
}

// Returns the candidates that don't fit. Those in `fixed` take their room first, fit or not.
pub fn passed_over(candidates: [Candidate], fixed: Set<Digest>, max_total: Int) -> Set<Digest> {
  var left = max_total
  for candidate in candidates {
    if fixed.has(candidate.digest) { left = max(left - candidate.size, 0) }
  }

  var passed = Set<Digest>()
  for candidate in candidates {
    if fixed.has(candidate.digest) { continue }
    if candidate.size <= left { left -= candidate.size } else { passed.add(candidate.digest) }
  }

  passed
}
