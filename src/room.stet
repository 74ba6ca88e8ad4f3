// Hands out the room that spares may take.
import ./entries { Digest }
import ./history { History }
import ./records { Protection }

// Contents that have a spare, or that should get one.
pub data Candidate { digest: Digest, size: Size }

// The lowest gets room first.
data Rank {
  is_too_large: Bool,  // It only has a spare until a scan deletes that.
  age: Int,            // 0 if a file has the contents, and 1 if they went in the latest record
  size: Size,
  path: Str,
}

Rank is Ordered

pub spec fn has_none_twice(candidates: [Candidate]) -> Bool {
  every later in 0..candidates.size {
    every earlier in 0..later { candidates[earlier].digest != candidates[later].digest }
  }
}

// Lists the candidates, each once, in the order in which they get room. `present` are the spares
// that are stored.
pub fn queue(past: History, protection: Protection, present: Set<Digest>) -> List<Candidate> {
  claim has_none_twice(result)

  var ranks = Map<Digest, Rank>()
  for path, timeline in past.timelines {
    for stay in timeline.stays {
      :file(digest, size) = stay.entry.contents else continue
      is_too_large = not protection.covers(stay.entry.contents)
      if (is_too_large or stay.end is not none) and not present.has(digest) { continue }

      age = stay.end.map(end => past.dates.size - end.record) else 0
      rank = Rank { is_too_large, age, size, path }
      edit best = ranks.get_or_insert(digest, rank)
      best = min(best, rank)
    }
  }

  var ranked = ranks.entry_list()
  ranked.sort_by(entry => entry.value)
  ranked.map(entry => Candidate { digest: entry.key, size: entry.value.size })
}

// The sum of the sizes of those that are among `digests`.
spec fn total(candidates: [Candidate], digests: Set<Digest>) -> Int {
  candidates.sum(candidate => if digests.has(candidate.digest) { candidate.size } else { 0 })
}

// The sum of the sizes of those that are in neither set.
spec fn total_of_rest(candidates: [Candidate], fixed: Set<Digest>, passed: Set<Digest>) -> Int {
  candidates.sum(candidate => {
    if fixed.has(candidate.digest) or passed.has(candidate.digest) { 0 } else { candidate.size }
  })
}

// Returns the candidates that don't fit. Those in `fixed` take their room first, fit or not.
pub fn passed_over(candidates: [Candidate], fixed: Set<Digest>, max_total: Int) -> Set<Digest> {
  require max_total >= 0
  proved require has_none_twice(candidates)
  claim every digest in result { not fixed.has(digest) }

  // The others that get room never take the sum over the limit.
  claim total_of_rest(candidates, fixed, result) <= max(max_total - total(candidates, fixed), 0)

  // None is passed over while there's room for it.
  claim every digest in result {
    any candidate in candidates {
      candidate.digest == digest
        and total(candidates, fixed) + total_of_rest(candidates, fixed, result) + candidate.size
          > max_total
    }
  }

  var left = max_total
  for at, candidate in candidates {
    invariant left == max(max_total - total(candidates[..at], fixed), 0)

    if fixed.has(candidate.digest) { left = max(left - candidate.size, 0) }
  }

  var passed = Set<Digest>()
  for at, candidate in candidates {
    invariant left >= 0
    invariant left + total_of_rest(candidates[..at], fixed, passed)
      == max(max_total - total(candidates, fixed), 0)
    invariant every digest in passed {
      not fixed.has(digest)
        and any earlier in candidates[..at] { earlier.digest == digest and earlier.size > left }
    }

    if fixed.has(candidate.digest) { continue }
    if candidate.size <= left { left -= candidate.size } else { passed.add(candidate.digest) }
  }

  passed
}
