// Works out which past state of the drive a batch of returned files resembles.
//
// The best state is the one that had the most of the batch. Of those, it's the one with the fewest
// files that should have come back too: those that are gone now, aren't marked, and were in or
// below the batch's folders.
import ./history { History, Likeness, is_within_any, parent }
import ./timelines { Stay }

// The stay that each path began when it came back, by its position in the path's timeline.
pub type Batch = Map<Text, Size>

data Score { matched: Int = 0, missing: Int = 0 }

pub fn likeness(past: History, batch: Batch) -> Likeness {
  require not batch.is_empty()

  by_record = scores(past, batch)
  (first, last) = best_range(by_record)
  Likeness { first, last, matched: by_record[first].matched, total: batch.size }
}

fn Score.beats(self, other: Score) -> Bool {
  @matched > other.matched or (@matched == other.matched and @missing < other.missing)
}

// Returns the first and the last of the records that have the best score.
fn best_range(by_record: [Score]) -> (Size, Size) {
  require not by_record.is_empty()
  claim result.0 <= result.1 < by_record.size and by_record[result.0] == by_record[result.1]
  claim every score in by_record { score.matched <= by_record[result.0].matched }
  claim every score in by_record {
    if score.matched == by_record[result.0].matched { score.missing >= by_record[result.0].missing }
  }

  // No record that's as good is left out.
  claim every at in 0..by_record.size {
    if by_record[at] == by_record[result.0] { result.0 <= at <= result.1 }
  }

  var first: Size = 0, last: Size = 0
  for at, score in by_record {
    if score.beats(by_record[first]) { first = at }
    if score == by_record[first] { last = at }
  }

  (first, last)
}

// Scores every record. Each stay notes a step where it begins and ends, so the time that this takes
// doesn't depend on how long the stays were.
fn scores(past: History, batch: Batch) -> List<Score> {
  folders = Set.of(batch.keys().map(path => copy parent(path)))
  var steps = List.filled(past.dates.size, Score {})
  for path, timeline in past.timelines {
    if batch.get(path) is some(position) {
      contents = timeline.stays[position].entry.contents
      for stay in timeline.stays[..position] {
        if stay.entry.contents == contents { add_steps(edit steps, stay, Score { matched: 1 }) }
      }
    } else if timeline.current() is none
        and not timeline.is_marked
        and is_within_any(path, folders) {
      for stay in timeline.stays { add_steps(edit steps, stay, Score { missing: 1 }) }
    }
  }

  for at in 1..steps.size { steps[at].add(steps[at - 1], 1) }
  steps
}

fn add_steps(edit steps: [Score], stay: Stay, score: Score) {
  end = stay.end else panic("every stay but the current one has ended")

  // An earlier flood from the same laptop would look just like this one.
  if end.cause == :set_aside or not stay.entry.is_file() { return }

  steps[stay.record].add(score, 1)
  steps[end.record].add(score, -1)
}

fn Score.add(edit self, other: Score, times: Int) {
  @matched += other.matched * times
  @missing += other.missing * times
}
