// Works out which past state of the drive a batch of returned files resembles.
//
// The best state is the one that had the most of the batch. Of those, it's the one with the fewest
// files that should have come back too: those that are gone now, aren't marked, and were in or
// below the batch's folders. Lock files and empty files are left out.
import ./drive_paths { is_within, is_within_any, parent }
import ./entries { is_telling }
import ./history { History }
import ./records { Likeness }
import ./timelines { Stay, Timeline }

// The stay that each path began when it came back, by its position in the path's timeline.
pub type Batch = Map<Text, Size>

data Score { matched: Int = 0, missing: Int = 0 }

// Whether the drive had this file at `record`, and has lost it since. A copy that was set aside or
// displaced doesn't count, since an earlier flood from the same laptop would look just like this
// one.
spec fn was_there(stay: Stay, record: Int) -> Bool {
  stay.entry.contents is :file(_, _)
    and stay.end is some(end)
    and end.cause is not :set_aside | :displaced
    and stay.record <= record < end.record
}

// The path is in the batch, and had at `record` what came back to it.
spec fn is_matched(path: Text, timeline: Timeline, batch: Batch, record: Int) -> Bool {
  batch.get(path) is some(position)
    and timeline.stays.get(position) is some(back)
    and any stay in timeline.stays[..position] {
      stay.entry.contents == back.entry.contents and was_there(stay, record)
    }
}

// The path had a file at `record`, which a copy from then should have brought back too.
spec fn is_missing(path: Text, timeline: Timeline, batch: Batch, record: Int) -> Bool {
  not batch.has(path)
    and not timeline.is_marked
    and timeline.stays.last()?.end is not none
    and (any member, _ in batch { is_within(path, parent(member)) })
    and any stay in timeline.stays {
      is_telling(path, stay.entry.contents) and was_there(stay, record)
    }
}

spec fn matched_at(past: History, batch: Batch, record: Int) -> Int {
  past.timelines.entry_list().count(known => is_matched(known.key, known.value, batch, record))
}

spec fn missing_at(past: History, batch: Batch, record: Int) -> Int {
  past.timelines.entry_list().count(known => is_missing(known.key, known.value, batch, record))
}

// The batch resembles the drive at `record` at least as much as it does that at `other`.
spec fn is_as_like(past: History, batch: Batch, record: Int, other: Int) -> Bool {
  (matched, other_matched) = (matched_at(past, batch, record), matched_at(past, batch, other))
  matched > other_matched
    or (matched == other_matched
      and missing_at(past, batch, record) <= missing_at(past, batch, other))
}

pub fn likeness(past: History, batch: Batch) -> Likeness {
  require not batch.is_empty()
  claim result.first <= result.last < past.dates.size
  claim result.matched == matched_at(past, batch, result.first) and result.total == batch.size
  claim every record in 0..past.dates.size {
    is_as_like(past, batch, result.first, record) and is_as_like(past, batch, result.last, record)
  }

  // No state that's as good is left out.
  claim every record in 0..past.dates.size {
    if is_as_like(past, batch, record, result.first) { result.first <= record <= result.last }
  }

  by_record = scores(past, batch)
  (first, last) = best_range(by_record)
  Likeness { first, last, matched: by_record[first].matched, total: batch.size }
}

fn Score.beats(self, other: Score) -> Bool {
  @matched > other.matched or (@matched == other.matched and @missing < other.missing)
}

// Returns the first and the last of the records that have the best score.
fn best_range(by_record: [Score]) -> (Size, Size) {
  require not by_record.is_empty()
  claim result.0 <= result.1 < by_record.size and by_record[result.0] == by_record[result.1]
  claim every score in by_record { score.matched <= by_record[result.0].matched }
  claim every score in by_record {
    if score.matched == by_record[result.0].matched { score.missing >= by_record[result.0].missing }
  }

  // No record that's as good is left out.
  claim every at in 0..by_record.size {
    if by_record[at] == by_record[result.0] { result.0 <= at <= result.1 }
  }

  var first: Size = 0, last: Size = 0
  for at, score in by_record {
    if score.beats(by_record[first]) { first = at }
    if score == by_record[first] { last = at }
  }

  (first, last)
}

// Scores every record. Each stay notes a step where it begins and ends, so the time that this takes
// doesn't depend on how long the stays were.
fn scores(past: History, batch: Batch) -> List<Score> {
  claim result.size == past.dates.size
  claim every record, score in result {
    score.matched == matched_at(past, batch, record)
      and score.missing == missing_at(past, batch, record)
  }

  folders = Set.of(batch.keys().map(path => copy parent(path)))
  var steps = List.filled(past.dates.size, Score {})
  spec all = past.timelines.entry_list()
  spec var done = 0
  for path, timeline in past.timelines {
    invariant every record in 0..steps.size {
      matched_by(steps, record)
          == all[..done].count(known => is_matched(known.key, known.value, batch, record))
        and missing_by(steps, record)
          == all[..done].count(known => is_missing(known.key, known.value, batch, record))
    }

    add_path(edit steps, path, timeline, batch, folders)
    spec done += 1
  }

  add_up(edit steps)
  steps
}

// What the steps come to at `record`.
spec fn matched_by(steps: [Score], record: Int) -> Int {
  steps.first_items(record + 1).sum(step => step.matched)
}

spec fn missing_by(steps: [Score], record: Int) -> Int {
  steps.first_items(record + 1).sum(step => step.missing)
}

// The steps come to `score` more than they did at `record` if `is_counted`, and else to the same.
spec fn has_gained(
  before: [Score],
  after: [Score],
  record: Int,
  score: Score,
  is_counted: Bool,
) -> Bool {
  matched_by(after, record)
      == matched_by(before, record) + (if is_counted { score.matched } else { 0 })
    and missing_by(after, record)
      == missing_by(before, record) + (if is_counted { score.missing } else { 0 })
}

fn add_path(edit steps: [Score], path: Str, timeline: Timeline, batch: Batch, folders: Set<Text>) {
  proved require every folder: Text {
    folders.has(folder) == any member, _ in batch { parent(member) == folder }
  }

  claim every record in 0..steps.size {
    matched_by(steps, record)
        == matched_by(old steps, record)
          + (if is_matched(path, timeline, batch, record) { 1 } else { 0 })
      and missing_by(steps, record)
        == missing_by(old steps, record)
          + (if is_missing(path, timeline, batch, record) { 1 } else { 0 })
  }

  prove every member, _ in batch { folders.has(parent(member)) }

  if batch.get(path) is some(position) {
    contents = timeline.stays[position].entry.contents
    for done, stay in timeline.stays[..position] {
      invariant every record in 0..steps.size {
        has_gained(old steps, steps, record, Score { matched: 1 }, any at in 0..done {
          timeline.stays[at].entry.contents == contents and was_there(timeline.stays[at], record)
        })
      }

      if stay.entry.contents == contents { add_steps(edit steps, stay, Score { matched: 1 }) }
    }
  } else if timeline.current() is none and not timeline.is_marked and is_within_any(path, folders) {
    for done, stay in timeline.stays {
      invariant every record in 0..steps.size {
        has_gained(old steps, steps, record, Score { missing: 1 }, any at in 0..done {
          is_telling(path, timeline.stays[at].entry.contents)
            and was_there(timeline.stays[at], record)
        })
      }

      if is_telling(path, stay.entry.contents) { add_steps(edit steps, stay, Score { missing: 1 }) }
    }
  }
}

fn add_steps(edit steps: [Score], stay: Stay, score: Score) {
  proved require stay.end is some(last) and stay.record <= last.record
  claim every record in 0..steps.size {
    has_gained(old steps, steps, record, score, was_there(stay, record))
  }

  end = stay.end else panic("every stay but the current one has ended")
  if stay.was_rejected() or not stay.entry.is_file() { return }

  steps[stay.record].add(score, 1)
  steps[end.record].add(score, -1)
}

// Turns the steps into running totals.
fn add_up(edit steps: [Score]) {
  claim every record, total in steps {
    total.matched == matched_by(old steps, record)
      and total.missing == missing_by(old steps, record)
  }

  for at in 1..steps.size {
    invariant every record in 0..steps.size {
      if record < at {
        steps[record].matched == matched_by(old steps, record)
          and steps[record].missing == missing_by(old steps, record)
      } else {
        steps[record] == (old steps)[record]
      }
    }

    steps[at].add(steps[at - 1], 1)
  }
}

fn Score.add(edit self, other: Score, times: Int) {
  @matched += other.matched * times
  @missing += other.missing * times
}
