import ./records { Change, Record }
import ./samples { daily, day }

// Dates the files that came back on the last of these days.
fn date(states: [Str]) -> Likeness {
  past = daily(states)
  var batch = Batch()
  for path, timeline in past.timelines {
    if timeline.current() is some(stay)
        and stay.record == states.size - 1
        and stay.arrival is :revived(_) | :rolled_back {
      batch[path] = timeline.stays.size - 1
    }
  }

  likeness(past, batch)
}

test "the copy is from when its files were on the drive together" {
  expect date(["a", "a b", "a b c", "b", "", "a b"])
    == Likeness { first: 1, last: 1, matched: 2, total: 2 }
}

test "the version of a file dates the copy" {
  expect date(["a=1", "a=2", "a=2 b", "a=3 b", "b", "a=2 b"])
    == Likeness { first: 1, last: 2, matched: 1, total: 1 }
}

test "a file that didn't come back narrows the copy's date, unless it was in another folder" {
  expect date(["p/a p/b", "p/a", "", "p/a"]).first == 1
  expect date(["p/a q/b", "p/a", "", "p/a"]).first == 0
}

test "a marked file that didn't come back says nothing of the date" {
  var past = daily(["p/a p/b", "p/a", "", "p/a"])
  past.add(Record { date: day(4), changes: [Change { path: "p/b", event: :marked }] })
  expect likeness(past, Map.of_pairs([("p/a", Size(1))])).first == 0
}

test "files that were never on the drive together match in part" {
  expect date(["a b", "c", "", "a b c"]) == Likeness { first: 0, last: 0, matched: 2, total: 3 }
}

type Version = absent | one | two
type State = [Version; 3]

const paths = ["p/a", "p/q/b", "r/c"]

fn files_of(state: State) -> Text {
  var files = ""
  for at, version in state {
    if version != :absent { files.add("{paths[at]}={paths[at]}-{version.name} ") }
  }

  files
}

test "the dating agrees with comparing the copy to each whole state" (
  earlier: List<State>,
  chosen: u8,
) {
  if earlier.is_empty() { return }

  // The copy has only some of the folders.
  var stale = earlier[Int(chosen) % earlier.size]
  if chosen % 5 < 3 { stale[chosen % 5] = :absent }
  if stale.all(version => version == :absent) { return }

  has_p = stale[0] != :absent
  is_covered = [has_p, has_p or stale[1] != :absent, stale[2] != :absent]
  ranks = earlier.map(state => {
    var matched = 0, missing = 0
    for at, version in state {
      if version == :absent { continue }
      if version == stale[at] { matched += 1 }
      if stale[at] == :absent and is_covered[at] { missing += 1 }
    }

    (matched, -missing)
  })

  best = ranks.max() else panic("there's a state")
  texts = earlier.map(files_of) + ["", files_of(stale)]
  found = date(texts.map(text => text[..]))
  expect found.first == ranks.find(best) and found.matched == best.0
  expect found.last == ranks.find_last_where(rank => rank == best)
}
