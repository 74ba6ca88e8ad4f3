import ./entries { Entry }
import ./listings { Listing }
import ./records { Change, Record }
import ./samples { daily, minute, scan }

const policy = Policy { min_files: 3, gap: 30m }

// The minute at which the tests' files begin to come back.
const start = 10_000

fn emptied() -> History { daily(["p/ p/a p/b p/c p/d e=1", "e=2"]) }

fn flooded(past: History) -> List<Text> { find(past, policy).map(flood => flood.paths.join(" ")) }

test "three files are a flood, and two aren't" {
  var past = emptied()
  scan(edit past, "e=2 p/ p/a p/b p/new", start)
  expect flooded(past).is_empty()

  past = emptied()
  scan(edit past, "e=2 p/ p/a p/b p/c p/d=edited p/new", start)
  expect flooded(past) == ["p p/a p/b p/c"]
}

test "a file that was rolled back counts toward a flood" {
  var past = emptied()
  scan(edit past, "e=1 p/a p/b", start)
  expect flooded(past) == ["e p/a p/b"]
}

test "a scan in the middle of a copy doesn't split it, but a long pause does" {
  var past = emptied()
  scan(edit past, "e=2 p/a p/b", start)
  pause = each(30, 31)
  scan(edit past, "e=2 p/a p/b p/c", start + pause)
  expect flooded(past) == if pause == 30 { ["p/a p/b p/c"] } else { [] }
}

test "a restore in the morning isn't part of the evening's flood" {
  var past = emptied(), seen = samples.listing("e=2 p/b p/c p/d", start + 600)
  seen.entries["p/a"] = samples.file("p/a", start)
  past.add(Record { date: minute(start + 900), changes: seen.changes_since(past) })
  expect flooded(past) == ["p/b p/c p/d"]
}

test "one file that comes and goes isn't a flood" {
  var past = emptied()
  for turn in 0..7 {
    scan(edit past, if turn % 2 == 0 { "p/a" } else { "" }, start + turn)
  }

  expect flooded(past).is_empty()
}

test "a flood isn't found again by a later scan" {
  var past = emptied()
  scan(edit past, "p/a p/b p/c", start)
  scan(edit past, "p/a p/b p/c new", start + 1)
  expect flooded(past).is_empty()
}

test "files in a folder that was moved onto the drive arrive when they're found" {
  var past = emptied()
  changes = samples.listing("p/a p/b p/c", at_minute: 5).changes_since(past)
  past.add(Record { date: minute(start), changes })
  expect find(past, policy).map(flood => flood.began) == [minute(start)]
}

// How long after the last one a file comes back, measured against the gap.
type Pause = no_time | just_under | whole_gap | just_over

// Which file comes back, and whether a scan follows at once.
data Return { file: FileNumber, pause: Pause, is_scanned: Bool }
type FileNumber = Int where 0 <= it < 5

fn Pause.length(self, gap: Duration) -> Duration {
  match self {
    :no_time => 0s
    :just_under => max(gap - 1us, 0s)
    :whole_gap => gap
    :just_over => gap + 1us
  }
}

test "the floods are the groups of enough unmarked files with no longer pause than the gap" (
  returns: [Return; 10],
  marked: FileNumber?,
  extra_files: FileNumber,
) {
  rule = Policy { min_files: extra_files + 1, gap: each(0s, 30m) }
  var past = daily(["0 1 2 3 4", ""]), now = minute(start), seen = Listing {}
  if marked is some(file) {
    past.add(Record { date: now, changes: [Change { path: "{file}", event: :marked }] })
  }

  // Each group has the times at which its files arrived.
  var groups = List<Map<Text, Moment>>(), last_arrival = Moment.epoch()
  for step in returns {
    now += step.pause.length(rule.gap)
    path = "{step.file}"
    if not seen.entries.has(path) {
      seen.entries[path] = Entry { ..samples.file(path), touched: now }
      if step.file != marked {
        if now - last_arrival > rule.gap { groups.push(Map()) }
        groups[groups.size - 1][path] = now
        last_arrival = now
      }
    }

    if step.is_scanned { scan_for_floods(edit past, seen, now, rule) }
  }

  scan_for_floods(edit past, seen, now, rule)
  expected = groups.filter(group => group.size >= rule.min_files)
  expect past.floods.by_start.values()
      .map(flood => (some(flood.began), some(flood.ended), flood.paths))
    == expected.map(group => (group.values().min(), group.values().max(), group.keys().sorted()))
  for path, _ in seen.entries {
    expect past.is_due(path) == expected.any(group => group.has(path))
  }
}

fn scan_for_floods(edit past: History, seen: Listing, date: Moment, rule: Policy) {
  past.add(Record { date, changes: seen.changes_since(past) })
  past.add_floods(find(past, rule))
}

test "a gap may be as long as any time" {
  var past = emptied()
  scan(edit past, "p/a p/b p/c", start)
  endless = Policy { min_files: 3, gap: Duration.from_ms(Int.max_value()) }
  expect find(past, endless).map(flood => flood.paths.join(" ")) == ["p/a p/b p/c"]
}

// The first three are plans. Names like theirs don't make a lock file.
const mixed_files = ["p/a~$", "~$p/b", "p/~lock.c", "p/~$a", ".~lock.b#", "p/empty="]

type MixedFile = Int where 0 <= it < 6

// Plays a drive that had some of the first `count` files on each of three days, and then none. Then
// they come back, and a scan may follow each.
fn after_returns(days: [[Bool; 6]], returns: [(MixedFile, Pause, Bool)], count: Size) -> History {
  rule = Policy { min_files: 2, gap: 30m }
  var past = History(), now = minute(start), seen = Listing {}
  for day, has in days {
    var files = ""
    for at in 0..count {
      if has[at] { files.add("{mixed_files[at]} ") }
    }

    scan(edit past, files, day)
  }

  scan(edit past, "", days.size)
  for (file, pause, is_scanned) in returns {
    now += pause.length(rule.gap)
    for path, entry in samples.listing(if file < count { mixed_files[file] } else { "" }).entries {
      if not seen.entries.has(path) { seen.entries[path] = Entry { ..entry, touched: now } }
    }

    if is_scanned { scan_for_floods(edit past, seen, now, rule) }
  }

  scan_for_floods(edit past, seen, now, rule)
  past
}

test "lock files and empty files make no difference to floods, their dates or what's due" (
  days: [[Bool; 6]; 3],
  returns: [(MixedFile, Pause, Bool); 10],
) {
  (plain, mixed) = (after_returns(days, returns, 3), after_returns(days, returns, 6))
  expect mixed.floods.by_start.values().map(flood => (flood.began, flood.ended, flood.likeness))
    == plain.floods.by_start.values().map(flood => (flood.began, flood.ended, flood.likeness))
  for plan in mixed_files[..3] { expect mixed.is_due(plan) == plain.is_due(plan) }
}

test "a file only counts for nothing if its own name begins as a lock file's does" {
  var past = daily([mixed_files.join(" "), ""])
  scan(edit past, mixed_files.join(" "), start)
  expect find(past, policy).map(flood => (flood.likeness.total, flood.paths.size)) == [(3, 6)]
}
