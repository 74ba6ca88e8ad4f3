import ./samples { daily, minute, scan }

const policy = Policy { min_files: 3, gap: 30m }

// The minute at which the tests' files begin to come back.
const start = 10_000

fn emptied() -> History { daily(["p/ p/a p/b p/c p/d e=1", "e=2"]) }

fn flooded(past: History) -> List<Text> { find(past, policy).map(flood => flood.paths.join(" ")) }

test "three files are a flood, and two aren't" {
  var past = emptied()
  scan(edit past, "e=2 p/ p/a p/b p/new", start)
  expect flooded(past).is_empty()

  past = emptied()
  scan(edit past, "e=2 p/ p/a p/b p/c p/d=edited p/new", start)
  expect flooded(past) == ["p p/a p/b p/c"]
}

test "a file that was rolled back counts too" {
  var past = emptied()
  scan(edit past, "e=1 p/a p/b", start)
  expect flooded(past) == ["e p/a p/b"]
}

test "a scan in the middle of a copy doesn't split it, but a long pause does" {
  var past = emptied()
  scan(edit past, "e=2 p/a p/b", start)
  pause = each(30, 31)
  scan(edit past, "e=2 p/a p/b p/c", start + pause)
  expect flooded(past) == if pause == 30 { ["p/a p/b p/c"] } else { [] }
}

test "a restore in the morning isn't part of the evening's flood" {
  var past = emptied(), seen = samples.listing("e=2 p/b p/c p/d", start + 600)
  seen.entries["p/a"] = samples.file("p/a", start)
  past.add(history.Record { date: minute(start + 900), changes: past.changes_in(seen) })
  expect flooded(past) == ["p/b p/c p/d"]
}

test "one file that comes and goes isn't a flood" {
  var past = emptied()
  for turn in 0..7 {
    scan(edit past, if turn % 2 == 0 { "p/a" } else { "" }, start + turn)
  }

  expect flooded(past).is_empty()
}

test "a flood isn't found again by a later scan" {
  var past = emptied()
  scan(edit past, "p/a p/b p/c", start)
  scan(edit past, "p/a p/b p/c new", start + 1)
  expect flooded(past).is_empty()
}

test "files in a folder that was moved onto the drive arrive when they're found" {
  var past = emptied()
  changes = past.changes_in(samples.listing("p/a p/b p/c", at_minute: 5))
  past.add(history.Record { date: minute(start), changes })
  expect find(past, policy).map(flood => flood.began) == [minute(start)]
}
