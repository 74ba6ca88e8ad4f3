import ./samples { daily, file }

test "a move is remembered, and a copy at the old path is revived" {
  past = daily(["a=plan", "b=plan", "a=plan b=plan"])
  expect past.timelines["a"].stays[0].end == End { record: 1, cause: :removed, moved_to: "b" }
  expect past.current("a")?.arrival == :revived(0)
}

test "a file that leaves its new path as it returns to its old one was moved back" {
  expect daily(["a=plan", "b=plan", "a=plan"]).current("a")?.arrival == :moved_back
}

test "one empty file isn't taken for another that has moved" {
  expect daily(["a=", "b=", "a="]).current("a")?.arrival == :revived(0)
}

test "removed contents are new at any other path" {
  expect daily(["a=plan", "", "b=plan"]).current("b")?.arrival == :new
}

test "only a file that would be reported as an overwrite would open a loss" {
  var past = daily(["a=1 b=1 c=1", "a=2 b=2"])
  expect past.would_lose("a", file("1"))
  expect not past.would_lose("a", each(file("2"), file("3"), samples.folder()))
  expect not past.would_lose(each("c", "d"), file("1"))

  past.add(Record { date: samples.day(2), changes: [Change { path: "b", event: :marked }] })
  expect not past.would_lose("b", file("1"))
}
