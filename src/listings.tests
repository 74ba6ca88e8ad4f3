import ./records { Record }
import ./samples { daily, file, listing }

fn removed_paths(changes: [Change]) -> Text {
  changes.filter(change => change.event is :removed).map(change => change.path).join(" ")
}

test "a record holds only what changed" {
  past = daily(["a b c"])
  expect listing("a b c", at_minute: 5).changes_since(past).is_empty()
  expect listing("a b=2").changes_since(past)
    == [Change { path: "b", event: :found(file("2")) }, Change { path: "c", event: :removed }]
}

test "what a scan couldn't see isn't removed" {
  past = daily(["plans/ plans/a plans/old/b plans2/c d"])
  expect removed_paths(Listing { unseen: Set.of(["plans", "d"]) }.changes_since(past)) == "plans2/c"
}

type Version = absent | first | second

test "the latest inventory is the latest listing" (states: List<[Version; 3]>) {
  var past = History()
  for versions in states {
    var seen = Listing {}
    for index, version in versions {
      if version != :absent { seen.entries["{index}"] = file(version.name) }
    }

    past.add(Record { date: Moment.epoch(), changes: seen.changes_since(past) })
    for index in 0..3 {
      expect past.current("{index}")?.entry == seen.entries.get("{index}")
    }
  }
}
