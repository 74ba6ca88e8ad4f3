// Finds the files that left one path and reached another, among the changes of one record.
import ./entries { Contents, Entry, Identity }
import ./history { History }
import ./records { Change }
import ./terms { has_now }

// One of the changes removes a file that may have become `entry`.
pub spec fn may_have_moved(past: History, changes: [Change], entry: Entry) -> Bool {
  any change in changes { may_have_become(past, changes, change, entry) }
}

// The removed file had the same contents and wasn't empty. It's either this very file, or one that
// the changes find nowhere.
spec fn may_have_become(past: History, changes: [Change], removal: Change, entry: Entry) -> Bool {
  removal.event is :removed
    and past.current(removal.path) is some(gone)
    and gone.entry.contents == entry.contents
    and entry.contents is :file(_, size)
    and size > 0
    and (gone.entry.identity == entry.identity or not finds(changes, gone.entry.identity))
}

spec fn finds(changes: [Change], identity: Identity?) -> Bool {
  identity is not none
    and any change in changes { change.event is :found(entry) and entry.identity == identity }
}

// A file that left its path. If the same scan found it elsewhere, it goes by its identity. If not,
// any file with its contents may be what became of it.
data Departure { contents: Contents, identity: Identity? = none }

// Where each moved file went.
pub type Moves { paths: Map<Departure, Text> = Map() }

// Returns where a file that left its path went, or the path of one that came from another.
pub fn Moves.destination(self, entry: Entry) -> read Text? {
  @paths.get(Departure { contents: entry.contents, identity: entry.identity })
    else @paths.get(Departure { contents: entry.contents })
}

spec fn has_match(departed: Set<Departure>, entry: Entry) -> Bool {
  departed.has(Departure { contents: entry.contents, identity: entry.identity })
    or departed.has(Departure { contents: entry.contents })
}

fn identities_in(changes: [Change]) -> Set<Identity> {
  claim every identity: Identity { result.has(identity) == finds(changes, identity) }

  var found = Set<Identity>()
  for change in changes {
    if change.event is :found(entry) and entry.identity is some(identity) { found.add(identity) }
  }

  found
}

fn departures_in(past: History, changes: [Change]) -> Set<Departure> {
  claim every entry: Entry {
    has_match(result, entry) == may_have_moved(past, changes, entry)
  }

  var departed = Set<Departure>()
  if not changes.any(change => change.event is :removed) { return departed }

  found = identities_in(changes)
  for done, change in changes {
    invariant every entry: Entry {
      has_match(departed, entry)
        == any earlier in changes[..done] { may_have_become(past, changes, earlier, entry) }
    }

    // All empty files look alike, and so do all folders.
    if change.event is :removed
        and past.current(change.path) is some(gone)
        and gone.entry.contents is :file(_, size)
        and size > 0 {
      is_found = gone.entry.identity is some(identity) and found.has(identity)
      departed.add(Departure {
        contents: gone.entry.contents,
        identity: if is_found { gone.entry.identity } else { none },
      })
    }
  }

  departed
}

// `past` is the history from before the changes.
pub fn Moves.find(past: History, changes: [Change]) -> Moves {
  claim every entry: Entry {
    if result.destination(entry) is not none { may_have_moved(past, changes, entry) }
  }

  claim every change in changes {
    if change.event is :found(entry)
        and may_have_moved(past, changes, entry)
        and not has_now(past.stays_at(change.path), entry.contents) {
      result.destination(entry) is not none
    }
  }

  departed = departures_in(past, changes)
  var moves = Moves {}
  for done, change in changes {
    invariant every departure, _ in moves.paths { departed.has(departure) }
    invariant every earlier in changes[..done] {
      if earlier.event is :found(entry)
          and has_match(departed, entry)
          and not has_now(past.stays_at(earlier.path), entry.contents) {
        moves.destination(entry) is not none
      }
    }

    :found(entry) = change.event else continue
    var departure = Departure { contents: entry.contents, identity: entry.identity }
    if not departed.has(departure) { departure.identity = none }
    if departed.has(departure) and past.current(change.path)?.entry.contents != entry.contents {
      moves.paths[departure] = change.path
    }
  }

  moves
}
