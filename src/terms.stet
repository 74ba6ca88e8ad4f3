// What the claims mean by discarded, older, overwritten and so on, in terms of a path's stays.
// These go through every stay, and share nothing with the code that they check.
import ./entries { Contents, Entry, Identity, is_dated_before }
import ./timelines { Stay }

// Somebody removed what was at the path at the end of stay `removal`, and it had `contents` then or
// earlier.
pub spec fn was_discarded(stays: [Stay], contents: Contents, removal: Int) -> Bool {
  0 <= removal < stays.size
    and stays[removal].end is some(end)
    and end.cause == :removed
    and any earlier in 0..=removal { stays[earlier].entry.contents == contents }
}

// The path had `contents` and was then removed, and has only had them since in copies that were set
// aside or displaced.
pub spec fn is_still_discarded(stays: [Stay], contents: Contents) -> Bool {
  any latest in 0..stays.size {
    accepts(stays[latest], contents)
      and (every later in latest + 1..stays.size { not accepts(stays[later], contents) })
      and any removal in latest..stays.size { stays[removal].end?.cause == :removed }
  }
}

pub spec fn accepts(stay: Stay, contents: Contents) -> Bool {
  stay.entry.contents == contents
    and stay.end?.cause != :set_aside
    and stay.end?.cause != :displaced
}

pub spec fn was_accepted(stays: [Stay], contents: Contents) -> Bool {
  any stay in stays { accepts(stay, contents) }
}

// This very file was at the path before, and holds what it did when it was last seen there.
pub spec fn is_as_it_left(stays: [Stay], entry: Entry) -> Bool {
  entry.identity is some(identity) and any latest in 0..stays.size {
    has_file(stays[latest], identity)
      and stays[latest].entry.contents == entry.contents
      and every later in latest + 1..stays.size { not has_file(stays[later], identity) }
  }
}

pub spec fn has_file(stay: Stay, identity: Identity) -> Bool {
  stay.entry.identity == identity or stay.twins.has(identity)
}

// The path had `older` before it ever had `newer`, except that a version that was new with an old
// date goes before all that the path had had.
pub spec fn came_first(stays: [Stay], older: Contents, newer: Contents) -> Bool {
  any first in 0..stays.size {
    stays[first].entry.contents == older
      and (stays[first].arrival == :new_with_old_date
        or every earlier in 0..=first { stays[earlier].entry.contents != newer })
      and every later in first..stays.size {
        stays[later].entry.contents != newer or stays[later].arrival != :new_with_old_date
      }
  }
}

pub spec fn has_now(stays: [Stay], contents: Contents) -> Bool {
  stays.last() is some(now) and now.end is none and now.entry.contents == contents
}

// What's at the path now counts as a recovered file, with these contents.
pub spec fn has_recovered(stays: [Stay], contents: Contents) -> Bool {
  has_now(stays, contents) and stays.last()?.arrival == :recovered
}

// This very file is at the path now.
pub spec fn is_here(stays: [Stay], entry: Entry) -> Bool {
  stays.last() is some(now) and now.end is none and now.entry.identity == entry.identity
}

// What's at the path now is revived, and was judged to be part of a flood.
pub spec fn is_in_flood(stays: [Stay]) -> Bool {
  stays.last() is some(now) and now.end is none and now.is_flooded and now.arrival is :revived(_)
}

// No contents arrive as new with an old date once the path has had them.
pub spec fn is_new_only_once(stays: [Stay]) -> Bool {
  every at, stay in stays {
    if stay.arrival == :new_with_old_date {
      every earlier in 0..at { stays[earlier].entry.contents != stay.entry.contents }
    }
  }
}

// The rest say what it means that a scan finds `entry` at a path that has had `stays`.

// A copy of discarded contents has arrived.
pub spec fn is_revival(stays: [Stay], entry: Entry) -> Bool {
  is_still_discarded(stays, entry.contents)
    and not is_as_it_left(stays, entry)
    and not has_now(stays, entry.contents)
}

// A file that had left is back, as from the trash.
pub spec fn is_return(stays: [Stay], entry: Entry) -> Bool {
  is_as_it_left(stays, entry) and not is_here(stays, entry)
}

// The entry is a copy of an older version than that of stay `over`, by the order of versions or by
// its date. `is_excused` says that it may have been moved here, or brings back lost work. Then its
// date only counts if its contents are new to the path.
pub spec fn is_older_copy(stays: [Stay], over: Int, entry: Entry, is_excused: Bool) -> Bool {
  stays.get(over) is some(lost)
    and lost.entry.contents != entry.contents
    and not is_as_it_left(stays, entry)
    and (came_first(stays, entry.contents, lost.entry.contents)
      or (is_dated_before(entry, lost.entry)
        and (not is_excused or every stay in stays { stay.entry.contents != entry.contents })))
}

// Such a copy has taken the place of the file that's at the path now.
pub spec fn is_overwrite(stays: [Stay], entry: Entry, is_excused: Bool) -> Bool {
  stays.last() is some(now)
    and now.end is none
    and now.entry.contents is :file(_, _)
    and entry.contents is :file(_, _)
    and is_older_copy(stays, stays.size - 1, entry, is_excused)
}
