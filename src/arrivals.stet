// Judges the contents that a scan finds at a path, when they aren't what it had last: how they came
// there, and which versions they overwrote.
import ./entries { Contents, Entry, is_dated_before }
import ./lookup { Index }
import ./terms {
  came_first, has_file, is_as_it_left, is_new_only_once, is_older_copy, is_still_discarded,
  was_accepted, was_discarded,
}
import ./timelines { Loss, Stay }

// How some contents came to be at the path. An old date is one that's over 2 seconds before that of
// the file that they replaced.
pub type Arrival =
  | new
  | edited
  | new_with_old_date       // So they become the path's oldest version.
  | known_with_old_date     // They keep their place in the order of versions.
  | rejected_before         // They replaced a file, and were only ever here in rejected copies.
  | moved_back              // They were here before, and were moved here again and not copied.
  | revived(removal: Size)  // A copy of what was removed. `removal` is the stay that ended so.
  | rolled_back             // An older version overwrote a file that was never removed.
  | recovered               // `recover` made this very file.

pub data Verdict {
  arrival: Arrival,
  overwritten: List<Size> = [],  // the positions of the stays that it overwrote, latest first
  first_fragment: Size = 0,      // The stays from here on are just its beginning.
}

// Judges an entry that follows `stays`, which have all ended. `losses` are the path's open ones.
// The entry is compared with the last stay, and with the work before its fragments if it has any.
pub fn judge(
  stays: [Stay],
  index: Index,
  losses: Map<Contents, Loss>,
  entry: Entry,
  was_moved: Bool,
) -> Verdict {
  proved require index.is_of(stays) and is_new_only_once(stays)
  claim every position in result.overwritten { position < stays.size }
  claim if stays.last()?.end?.cause == :replaced
      and is_older_copy(stays, stays.size - 1, entry, was_moved or losses.has(entry.contents)) {
    result.overwritten.first() is some(position) and position == stays.size - 1
  }

  last = Size.of(stays.size - 1) else return Verdict { arrival: :new }
  newcomer = Newcomer { stays, index, entry, was_moved, was_lost: losses.has(entry.contents) }
  with_last = newcomer.compare(last)
  var verdict = Verdict { arrival: with_last.arrival, first_fragment: first_fragment(stays, entry) }
  if with_last.is_overwrite { verdict.overwritten.push(last) }

  work = Size.of(verdict.first_fragment - 1) else return verdict
  if work == last or losses.has(stays[work].entry.contents) { return verdict }

  with_work = newcomer.compare(work)
  if with_work.is_overwrite {
    if not with_last.is_overwrite { verdict.arrival = with_work.arrival }
    verdict.overwritten.push(work)
  }

  verdict
}

// Returns the position of the entry's first fragment, or the number of stays if it has none. An
// empty file is one even in the records of earlier builds.
fn first_fragment(stays: [Stay], entry: Entry) -> Size {
  is_empty =
    stays.last() is some(last) and last.ended_by(:replaced) and last.entry.contents.size() == 0
  max(stays.size - max(entry.fragments, if is_empty { 1 } else { 0 }), 0)
}

// An entry that's being judged, and all that's known of it.
type Newcomer {
  stays: [Stay],
  index: read Index,
  entry: read Entry,
  was_moved: Bool,  // It seems to have come from another path.
  was_lost: Bool,   // An open loss is of its contents.
}
  claim @index.is_of(@stays) and is_new_only_once(@stays)

// `is_overwrite` says that the newcomer may be an old copy, and replaced the other's version.
data Comparison { arrival: Arrival, is_overwrite: Bool }

// Says what the newcomer would be if it had come right after stay `over`.
fn Newcomer.compare(self, over: Size) -> Comparison {
  proved require over < @stays.size
  claim if @stays[over].end?.cause == :replaced
      and is_older_copy(@stays, over, @entry, @was_moved or @was_lost) {
    result.is_overwrite
  }

  (earlier, arrival) = (@stays[over], @arrival_after(over))
  if not earlier.ended_by(:replaced) or earlier.entry.contents == @entry.contents {
    return Comparison { arrival, is_overwrite: false }
  }

  is_overwrite = match arrival {
    :revived(_) | :rolled_back | :new_with_old_date | :known_with_old_date | :rejected_before =>
      true
    :new | :edited | :recovered => false

    // What was taken for moved back just because its contents left another path may still be a
    // copy.
    :moved_back =>
      is_older(@stays, @index, @entry.contents, over) and not has_returned(@stays, @index, @entry)
  }

  Comparison { arrival, is_overwrite }
}

fn Newcomer.arrival_after(self, over: Size) -> Arrival {
  proved require over < @stays.size
  claim if result is :revived(removal) { was_discarded(@stays, @entry.contents, removal) }
  claim if @was_moved { result is not :revived(_) }
  claim if is_as_it_left(@stays, @entry) { result == :moved_back }
  claim if result == :moved_back { @was_moved or is_as_it_left(@stays, @entry) }
  claim (result is :revived(_))
    == (is_still_discarded(@stays, @entry.contents)
      and not @was_moved
      and not is_as_it_left(@stays, @entry))

  claim (result == :rolled_back)
    == (not @was_moved
      and not is_as_it_left(@stays, @entry)
      and not is_still_discarded(@stays, @entry.contents)
      and was_accepted(@stays, @entry.contents)
      and came_first(@stays, @entry.contents, @stays[over].entry.contents))

  claim (result == :new_with_old_date)
    == (@stays[over].end?.cause == :replaced
      and is_dated_before(@entry, @stays[over].entry)
      and every stay in @stays { stay.entry.contents != @entry.contents })

  (earlier, contents) = (@stays[over], @entry.contents)
  has_old_date = earlier.ended_by(:replaced) and @entry.predates(earlier.entry)
  if @index.first_with(@stays, contents) is none {
    return if has_old_date { :new_with_old_date } else { :edited }
  }

  if has_returned(@stays, @index, @entry) { return :moved_back }

  // The drive has only had these contents in stale copies that I recovered from.
  if @index.last_accepting(@stays, contents) is none {
    return if earlier.ended_by(:replaced) { :rejected_before } else { :edited }
  }

  if @was_moved { return :moved_back }
  if find_removal(@stays, @index, contents) is some(removal) { return :revived(removal) }
  if is_older(@stays, @index, contents, over) { return :rolled_back }

  // Going forward again, as when lost work is fetched from a backup, is an ordinary edit.
  if has_old_date and not @was_lost { :known_with_old_date } else { :edited }
}

// A file that's written over where it stands is judged as a fresh copy with those contents and that
// time is.
pub proof fn saving_in_place_is_copying(
  stays: [Stay],
  index: Index,
  saved: Entry,
  fresh: Entry,
  was_moved: Bool,
  was_lost: Bool,
) {
  require index.is_of(stays) and is_new_only_once(stays)
  require stays.last() is some(last)
    and last.entry.is_same_object(saved)
    and last.entry.contents != saved.contents
  require fresh.contents == saved.contents
  require fresh.modification_time() == saved.modification_time()
  require every stay in stays {
    not (fresh.identity is some(identity) and has_file(stay, identity))
  }

  claim Newcomer { stays, index, entry: saved, was_moved, was_lost }.compare(stays.size - 1)
    == Newcomer { stays, index, entry: fresh, was_moved, was_lost }.compare(stays.size - 1)
}

// Returns the stay at whose end these contents were discarded, unless they've been accepted here
// since. A copy that was rejected was never accepted.
fn find_removal(stays: [Stay], index: Index, contents: Contents) -> Size? {
  proved require index.is_of(stays)
  claim if result is some(removal) { was_discarded(stays, contents, removal) }
  claim (result is not none) == is_still_discarded(stays, contents)

  index.next_removal(stays, try index.last_accepting(stays, contents))
}

// Whether this very file was here before, and still holds what it did when it was last seen. A file
// keeps its identity when it's written over, so what it held earlier than that doesn't count.
pub fn has_returned(stays: [Stay], index: Index, entry: Entry) -> Bool {
  proved require index.is_of(stays)
  claim result == is_as_it_left(stays, entry)

  entry.identity is some(identity)
    and index.last_with_file(stays, identity) is some(at)
    and stays[at].entry.contents == entry.contents
}

// Ranks contents by their first stay. Of two versions, the older has the lower rank.
pub fn rank_of(stays: [Stay], first: Size) -> Int {
  if stays[first].arrival == :new_with_old_date { -first } else { first }
}

// Whether these contents are an older version than those of stay `over`.
pub fn is_older(stays: [Stay], index: Index, contents: Contents, over: Size) -> Bool {
  proved require index.is_of(stays) and is_new_only_once(stays)
  proved require over < stays.size
  claim result == came_first(stays, contents, stays[over].entry.contents)

  index.first_with(stays, contents) is some(one)
    and index.first_with(stays, stays[over].entry.contents) is some(other)
    and rank_of(stays, one) < rank_of(stays, other)
}
