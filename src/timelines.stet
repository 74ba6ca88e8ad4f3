// All that has happened at one path, and the rule for what may be set aside. Records of the history
// are numbered from 0, and stand for times here.
import ./entries { Access, Contents, Entry, Identity, is_dated_before }

// How some contents came to be at the path.
pub type Arrival =
  | new
  | edited
  | backdated               // They're new here, but are dated before the file that they replaced.
  | moved_back              // They were here before, and were moved here again and not copied.
  | revived(removal: Size)  // A copy of what was removed. `removal` is the stay that ended so.
  | rolled_back             // An older version overwrote a file that was never removed.
  | recovered               // `recover` made this very file.

// `displaced` is for a stale copy whose place a recovered file took.
pub type Cause = replaced | removed | set_aside | displaced

pub data End { record: Size, cause: Cause, moved_to: Text? = none }

// A stretch of time in which the path had the same contents.
pub data Stay {
  entry: Entry,
  arrival: Arrival,
  arrived: Moment,
  record: Size,        // the first record that has it
  seen: Size? = none,  // that of the first scan that saw it, which is later for a recovered file
  end: End? = none,
  is_flooded: Bool = false,    // whether it was judged to be part of a flood
  twins: List<Identity> = [],  // earlier files of this stay, which exact copies replaced
}

pub fn Stay.ended_by(self, cause: Cause) -> Bool { @end is some(end) and end.cause == cause }

// Whether it was a stale copy that this program took off the drive.
pub fn Stay.was_rejected(self) -> Bool { @ended_by(:set_aside) or @ended_by(:displaced) }

// Whether it may have come from a stale copy.
pub fn Stay.is_stale(self) -> Bool { @arrival is :revived(_) | :rolled_back }

fn Stay.had_object(self, entry: Entry) -> Bool {
  @entry.is_same_object(entry) or (entry.identity is some(identity) and @twins.has(identity))
}

fn Stay.is_either(self, one: Contents, other: Contents) -> Bool {
  @entry.contents == one or @entry.contents == other
}

// Somebody removed what was at the path at the end of stay `removal`, and it had `contents` then or
// earlier.
pub spec fn was_discarded(stays: [Stay], contents: Contents, removal: Int) -> Bool {
  0 <= removal < stays.size
    and stays[removal].end is some(end)
    and end.cause == :removed
    and any earlier in 0..=removal { stays[earlier].entry.contents == contents }
}

// The path had `contents` and was then removed, and has only had them since in copies that were set
// aside or displaced.
pub spec fn is_still_discarded(stays: [Stay], contents: Contents) -> Bool {
  any latest in 0..stays.size {
    accepts(stays[latest], contents)
      and (every later in latest + 1..stays.size { not accepts(stays[later], contents) })
      and any removal in latest..stays.size { stays[removal].end?.cause == :removed }
  }
}

spec fn accepts(stay: Stay, contents: Contents) -> Bool {
  stay.entry.contents == contents
    and stay.end?.cause != :set_aside
    and stay.end?.cause != :displaced
}

// This very file was at the path before, and holds what it did when it was last seen there.
pub spec fn is_as_it_left(stays: [Stay], entry: Entry) -> Bool {
  entry.identity is some(identity) and any latest in 0..stays.size {
    has_file(stays[latest], identity)
      and stays[latest].entry.contents == entry.contents
      and every later in latest + 1..stays.size { not has_file(stays[later], identity) }
  }
}

spec fn has_file(stay: Stay, identity: Identity) -> Bool {
  stay.entry.identity == identity or stay.twins.has(identity)
}

// The path had `older` before it ever had `newer`, except that a backdated version goes before all
// that the path had had.
pub spec fn came_first(stays: [Stay], older: Contents, newer: Contents) -> Bool {
  any first in 0..stays.size {
    stays[first].entry.contents == older
      and (stays[first].arrival == :backdated
        or every earlier in 0..=first { stays[earlier].entry.contents != newer })
      and every later in first..stays.size {
        stays[later].entry.contents != newer or stays[later].arrival != :backdated
      }
  }
}

// The path has never had these contents, and they're dated before what it had last.
pub spec fn is_backdated(stays: [Stay], entry: Entry) -> Bool {
  stays.last() is some(last)
    and is_dated_before(entry, last.entry)
    and every stay in stays { stay.entry.contents != entry.contents }
}

pub spec fn has_now(stays: [Stay], contents: Contents) -> Bool {
  stays.last() is some(now) and now.end is none and now.entry.contents == contents
}

// What's at the path now counts as a recovered file, with these contents.
pub spec fn has_recovered(stays: [Stay], contents: Contents) -> Bool {
  has_now(stays, contents) and stays.last()?.arrival == :recovered
}

// This very file is at the path now.
pub spec fn is_here(stays: [Stay], entry: Entry) -> Bool {
  stays.last() is some(now) and now.end is none and now.entry.identity == entry.identity
}

// What's at the path now is revived, and was judged to be part of a flood.
pub spec fn is_in_flood(stays: [Stay]) -> Bool {
  stays.last() is some(now) and now.end is none and now.is_flooded and now.arrival is :revived(_)
}

// The next three say what it means that a scan finds `entry` at a path that has had `stays`.

// A copy of discarded contents has arrived.
pub spec fn is_revival(stays: [Stay], entry: Entry) -> Bool {
  is_still_discarded(stays, entry.contents)
    and not is_as_it_left(stays, entry)
    and not has_now(stays, entry.contents)
}

// A file that had left is back, as from the trash.
pub spec fn is_return(stays: [Stay], entry: Entry) -> Bool {
  is_as_it_left(stays, entry) and not is_here(stays, entry)
}

// A copy of an older version, whether a scan has seen it or not, has taken the place of a newer
// one.
pub spec fn is_overwrite(stays: [Stay], entry: Entry) -> Bool {
  stays.last() is some(now)
    and now.end is none
    and now.entry.contents is :file(_, _)
    and entry.contents is :file(_, _)
    and (is_backdated(stays, entry)
      or (came_first(stays, entry.contents, now.entry.contents)
        and not is_as_it_left(stays, entry)))
}

// A stay that was reported as overwritten. `version` is its position in the timeline.
pub data Loss { version: Size, is_open: Bool = true }

pub type Timeline {
  pub readonly stays: List<Stay> = [],
  pub readonly is_marked: Bool = false,
  pub readonly losses: List<Loss> = [],  // in the order of their overwrites
}
  claim every at in 0..@stays.size {
    if @stays[at].arrival is :revived(removal) {
      removal < at and was_discarded(@stays, @stays[at].entry.contents, removal)
    }
  }

  // The stays follow one another, and don't overlap.
  claim every stay in @stays {
    if stay.end is some(end) { stay.record <= end.record }
  }
  claim every later in 0..@stays.size {
    every earlier in 0..later {
      @stays[earlier].end is some(end) and end.record <= @stays[later].record
    }
  }

  // What overwrote a lost version is the stay after it.
  claim every loss in @losses { loss.version + 1 < @stays.size }

  // Nothing takes a mark away.
  claim every method {
    if old @is_marked { @is_marked }
  }

pub fn Timeline.new() -> Timeline { Timeline {} }

// Nothing in the timeline is later than `record`.
pub spec fn Timeline.is_up_to(self, record: Int) -> Bool {
  every stay in @stays {
    stay.record <= record and (stay.end?.record else 0) <= record
  }
}

// An open loss is of these contents.
pub spec fn Timeline.has_lost(self, contents: Contents) -> Bool {
  any loss in @losses {
    loss.is_open and @stays.get(loss.version)?.entry.contents == contents
  }
}

// Returns what's at the path now.
pub fn Timeline.current(self) -> read Stay? {
  last = try @stays.last()
  if last.end is none { last } else { none }
}

// Whether what's at the path now has to be set aside.
pub fn Timeline.is_due(self) -> Bool {
  claim if @is_marked { not result }
  claim if not @is_marked { result == is_in_flood(@stays) }
  claim if result {
    @stays.last() is some(now)
      and now.end is none
      and now.is_flooded
      and any removal in 0..@stays.size - 1 { was_discarded(@stays, now.entry.contents, removal) }
  }

  // Contents that this path never had before are somebody's work.
  claim if result {
    any at in 0..@stays.size - 1 {
      @stays[at].entry.contents == @stays[@stays.size - 1].entry.contents
    }
  }

  not @is_marked and @current() is some(stay) and stay.is_flooded and stay.arrival is :revived(_)
}

// Returns the stay at whose end these contents were discarded, unless they've been accepted here
// since. A copy that was rejected was never accepted.
fn find_removal(stays: [Stay], contents: Contents) -> Size? {
  claim if result is some(removal) { was_discarded(stays, contents, removal) }
  claim (result is not none) == is_still_discarded(stays, contents)

  latest = try stays.find_last_where(stay => {
    stay.entry.contents == contents and not stay.was_rejected()
  })

  for at in latest..stays.size {
    if stays[at].ended_by(:removed) { return at }
  }

  none
}

// Whether this very file was here before, and still holds what it did when it was last seen. A file
// keeps its identity when it's written over, so what it held earlier than that doesn't count.
fn has_returned(stays: [Stay], entry: Entry) -> Bool {
  claim result == is_as_it_left(stays, entry)

  stays.last_where(stay => stay.had_object(entry))?.entry.contents == entry.contents
}

// Whether these contents are an older version than those of the last stay.
fn is_older(stays: [Stay], contents: Contents) -> Bool {
  claim result == (stays.last() is some(last) and came_first(stays, contents, last.entry.contents))

  displaced = stays.last()?.entry.contents else return false
  oldest = stays.last_where(
    stay => stay.arrival == :backdated and stay.is_either(contents, displaced)
  ) else stays.first_where(stay => stay.is_either(contents, displaced))
  contents != displaced and oldest?.entry.contents == contents
}

// Judges an entry that follows `stays`, which have all ended.
fn judge(stays: [Stay], entry: Entry, was_moved: Bool) -> Arrival {
  claim if result is :revived(removal) { was_discarded(stays, entry.contents, removal) }
  claim if was_moved { result is not :revived(_) }
  claim if is_as_it_left(stays, entry) { result == :moved_back }
  claim if result == :moved_back { was_moved or is_as_it_left(stays, entry) }
  claim (result is :revived(_))
    == (is_still_discarded(stays, entry.contents)
      and not was_moved
      and not is_as_it_left(stays, entry))

  claim (result == :rolled_back)
    == (not was_moved
      and not is_as_it_left(stays, entry)
      and not is_still_discarded(stays, entry.contents)
      and stays.last() is some(last)
      and came_first(stays, entry.contents, last.entry.contents))

  claim (result == :backdated)
    == (stays.last()?.end?.cause == :replaced and is_backdated(stays, entry))

  if not stays.any(stay => stay.entry.contents == entry.contents) {
    last = stays.last() else return :new
    return if last.ended_by(:replaced) and entry.predates(last.entry) {
      :backdated
    } else {
      :edited
    }
  }

  if was_moved or has_returned(stays, entry) { return :moved_back }
  if find_removal(stays, entry.contents) is some(removal) { return :revived(removal) }

  // Going forward again, as when lost work is fetched from a backup, is an ordinary edit.
  if is_older(stays, entry.contents) { :rolled_back } else { :edited }
}

// Returns the last stay as it goes on, once a scan has found its contents again, maybe in another
// file.
fn continued(stays: [Stay], record: Size, entry: Entry) -> Stay {
  var stay = stays[stays.size - 1]
  if entry.identity is not none and not stay.entry.is_same_object(entry) {
    if stay.is_stale() and has_returned(stays, entry) { stay.arrival = :moved_back }
    if stay.entry.identity is some(replaced) { stay.twins.push(replaced) }
  }

  stay.entry = entry
  stay.seen = stay.seen else record
  stay
}

// A file that's written over where it stands is judged as a fresh copy with those contents and that
// time is.
pub proof fn saving_in_place_is_copying(
  stays: [Stay],
  saved: Entry,
  fresh: Entry,
  was_moved: Bool,
) {
  require stays.last() is some(last)
    and last.entry.is_same_object(saved)
    and last.entry.contents != saved.contents
  require fresh.contents == saved.contents
  require fresh.modification_time() == saved.modification_time()
  require every stay in stays { not stay.had_object(fresh) }

  claim judge(stays, saved, was_moved) == judge(stays, fresh, was_moved)
}

// If what's here now may be an old copy, and overwrote another version, returns when that arrived.
pub fn Timeline.overwritten_version(self) -> Moment? {
  now = try @current()
  earlier = @stays[..@stays.size - 1]
  previous = try earlier.last()
  if now.arrival == :recovered or not previous.ended_by(:replaced) { return none }

  // What was taken for moved back just because its contents left another path may still be a copy.
  is_old_copy = now.is_stale()
    or now.arrival == :backdated
    or (is_older(earlier, now.entry.contents) and not has_returned(earlier, now.entry))
  if is_old_copy { previous.arrived } else { none }
}

// Whether what's here now is an older version than what was here just before it.
pub fn Timeline.has_gone_back(self) -> Bool {
  now = @current() else return false
  is_older(@stays[..@stays.size - 1], now.entry.contents)
}

// What has to hold of a path's timeline once `record` has found `entry` there.
pub spec fn is_judged(
  before: [Stay],
  entry: Entry,
  was_moved: Bool,
  record: Int,
  after: Timeline,
) -> Bool {
  now = after.stays.last() else return false
  is_moved_here = is_return(before, entry) or (was_moved and not has_now(before, entry.contents))
  has_now(after.stays, entry.contents)
    and (if is_revival(before, entry) and not was_moved {
      now.arrival is :revived(_) and now.record == record
    })
    and (if is_moved_here { not now.is_stale() })
    and (if is_overwrite(before, entry) {
      now.record == record and after.overwritten_version() == before.last()?.arrived
    })
}

// Notes what a scan found at the path. `was_moved` says that it seems to have come from another
// path.
pub fn Timeline.observe(edit self, record: Size, entry: Entry, was_moved: Bool) {
  proved require @is_up_to(record)
  claim @is_up_to(record)
  claim @stays.last() is some(now) and now.end is none and now.entry.contents == entry.contents
  claim is_judged(old @stays, entry, was_moved, record, self)
  claim if is_in_flood(@stays) { is_in_flood(old @stays) }

  // An overwrite opens a loss, which no other contents than its own can close.
  claim if is_overwrite(old @stays, entry) and not @is_marked and (old @stays).last() is some(was) {
    @has_lost(was.entry.contents)
  }

  claim every lost: Contents {
    if (old self).has_lost(lost) and lost != entry.contents { @has_lost(lost) }
  }

  // A recovered file stays one for as long as it's found unchanged.
  claim if has_recovered(old @stays, entry.contents) { has_recovered(@stays, entry.contents) }

  // What's found again never comes under a suspicion that it wasn't under before.
  claim if (old @stays).last() is some(was)
      and was.end is none
      and was.entry.contents == entry.contents {
    @stays.last() is some(now) and (was.is_stale() or not now.is_stale())
  }

  // A file that's written over where it stands is only moved back if its contents left another
  // path.
  claim if (old @stays).last() is some(was)
      and was.entry.is_same_object(entry)
      and was.entry.contents != entry.contents {
    was_moved or @stays.last()?.arrival != :moved_back
  }

  if @current() is some(stay) {
    if stay.entry.contents == entry.contents {
      @stays[@stays.size - 1] = continued(@stays, record, entry)
      return
    }

    cause: Cause = if stay.entry.is_file() == entry.is_file() { :replaced } else { :removed }
    @close(End { record, cause })
  }

  arrival = judge(@stays, entry, was_moved)
  @stays.push(Stay { entry, arrival, arrived: entry.touched, record, seen: record })
  @close_loss(entry.contents)
  if not @is_marked and @overwritten_version() is not none {
    @losses.push(Loss { version: @stays.size - 2 })
  }
}

// Notes that a recovered file is at the path. Whatever was there doesn't count as removed.
pub fn Timeline.recover(edit self, record: Size, entry: Entry, seen: Size? = none) {
  proved require @is_up_to(record)
  claim @is_up_to(record) and has_recovered(@stays, entry.contents)
  claim every lost: Contents {
    if (old self).has_lost(lost) and lost != entry.contents { @has_lost(lost) }
  }

  // No file becomes discarded.
  claim if (old @stays).last() is some(was) and was.end is none and was.entry.is_file() {
    not @stays[(old @stays).size - 1].ended_by(:removed)
  }

  if @current() is some(stay) {
    cause: Cause = if not stay.entry.is_file() {
      :removed
    } else if stay.is_stale() {
      :displaced
    } else {
      :replaced
    }

    @close(End { record, cause })
  }

  @stays.push(Stay { entry, arrival: :recovered, arrived: entry.touched, record, seen })
  @close_loss(entry.contents)
}

// Closes the loss of these contents, if one is open.
pub fn Timeline.close_loss(edit self, contents: Contents) {
  claim every lost: Contents {
    @has_lost(lost) == ((old self).has_lost(lost) and lost != contents)
  }

  for edit loss in @losses {
    if @stays[loss.version].entry.contents == contents { loss.is_open = false }
  }
}

pub fn Timeline.is_lost(self, position: Size) -> Bool {
  @losses.has(Loss { version: position, is_open: true })
}

// Returns the positions of the stays whose losses are open.
pub fn Timeline.lost_versions(self) -> List<Size> {
  @losses.filter(loss => loss.is_open).map(loss => loss.version)
}

// Returns the contents that the last overwrite left.
pub fn Timeline.last_overwriter(self) -> Contents? {
  @stays[(try @losses.last()).version + 1].entry.contents
}

// Returns the position of the file that was here before the last edit or deletion that a scan saw.
pub fn Timeline.previous_version(self) -> Size? {
  for at, stay in reverse @stays {
    is_edited = not stay.ended_by(:set_aside) and @stays.get(at + 1)?.seen is not none
    if stay.entry.is_file() and (stay.ended_by(:removed) or is_edited) { return at }
  }

  none
}

// Of two versions, the older has the lower rank.
pub fn Timeline.rank(self, position: Size) -> Int {
  contents = @stays[position].entry.contents
  first = @stays.find_where(stay => stay.entry.contents == contents) else panic("this stay does")
  if @stays[first].arrival == :backdated { -first } else { first }
}

// Ends the current stay.
pub fn Timeline.close(edit self, end: End) {
  require @current() is not none
  proved require @is_up_to(end.record)

  @stays[@stays.size - 1].end = end
}

pub fn Timeline.set_flooded(edit self, is_flooded: Bool) {
  require @current() is not none

  @stays[@stays.size - 1].is_flooded = is_flooded
}

pub fn Timeline.set_access(edit self, take access: Access) {
  require @current() is not none

  @stays[@stays.size - 1].entry.access = access
}

// Marks the path as restored on purpose.
pub fn Timeline.mark(edit self) {
  claim @is_marked

  @is_marked = true
}
