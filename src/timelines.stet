// All that has happened at one path, and the rule for what may be set aside. Records of the history
// are numbered from 0, and stand for times here.
import ./arrivals { Arrival, Verdict, has_returned, is_older, rank_of }
import ./entries { Access, Contents, Entry, Identity }
import ./lookup { Index }
import ./terms {
  accepts, has_now, has_recovered, is_in_flood, is_new_only_once, is_older_copy, is_overwrite,
  is_return, is_revival, was_discarded,
}

// `displaced` is for a stale copy whose place a recovered file took.
pub type Cause = replaced | removed | set_aside | displaced

pub data End { record: Size, cause: Cause, moved_to: Text? = none }

// A stretch of time in which the path had the same contents.
pub data Stay {
  entry: Entry,
  arrival: Arrival,
  arrived: Moment,
  record: Size,        // the first record that has it
  seen: Size? = none,  // that of the first scan that saw it, which is later for a recovered file
  end: End? = none,
  overwrote: Size? = none,       // if it may be an old copy, the stay whose version it replaced
  is_flooded: Bool = false,      // whether it was judged to be part of a flood
  twins: Set<Identity> = Set(),  // earlier files of this stay, which exact copies replaced
}

pub fn Stay.ended_by(self, cause: Cause) -> Bool { @end is some(end) and end.cause == cause }

// Whether it was a stale copy that this program took off the drive.
pub fn Stay.was_rejected(self) -> Bool { @ended_by(:set_aside) or @ended_by(:displaced) }

// Whether it may have come from a stale copy.
pub fn Stay.is_stale(self) -> Bool { @arrival is :revived(_) | :rolled_back }

pub fn Stay.had_file(self, identity: Identity) -> Bool {
  @entry.identity == identity or @twins.has(identity)
}

// A stay that was overwritten, by its position in the timeline.
pub data Loss { position: Size, may_be_fragment: Bool = false }

pub type Timeline {
  pub readonly stays: List<Stay> = [],
  pub readonly is_marked: Bool = false,
  pub readonly losses: Map<Contents, Loss> = Map(),  // those that are open
  pub readonly overwriter: Size? = none,             // that of the last stay that opened a loss
  index: Index = Index(),
}
  claim every at in 0..@stays.size {
    if @stays[at].arrival is :revived(removal) {
      removal < at and was_discarded(@stays, @stays[at].entry.contents, removal)
    }
  }

  // Only a version that the drive really had counts toward a flood.
  claim every at, stay in @stays {
    if stay.is_stale() {
      any earlier in 0..at { accepts(@stays[earlier], stay.entry.contents) }
    }
  }

  // The stays follow one another, and don't overlap.
  claim every stay in @stays {
    if stay.end is some(end) { stay.record <= end.record }
  }
  claim every later in 0..@stays.size {
    every earlier in 0..later {
      @stays[earlier].end is some(end) and end.record <= @stays[later].record
    }
  }

  claim every contents, loss in @losses {
    loss.position + 1 < @stays.size and @stays[loss.position].entry.contents == contents
  }

  claim every at, stay in @stays {
    if stay.overwrote is some(lost) { lost < at and stay.arrival != :recovered }
  }
  claim if @overwriter is some(position) { position < @stays.size }
  claim is_new_only_once(@stays)

  // The index leaves out the last stay, which can still change.
  claim @index.is_of(@stays) and @index.size() < max(@stays.size, 1)

  // Nothing takes a mark away.
  claim every method {
    if old @is_marked { @is_marked }
  }

pub fn Timeline.new() -> Timeline { Timeline {} }

// Nothing in the timeline is later than `record`.
pub spec fn Timeline.is_up_to(self, record: Int) -> Bool {
  every stay in @stays {
    stay.record <= record and (stay.end?.record else 0) <= record
  }
}

// An open loss is of these contents.
pub fn Timeline.has_lost(self, contents: Contents) -> Bool { @losses.has(contents) }

pub fn Timeline.has_had(self, contents: Contents) -> Bool {
  @index.first_with(@stays, contents) is not none
}

// Returns what's at the path now.
pub fn Timeline.current(self) -> read Stay? {
  last = try @stays.last()
  if last.end is none { last } else { none }
}

// Whether what's at the path now has to be set aside.
pub fn Timeline.is_due(self) -> Bool {
  claim if @is_marked { not result }
  claim if not @is_marked { result == is_in_flood(@stays) }
  claim if result {
    @stays.last() is some(now)
      and now.end is none
      and now.is_flooded
      and any removal in 0..@stays.size - 1 { was_discarded(@stays, now.entry.contents, removal) }
  }

  // Contents that this path never had before are somebody's work.
  claim if result {
    any at in 0..@stays.size - 1 {
      @stays[at].entry.contents == @stays[@stays.size - 1].entry.contents
    }
  }

  not @is_marked and @current() is some(stay) and stay.is_flooded and stay.arrival is :revived(_)
}

// Lists the versions, latest first, that could be the fragments of a file of this size that's found
// here next.
pub fn Timeline.possible_fragments(self, size: Int) -> List<Contents> {
  var suspects = List<Contents>()
  for stay in reverse @stays {
    is_smaller = stay.entry.contents is :file(_, its_size) and its_size < size
    if not is_smaller or not (stay.end is none or stay.ended_by(:replaced)) { break }
    suspects.push(stay.entry.contents)
  }

  suspects
}

// If what's here now may be an old copy, and overwrote another version, returns that one's stay.
pub fn Timeline.overwritten_stay(self) -> read Stay? { @stays[try @current()?.overwrote] }

// Whether what's here now is an older version than the one that it overwrote.
pub fn Timeline.has_gone_back(self) -> Bool {
  @current() is some(now)
    and now.overwrote is some(lost)
    and is_older(@stays, @index, now.entry.contents, lost)
}

// What has to hold of a path's timeline once `record` has found `entry` there.
pub spec fn is_judged(
  before: [Stay],
  entry: Entry,
  was_moved: Bool,
  was_lost: Bool,
  record: Int,
  after: Timeline,
) -> Bool {
  now = after.stays.last() else return false
  is_moved_here = is_return(before, entry) or (was_moved and not has_now(before, entry.contents))
  has_now(after.stays, entry.contents)
    and (if is_revival(before, entry) and not was_moved {
      now.arrival is :revived(_) and now.record == record
    })
    and (if is_moved_here { not now.is_stale() })
    and (if is_overwrite(before, entry, was_moved or was_lost) {
      now.record == record and now.overwrote is some(lost) and lost == before.size - 1
    })
}

// Notes what a scan found at the path. `was_moved` says that it seems to have come from another
// path.
pub fn Timeline.observe(edit self, record: Size, entry: Entry, was_moved: Bool) {
  proved require @is_up_to(record)
  claim @is_up_to(record)
  claim @stays.last() is some(now) and now.end is none and now.entry.contents == entry.contents
  claim is_judged(old @stays, entry, was_moved, (old self).has_lost(entry.contents), record, self)
  claim if is_in_flood(@stays) { is_in_flood(old @stays) }

  // An overwrite opens a loss, which no other contents than its own can close.
  claim if is_overwrite(old @stays, entry, was_moved or (old self).has_lost(entry.contents))
      and not @is_marked
      and (old @stays).last() is some(was) {
    @has_lost(was.entry.contents)
  }

  claim every lost: Contents {
    if (old self).has_lost(lost) and lost != entry.contents { @has_lost(lost) }
  }

  // A stale copy's fragments don't cost me the work that was here before them.
  claim if (old self).current() is some(was)
      and was.entry.contents != entry.contents
      and not @is_marked
      and (old @stays).get((old @stays).size - 1 - entry.fragments) is some(work)
      and work.end?.cause == :replaced
      and was.entry.is_file()
      and entry.is_file()
      and is_older_copy(
        old @stays,
        (old @stays).size - 1 - entry.fragments,
        entry,
        was_moved or (old self).has_lost(entry.contents),
      ) {
    @has_lost(work.entry.contents)
  }

  // When it opens a loss, each of its fragments that's lost is known for one.
  claim if @overwriter != old @overwriter {
    every at in max((old @stays).size - entry.fragments, 0)..(old @stays).size {
      if @losses.get(@stays[at].entry.contents) is some(loss) { loss.may_be_fragment }
    }
  }

  // A recovered file stays one for as long as it's found unchanged.
  claim if has_recovered(old @stays, entry.contents) { has_recovered(@stays, entry.contents) }

  // What's found again never comes under a suspicion that it wasn't under before.
  claim if (old @stays).last() is some(was)
      and was.end is none
      and was.entry.contents == entry.contents {
    @stays.last() is some(now) and (was.is_stale() or not now.is_stale())
  }

  // A file that's written over where it stands is only moved back if its contents left another
  // path.
  claim if (old @stays).last() is some(was)
      and was.entry.is_same_object(entry)
      and was.entry.contents != entry.contents {
    was_moved or @stays.last()?.arrival != :moved_back
  }

  if @current() is some(stay) {
    if stay.entry.contents == entry.contents {
      @continue_stay(record, entry)
      return
    }

    cause: Cause = if stay.entry.is_file() == entry.is_file() { :replaced } else { :removed }
    @close(End { record, cause })
  }

  @begin_stay(record, entry, was_moved)
}

// Notes that a scan has found other contents than the last stay's, which has ended.
fn Timeline.begin_stay(edit self, record: Size, entry: Entry, was_moved: Bool) {
  proved require @is_up_to(record) and @current() is none
  claim every lost: Contents {
    if (old self).has_lost(lost) and lost != entry.contents { @has_lost(lost) }
  }

  // The last stay is lost to an older copy, and so is the work before the copy's fragments.
  spec is_excused = was_moved or (old self).has_lost(entry.contents)
  claim every over in [(old @stays).size - 1, (old @stays).size - 1 - entry.fragments] {
    if (old @stays).get(over) is some(was)
        and was.end?.cause == :replaced
        and is_older_copy(old @stays, over, entry, is_excused) {
      @is_marked or @has_lost(was.entry.contents)
    }
  }

  @index.update(@stays)
  Verdict { arrival, overwritten, first_fragment } =
    arrivals.judge(@stays, @index, @losses, entry, was_moved)
  overwrote = overwritten.first()
  @stays.push(Stay { entry, arrival, arrived: entry.touched, record, seen: record, overwrote })
  @close_loss(entry.contents)
  if not @is_marked and not overwritten.is_empty() { @open_losses(overwritten, first_fragment) }
}

// Notes that the last stay has overwritten these. Those from `first_fragment` on are its
// beginnings.
fn Timeline.open_losses(edit self, lost: [Size], first_fragment: Size) {
  proved require not @stays.is_empty() and every position in lost { position + 1 < @stays.size }
  claim every position in lost { @has_lost(@stays[position].entry.contents) }
  claim every contents: Contents {
    if (old self).has_lost(contents) { @has_lost(contents) }
  }

  claim every at in first_fragment..@stays.size - 1 {
    if @losses.get(@stays[at].entry.contents) is some(loss) { loss.may_be_fragment }
  }

  for position in lost { @losses[@stays[position].entry.contents] = Loss { position } }
  for at in first_fragment..@stays.size - 1 {
    if edit @losses.get(@stays[at].entry.contents) is some(loss) { loss.may_be_fragment = true }
  }

  @overwriter = @stays.size - 1
}

// Notes that a scan has found the last stay's contents again, maybe in another file.
fn Timeline.continue_stay(edit self, record: Size, entry: Entry) {
  proved require has_now(@stays, entry.contents)

  is_back = has_returned(@stays, @index, entry)
  edit stay = @stays[@stays.size - 1]
  if entry.identity is not none and not stay.entry.is_same_object(entry) {
    if stay.is_stale() and is_back { stay.arrival = :moved_back }
    if stay.entry.identity is some(replaced) { stay.twins.add(replaced) }
  }

  stay.entry = entry
  stay.seen = stay.seen else record
}

// Notes that a recovered file is at the path. Whatever was there doesn't count as removed.
pub fn Timeline.recover(edit self, record: Size, entry: Entry, seen: Size? = none) {
  proved require @is_up_to(record)
  claim @is_up_to(record) and has_recovered(@stays, entry.contents)
  claim every lost: Contents {
    if (old self).has_lost(lost) and lost != entry.contents { @has_lost(lost) }
  }

  // Whatever copy had overwritten something is rejected, so it's no past state to date others by.
  claim if (old @stays).last() is some(was)
      and was.end is none
      and was.entry.is_file()
      and was.overwrote is not none {
    @stays[(old @stays).size - 1].ended_by(:displaced)
  }

  // No file becomes discarded.
  claim if (old @stays).last() is some(was) and was.end is none and was.entry.is_file() {
    not @stays[(old @stays).size - 1].ended_by(:removed)
  }

  if @current() is some(stay) {
    cause: Cause = if not stay.entry.is_file() {
      :removed
    } else if stay.is_stale() or stay.overwrote is not none {
      :displaced
    } else {
      :replaced
    }

    @close(End { record, cause })
  }

  @index.update(@stays)
  @stays.push(Stay { entry, arrival: :recovered, arrived: entry.touched, record, seen })
  @close_loss(entry.contents)
}

// Closes the loss of these contents, if one is open.
pub fn Timeline.close_loss(edit self, contents: Contents) {
  claim every lost: Contents {
    @has_lost(lost) == ((old self).has_lost(lost) and lost != contents)
  }

  _ = @losses.swap_remove(contents)
}

pub fn Timeline.is_lost(self, position: Size) -> Bool {
  @losses.get(@stays[position].entry.contents)?.position == position
}

// Whether the stay is lost, and is empty or just the beginning of the copy that overwrote it.
pub fn Timeline.may_be_fragment(self, position: Size) -> Bool {
  @losses.get(@stays[position].entry.contents) == Loss { position: position, may_be_fragment: true }
}

// Returns the positions of the stays whose losses are open, in order.
pub fn Timeline.lost_positions(self) -> List<Size> {
  @losses.map((_, loss) => loss.position).sorted()
}

// Returns the contents that the last overwrite left.
pub fn Timeline.last_overwriter(self) -> Contents? { @stays[try @overwriter].entry.contents }

// Returns the position of the file that was here before the last edit or deletion that a scan saw.
pub fn Timeline.previous_position(self) -> Size? {
  for at, stay in reverse @stays {
    is_edited = not stay.ended_by(:set_aside) and @stays.get(at + 1)?.seen is not none
    if stay.entry.is_file() and (stay.ended_by(:removed) or is_edited) { return at }
  }

  none
}

// Of two versions, the older has the lower rank.
pub fn Timeline.rank(self, position: Size) -> Int {
  first =
    @index.first_with(@stays, @stays[position].entry.contents) else panic("this stay has them")
  rank_of(@stays, first)
}

// Ends the current stay.
pub fn Timeline.close(edit self, end: End) {
  require @current() is not none
  proved require @is_up_to(end.record)

  @stays[@stays.size - 1].end = end
}

pub fn Timeline.set_flooded(edit self, is_flooded: Bool) {
  require @current() is not none

  @stays[@stays.size - 1].is_flooded = is_flooded
}

pub fn Timeline.set_access(edit self, take access: Access) {
  require @current() is not none

  @stays[@stays.size - 1].entry.access = access
}

// Marks the path as restored on purpose.
pub fn Timeline.mark(edit self) {
  claim @is_marked

  @is_marked = true
}
