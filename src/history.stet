// The drive's past, as its records add up to it: a timeline for each path, which together give the
// whole inventory at the date of any record.
import ./entries { Contents, Entry, Identity, time_step }
import ./flood_log { FloodLog }
import ./moves { Moves, may_have_moved }
import ./records {
  Change, Event, FileVersion, Flood, Protection, Record, Recovery, has_no_path_twice,
}
import ./terms
import ./timelines { End, Stay, Timeline }

// The other records say what this program did, and nothing of what else was on the drive by then.
fn is_inventory(changes: [Change]) -> Bool {
  changes.all(change => change.event is :found(_) | :removed)
}

pub type History {
  pub readonly dates: List<Moment> = [],  // of each record
  pub readonly timelines: Map<Text, Timeline> = Map(),
  pub readonly floods: FloodLog = FloodLog(),
  pub readonly kept: Set<Identity> = Set(),  // the files that have been marked
  pub readonly protection: Protection? = none,
  pub readonly recoveries: Map<Text, Recovery> = Map(),  // those under way, by where they go
  pub readonly recovered: Map<Identity, Contents> = Map(),  // the files that `recover` has made
  last_scanned: Moment? = none,  // the date of the latest record that a scan's findings made
}
  claim every _, timeline in @timelines { timeline.is_up_to(@dates.size - 1) }

  // No later record takes a mark away.
  claim every method {
    every path, timeline in old @timelines {
      if timeline.is_marked { @timelines.get(path)?.is_marked == true }
    }
  }

pub fn History.new() -> History { History {} }

pub fn History.current(self, path: Str) -> read Stay? { (try @timelines.get(path)).current() }

pub fn History.has_had(self, path: Str, contents: Contents) -> Bool {
  @timelines.get(path)?.has_had(contents) == true
}

// An earlier build didn't record the file's permissions, and now it may have to be recovered.
pub fn History.needs_access(self, entry: Entry) -> Bool {
  entry.access is none and @protection?.covers(entry.contents) == true
}

pub fn History.possible_fragments(self, path: Str, size: Int) -> List<Contents> {
  @timelines.get(path)?.possible_fragments(size) else []
}

// Lists what would be lost at the path if a scan found new contents there, and took them for a
// copy.
pub fn History.losses_from(self, path: Str, entry: Entry) -> List<Contents> {
  timeline = @timelines.get(path) else return []
  if timeline.current()?.entry.contents == entry.contents { return [] }

  var next = copy timeline
  next.observe(@dates.size, entry, was_moved: false)
  next.losses.keys()
}

// Whether that includes what's there now.
pub fn History.would_lose(self, path: Str, entry: Entry) -> Bool {
  claim if terms.is_overwrite(@stays_at(path), entry, @has_lost(path, entry.contents))
      and not @is_marked(path) {
    result
  }

  @current(path) is some(stay) and @losses_from(path, entry).has(stay.entry.contents)
}

pub fn History.stay_of(self, version: FileVersion) -> read Stay {
  @timelines[version.path].stays[version.position]
}

pub spec fn History.stays_at(self, path: Str) -> [Stay] {
  if @timelines.get(path) is some(timeline) { timeline.stays } else { [] }
}

pub spec fn History.is_marked(self, path: Str) -> Bool { @timelines.get(path)?.is_marked == true }

pub spec fn History.has_lost(self, path: Str, contents: Contents) -> Bool {
  @timelines.get(path)?.has_lost(contents) == true
}

// The entry overwrites an unmarked file, and isn't one that I recovered. Its date is excused if it
// brings back lost work, is a file that I marked, or may have been moved here by the changes.
pub spec fn History.has_to_report(self, changes: [Change], path: Str, entry: Entry) -> Bool {
  is_excused = @has_lost(path, entry.contents)
    or @is_kept_arrival(path, entry)
    or may_have_moved(self, changes, entry)
  terms.is_overwrite(@stays_at(path), entry, is_excused)
    and not @is_marked(path)
    and not @is_recovered_arrival(path, entry)
}

// The latest record found that an unmarked file was overwritten by what may be an old copy.
pub spec fn History.finds_overwritten(self, path: Str) -> Bool {
  @timelines.get(path) is some(timeline)
    and not timeline.is_marked
    and timeline.stays.last() is some(now)
    and now.end is none
    and now.record == @dates.size - 1
    and now.entry.contents is :file(_, _)
    and timeline.overwritten_stay() is not none
}

pub fn History.is_due(self, path: Str) -> Bool {
  claim result == (not @is_marked(path) and terms.is_in_flood(@stays_at(path)))
  claim if result {
    @timelines.get(path) is some(timeline)
      and not timeline.is_marked
      and timeline.stays.last() is some(now)
      and any removal in 0..timeline.stays.size - 1 {
        terms.was_discarded(timeline.stays, now.entry.contents, removal)
      }
  }

  @timelines.get(path) is some(timeline) and timeline.is_due()
}

// Returns the stay of a file that's due.
pub fn History.due_stay(self, path: Str) -> read Stay {
  @current(path) else panic("a file that's due is there")
}

// A file that has been marked, and wasn't at this path before.
pub spec fn History.is_kept_arrival(self, path: Str, entry: Entry) -> Bool {
  entry.identity is some(identity)
    and @kept.has(identity)
    and not terms.is_here(@stays_at(path), entry)
}

// A file that's as it was recovered, and has come from another path.
pub spec fn History.is_recovered_arrival(self, path: Str, entry: Entry) -> Bool {
  is_moved_recovery(@recovered, @stays_at(path), entry)
}

spec fn is_moved_recovery(recovered: Map<Identity, Contents>, stays: [Stay], entry: Entry) -> Bool {
  entry.identity is some(identity)
    and recovered.get(identity) == entry.contents
    and not terms.is_here(stays, entry)
}

pub fn History.add(edit self, record: Record) {
  @add_changes(record.date, record.changes)
  @add_floods(record.floods)
  for change in record.changes {
    match change.event {
      :kept(identity) => @kept.add(identity)
      :protected(protection) => @protection = protection
      :recovering(recovery) => @recoveries[change.path] = recovery
      :recovered(entry) => {
        _ = @recoveries.swap_remove(change.path)
        if entry.identity is some(identity) { @recovered[identity] = entry.contents }
      }
      :abandoned => _ = @recoveries.swap_remove(change.path)
      else => {}
    }
  }
}

// Begins a new record.
pub fn History.add_changes(edit self, date: Moment, changes: [Change]) {
  claim @dates == old @dates + [date]
  claim every path: Text {
    if terms.is_in_flood(@stays_at(path)) { terms.is_in_flood((old self).stays_at(path)) }
  }

  claim every path: Text {
    @is_marked(path) == ((old self).is_marked(path) or changes.has(Change { path, event: :marked }))
  }

  claim if has_no_path_twice(changes) {
    every change in changes { @has_judged(old self, changes, change) }
  }

  spec before = self
  occasion = Occasion {
    number: @dates.size,
    date,
    previous_scan: @last_scanned,
    moves: Moves.find(self, changes),
  }

  @dates.push(date)
  if is_inventory(changes) { @last_scanned = date }
  for done, change in changes {
    invariant every path: Text {
      if terms.is_in_flood(@stays_at(path)) { terms.is_in_flood(before.stays_at(path)) }
    }

    invariant every path: Text {
      @is_marked(path)
        == (before.is_marked(path) or changes[..done].has(Change { path, event: :marked }))
    }

    invariant if has_no_path_twice(changes) {
      every at in done..changes.size {
        identical(@timelines.get(changes[at].path), before.timelines.get(changes[at].path))
      }
    }

    invariant if has_no_path_twice(changes) {
      every at in 0..done { @has_judged(before, changes, changes[at]) }
    }

    apply(
      edit @timelines.get_or_insert(change.path, Timeline()),
      change.event,
      occasion,
      @kept,
      @recovered,
    )
  }
}

// What one of `changes` found has been judged by the rules, against the history from before them.
pub spec fn History.has_judged(self, before: History, changes: [Change], change: Change) -> Bool {
  if change.event is :found(entry) {
    @timelines.get(change.path) is some(after)
      and if before.is_recovered_arrival(change.path, entry) {
        terms.has_recovered(after.stays, entry.contents)
      } else {
        timelines.is_judged(
          before.stays_at(change.path),
          entry,
          may_have_moved(before, changes, entry) or before.is_kept_arrival(change.path, entry),
          before.has_lost(change.path, entry.contents),
          before.dates.size,
          after,
        )
      }
  }
}

// What the changes of one record have in common.
data Occasion { number: Size, date: Moment, previous_scan: Moment?, moves: Moves }

// A marked file may have been moved before any scan saw it, so it needn't be missed elsewhere.
fn was_moved(timeline: Timeline, entry: Entry, occasion: Occasion, kept: Set<Identity>) -> Bool {
  occasion.moves.destination(entry) is not none
    or (entry.identity is some(identity)
      and kept.has(identity)
      and timeline.current()?.entry.identity != identity)
}

fn apply(
  edit timeline: Timeline,
  event: Event,
  occasion: Occasion,
  kept: Set<Identity>,
  recovered: Map<Identity, Contents>,
) {
  proved require timeline.is_up_to(occasion.number)
  claim timeline.is_up_to(occasion.number)
  claim timeline.is_marked == (old timeline.is_marked or event == :marked)

  // A loss is only closed by name, or when its contents are at the path again.
  claim every lost: Contents {
    if (old timeline).has_lost(lost) and not timeline.has_lost(lost) {
      event == :loss_closed(lost)
        or (event is :found(entry) | :recovered(entry) and entry.contents == lost)
    }
  }

  claim if terms.is_in_flood(timeline.stays) { terms.is_in_flood(old timeline.stays) }
  claim if event is :found(entry) {
    if is_moved_recovery(recovered, old timeline.stays, entry) {
      terms.has_recovered(timeline.stays, entry.contents)
    } else {
      timelines.is_judged(
        old timeline.stays,
        entry,
        was_moved(old timeline, entry, occasion, kept),
        (old timeline).has_lost(entry.contents),
        occasion.number,
        timeline,
      )
    }
  }

  number = occasion.number
  match event {
    :found(entry) => {
      // Moving a folder doesn't touch what's in it, so those times say nothing of its arrival.
      is_too_early = occasion.previous_scan is some(date) and entry.touched < date - time_step
      touched = if is_too_early { occasion.date } else { entry.touched }
      arrived = Entry { ..entry, touched }
      if entry.identity is some(identity)
          and recovered.get(identity) == entry.contents
          and timeline.current()?.entry.identity != identity {
        timeline.recover(number, arrived, seen: number)
      } else {
        timeline.observe(number, arrived, was_moved(timeline, entry, occasion, kept))
      }
    }
    :removed => {
      stay = timeline.current() else panic("only what's there is removed")
      moved_to = occasion.moves.destination(stay.entry)
      timeline.close(End { record: number, cause: :removed, moved_to })
    }
    :set_aside => timeline.close(End { record: number, cause: :set_aside })
    :spared => timeline.set_flooded(false)
    :marked => timeline.mark()
    :kept(_) | :protected(_) | :recovering(_) | :abandoned => {}
    :recovered(entry) => timeline.recover(number, entry)
    :access_seen(access) => timeline.set_access(access)
    :loss_closed(contents) => timeline.close_loss(contents)
  }
}

// Adds floods to the latest record.
pub fn History.add_floods(edit self, found: [Flood]) {
  claim @dates == old @dates
  claim every path: Text {
    @is_flooded_as(old self, path, any flood in found { flood.paths.has(path) })
  }

  for done, flood in found {
    invariant every path: Text {
      @is_flooded_as(old self, path, any earlier in found[..done] { earlier.paths.has(path) })
    }

    spec before = self
    for at, member in flood.paths {
      invariant every path: Text { @is_flooded_as(before, path, flood.paths[..at].has(path)) }

      @timelines[member].set_flooded(true)
    }

    @floods.add(flood)
  }
}

// The path is as it was, except that what's there is now part of a flood if `is_member`.
pub spec fn History.is_flooded_as(self, before: History, path: Str, is_member: Bool) -> Bool {
  stays = before.stays_at(path)
  @is_marked(path) == before.is_marked(path)
    and identical(
      @stays_at(path),
      if is_member and stays.last() is some(now) {
        stays.with_item_at(stays.size - 1, Stay { ..now, is_flooded: true })
      } else {
        stays
      },
    )
}
