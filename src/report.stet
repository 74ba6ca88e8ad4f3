// The words that the commands print.
import io
import printf
import zone { Zone }
import ./history { History }
import ./records { FileVersion, Flood }
import ./timelines { Stay, Timeline }

// What a command has to say.
pub data Outcome {
  local: Zone,  // for dates
  output: Text = "",
  summary: Text = "",
  problems: List<Text> = [],  // what it had to leave undone
}

// Prints the output so far.
pub fn Outcome.flush(edit self) {
  claim if succeeds {
    (old @output).is_empty()
      or any io.write_stdout(printed) returned _ { printed == old @output.bytes }
  }

  output = replace(edit @output, "")
  if not output.is_empty() { io.write_stdout(output) }
}

// Members choose the names, and one could hold a line break or a terminal's escape.
pub fn shown(path: Str) -> Text { printf.replace_control_chars(path) }

// How many files some records changed.
data Tally {
  added: Int = 0,
  edited: Int = 0,
  removed: Int = 0,
  came_back: Int = 0,
  set_aside: Int = 0,
}

fn Tally.text(self) -> Text {
  counts = [
    (@added, "added"),
    (@edited, "edited"),
    (@removed, "removed"),
    (@came_back, "came back"),
    (@set_aside, "set aside"),
  ]
  counts.filter(((count, _)) => count > 0).map(((count, label)) => "{count} {label}").join(", ")
}

// Adds up the changes by group. `groups` has each record's group.
fn tallies<Group: Key + Copy>(past: History, groups: [Group]) -> Map<Group, Tally> {
  var by_group = Map.of(groups, group => (group, Tally {}))
  for _, timeline in past.timelines {
    var has_file = false  // as far as the scans have seen
    for stay in timeline.stays {
      if not stay.entry.is_file() { continue }

      if stay.seen is some(record) {
        edit tally = by_group[groups[record]]
        match stay.arrival {
          :new | :edited | :new_with_old_date | :known_with_old_date | :rejected_before
            | :recovered => if has_file { tally.edited += 1 } else { tally.added += 1 }
          :moved_back | :revived(_) | :rolled_back => tally.came_back += 1
        }

        has_file = true
      }

      end = stay.end else continue
      match end.cause {
        :removed => if has_file { by_group[groups[end.record]].removed += 1 }
        :set_aside => by_group[groups[end.record]].set_aside += 1
        :replaced | :displaced => continue
      }

      has_file = false
    }
  }

  by_group
}

// Sums up the records from `first` on.
pub fn scan_summary(past: History, first: Size) -> Text {
  is_recent = List.filled_by(past.dates.size, number => number >= first)
  changes = tallies(past, is_recent).get(true) else Tally {}
  if changes == Tally {} { "No files have changed.\n" } else { "Files: {changes.text()}.\n" }
}

pub fn protection_summary(protected: Int, too_large: Int) -> Text {
  "Files: {protected} protected{if too_large > 0 { ", {too_large} too large" } else { "" }}.\n"
}

fn file_count(files: Int) -> Text {
  if files == 1 { "1 file" } else { "{files} files" }
}

pub fn no_room_line(files: Int) -> Text {
  if files == 0 { "" } else { "No room for the spares of {file_count(files)}.\n" }
}

fn day(local: Zone, moment: Moment) -> Text { local.format("%Y-%m-%d", moment) }

fn age(span: Duration) -> Text {
  days = span.seconds() / 86_400
  if days < 1 { return "less than a day" }
  if days < 61 { return days.with_noun("day", "days") }
  if days < 731 { return "{days * 48 / 1461} months" }  // Four years have 1,461 days.

  tenths = days * 40 / 1461
  "{tenths / 10}.{tenths % 10} years"
}

expect [23h, 24h, 24h * 60, 24h * 61, 24h * 730, 24h * 731, 24h * 3470].map(age)
  == ["less than a day", "1 day", "60 days", "2 months", "23 months", "2.0 years", "9.5 years"]

// `most` is none if the copy matches the first inventory, since nothing is known of the time
// before.
fn likely_age(least: Duration, most: Duration?) -> Text {
  limit = most else {
    return if least < 24h { "could be of any age" } else { "is probably at least {age(least)} old" }
  }

  if least < 24h <= limit { return "is probably up to {age(limit)} old" }
  if age(least) == age(limit) { return "is probably {age(least)} old" }
  "is probably {age(least)} to {age(limit)} old"
}

expect likely_age(1h, none) == "could be of any age"
expect likely_age(48h, none) == "is probably at least 2 days old"
expect likely_age(1h, 48h) == "is probably up to 2 days old"
expect likely_age(48h, 50h) == "is probably 2 days old"

fn flood_heading(past: History, flood: Flood, local: Zone) -> Text {
  likeness = flood.likeness
  (earliest, latest) = (past.dates[likeness.first], past.dates[likeness.last + 1])
  is_open_ended = likeness.first == 0
  since = day(local, earliest) + if is_open_ended { " or earlier" } else { "" }
  most = if is_open_ended { none } else { some(flood.began - earliest) }
  arrived = local.format("%Y-%m-%d at %H:%M", flood.began)
  "A stale copy brought back {file_count(likeness.total)} on {arrived}.\n"
    + "  It resembles the drive from {since} until {day(local, latest)}"
    + " ({likeness.matched} of {likeness.total} match).\n"
    + "  The copy {likely_age(flood.began - latest, most)}.\n"
}

// Describes the floods in the latest record, and the files that it leaves where they are.
pub fn findings(past: History, floods: [Flood], gap: Duration, local: Zone) -> Text {
  claim every path: Text {
    if past.finds_overwritten(path) { result.contains(overwrite_line(past, path, local)) }
  }

  lines = file_lines(past, floods, gap, local)
  floods.map(flood => flood_heading(past, flood, local)).join("") + lines.sorted().join("")
}

fn file_lines(past: History, floods: [Flood], gap: Duration, local: Zone) -> List<Text> {
  claim every path: Text {
    if past.finds_overwritten(path) { result.has(overwrite_line(past, path, local)) }
  }

  var lines = List<Text>()
  for path, timeline in past.timelines {
    // Stating this saves the prover a long search.
    invariant every done: Text {
      if past.finds_overwritten(done) and not _rest.has(done) {
        lines.has(overwrite_line(past, done, local))
      }
    }

    stay = timeline.current() else continue
    if stay.record != past.dates.size - 1 or timeline.is_marked or not stay.entry.is_file() {
      continue
    }

    is_with_flood = floods.any(flood => flood.began - gap <= stay.arrived <= flood.ended + gap)
    name = shown(path)
    match stay.arrival {
      :new => if is_with_flood { lines.push("kept: {name} (new)\n") }
      :edited => if is_with_flood { lines.push("kept: {name} (edited)\n") }
      :moved_back => lines.push("kept: {name} (moved back, and not copied)\n")
      :revived(_) => if not stay.is_flooded {
        lines.push("kept: {name} (came back, but not in a flood)\n")
      }
      :new_with_old_date | :known_with_old_date | :rejected_before | :rolled_back | :recovered => {}
    }

    if timeline.overwritten_stay() is not none { lines.push(overwrite_line(past, path, local)) }
  }

  lines
}

pub fn overwrite_line(past: History, path: Str, local: Zone) -> Text {
  claim result.starts_with("overwritten: {shown(path)} (")

  timeline = past.timelines[path]
  lost = timeline.overwritten_stay() else panic("the file was overwritten")
  what = old_version(timeline, lost, local)
  "overwritten: {shown(path)} ({what} replaced that of {day(local, lost.arrived)})\n"
}

// Describes what has overwritten the stay `lost`.
fn old_version(timeline: Timeline, lost: Stay, local: Zone) -> Text {
  now = timeline.current() else panic("the file was overwritten")
  if now.arrival is :new_with_old_date | :known_with_old_date | :rejected_before
      and now.entry.predates(lost.entry) {
    modified = now.entry.modification_time() else panic("it's dated earlier")
    return "a version dated {day(local, modified.moment())}"
  }

  if timeline.has_gone_back() { "an older version" } else { "a discarded version" }
}

pub fn loss_line(past: History, lost: FileVersion, has_spare: Bool, local: Zone) -> Text {
  var remark = ""
  if past.timelines[lost.path].may_be_fragment(lost.position) { remark.add(", maybe a fragment") }
  if not has_spare { remark.add(", no spare") }
  "lost: {shown(lost.path)} (the version of {day(local, past.stay_of(lost).arrived)}{remark})\n"
}

pub fn recovery_line(path: Str, to: Str) -> Text {
  "recovered: {shown(path)}{if to == path { "" } else { " (as {shown(to)})" }}\n"
}

// Names a file that's due, and says when it had been discarded.
pub fn due_line(label: Str, past: History, path: Str, local: Zone) -> Text {
  :revived(removal) = past.due_stay(path).arrival else panic("only a revived file is due")
  end = past.timelines[path].stays[removal].end else panic("that stay ended in a removal")
  how = if end.moved_to is some(to) { "moved to {shown(to)}" } else { "deleted" }
  "{label}: {shown(path)} ({how} on {day(local, past.dates[end.record])})\n"
}

// Has a line for each day on which a scan found changes, and then the floods.
pub fn history_lines(past: History, local: Zone) -> Text {
  var lines = ""
  for date, tally in tallies(past, past.dates.map(date => day(local, date))) {
    if tally != Tally {} { lines.add("{date}  {tally.text()}\n") }
  }

  for _, flood in past.floods.by_start { lines.add(flood_heading(past, flood, local)) }
  lines
}
