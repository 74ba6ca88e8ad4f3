// The words that the commands print.
import printf
import zone { Zone }
import ./history { History }

// Members choose the names, and one could hold a line break or a terminal's escape.
pub fn shown(path: Str) -> Text { printf.replace_control_chars(path) }

// How many files some records changed.
data Tally { added: Int = 0, edited: Int = 0, removed: Int = 0, came_back: Int = 0 }

fn Tally.text(self) -> Text {
  counts = [
    (@added, "added"),
    (@edited, "edited"),
    (@removed, "removed"),
    (@came_back, "came back"),
  ]
  counts.filter(((count, _)) => count > 0).map(((count, label)) => "{count} {label}").join(", ")
}

// Adds up the changes by group. `groups` has each record's group.
fn tallies<Group: Key + Copy>(past: History, groups: [Group]) -> Map<Group, Tally> {
  var by_group = Map.of(groups, group => (group, Tally {}))
  for _, timeline in past.timelines {
    for at, stay in timeline.stays {
      if not stay.entry.is_file() { continue }

      is_edit = at > 0 and timeline.stays[at - 1].ended_by(:replaced)
      edit tally = by_group[groups[stay.record]]
      match stay.arrival {
        :new | :edited => if is_edit { tally.edited += 1 } else { tally.added += 1 }
        :moved_back | :revived(_) | :rolled_back => tally.came_back += 1
      }

      if stay.end is some(end) and end.cause == :removed {
        by_group[groups[end.record]].removed += 1
      }
    }
  }

  by_group
}

// Sums up the records from `first` on.
pub fn scan_summary(past: History, first: Size) -> Text {
  is_recent = List.filled_by(past.dates.size, number => number >= first)
  changes = tallies(past, is_recent).get(true) else Tally {}
  if changes == Tally {} { "No files have changed.\n" } else { "Files: {changes.text()}.\n" }
}

fn day(local: Zone, moment: Moment) -> Text { local.format("%Y-%m-%d", moment) }

// Has a line for each day on which a scan found changes.
pub fn history_lines(past: History, local: Zone) -> Text {
  var lines = ""
  for date, tally in tallies(past, past.dates.map(date => day(local, date))) {
    if tally != Tally {} { lines.add("{date}  {tally.text()}\n") }
  }

  lines
}
