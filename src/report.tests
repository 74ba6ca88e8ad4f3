// These tests play stories on a made-up drive whose files have identities. With no disk to
// simulate, they can try many more than stories.tests does.
import ./entries { Contents, Entry, Identity }
import ./floods { Policy }
import ./listings { Listing }
import ./records { Change, Record }
import ./samples
import ./sweep
import ./verdicts

type Version = one | two | three
type Saving = in_place | by_rename
type Action = leave | save(Version, Saving) | trash | move_back

// What's done to each of the paths between two scans.
type Day = [Action; 3]

const paths = ["a", "b", "c"]
const policy = Policy { min_files: 2, gap: 30m }

data Drive {
  past: History = History(),
  files: Map<Text, Entry> = Map(),
  trash: Map<Text, Entry> = Map(),
  days: Int = 0,
  inodes: Int = 0,
}

fn Drive.act(edit self, path: Str, action: Action) {
  touched = samples.day(@days)
  match action {
    :leave => {}
    :save(version, saving) => {
      @inodes += 1
      fresh = Identity { inode: @inodes, created: 0 }
      identity = if saving == :in_place { @files.get(path)?.identity else fresh } else { fresh }
      @files[path] = Entry { ..samples.file(version.name), touched, identity }
    }
    :trash => if @files.swap_remove(path) is some(entry) { @trash[path] = entry }
    :move_back => if @trash.swap_remove(path) is some(entry) {
      @files[path] = Entry { ..entry, touched }
    }
  }
}

// Plays a day, and returns what the scan at its end prints.
fn Drive.play(edit self, actions: Day) -> Text {
  @days += 1
  for at, action in actions { @act(paths[at], action) }

  (date, first, local) = (samples.day(@days), @past.dates.size, Zone.new_utc())
  var printed = ""
  if verdicts.review(edit @past, Listing { entries: @files }, date, policy) is some(record) {
    printed = findings(@past, record.floods, policy.gap, local)
  }

  for path in sweep.due_files(@past) {
    printed.add(due_line("set aside", @past, path, local))
    _ = @files.swap_remove(path)
    @past.add(Record { date, changes: [Change { path, event: :set_aside }] })
  }

  printed + scan_summary(@past, first)
}

fn with_fresh_copies(take actions: Day) -> Day {
  for edit action in actions {
    if action is :save(version, _) { action = :save(version, :by_rename) }
  }

  actions
}

test "how files were saved makes no difference to what's printed" (story: [Day; 12]) {
  var drive = Drive {}, other = Drive {}
  for actions in story {
    expect drive.play(actions) == other.play(with_fresh_copies(actions))
  }

  expect history_lines(drive.past, Zone.new_utc()) == history_lines(other.past, Zone.new_utc())
}

test "a file that's moved back from the trash is left alone, whatever was in its place" (
  story: [Day; 12],
) {
  var drive = Drive {}
  for actions in story {
    before = copy drive
    printed = drive.play(actions)
    for at, path in paths {
      trashed = before.trash.get(path) else continue
      if actions[at] != :move_back { continue }

      // If it takes the place of an exact copy, there's no change to report.
      is_change = before.files.get(path)?.contents != trashed.contents
      expect printed.lines().filter(line => line.contains(": {path} ("))
        == if is_change { ["kept: {path} (moved back, and not copied)"] } else { [] }
    }
  }
}

test "I'm told whenever a copy of an older version overwrites a newer one" (story: [Day; 12]) {
  var drive = Drive {}, oldest_first = Map<Text, List<Contents>>()
  for actions in story {
    before = copy drive
    printed = drive.play(actions)
    for at, path in paths {
      :save(version, _) = actions[at] else continue
      saved = samples.file(version.name).contents
      edit versions = oldest_first.get_or_insert(path, [])
      versions.push_unique(saved)

      lost = before.files.get(path) else continue
      if versions[..versions.find(lost.contents) else panic("a scan saw it")].has(saved) {
        expect printed.contains("overwritten: {path} (")
      }
    }
  }
}

// Every version also has a file in an archive, whose folder may get a new name each day.
fn Drive.place_archive(edit self, folder: Int) {
  @files.retain((path, _) => not path.starts_with("archive"))
  for version in Version.all {
    identity = Identity { inode: Int(version), created: 1 }
    @files["archive{folder}/{version.name}"] = Entry { ..samples.file(version.name), identity }
  }
}

// The lines about the three paths, less where and when a file had been discarded.
fn verdicts_in(printed: Str) -> List<Text> {
  printed.lines().filter(line => paths.any(path => line.contains(": {path} ("))).map(line => {
    copy (if line.starts_with("set aside") { line.cut_text(" (").0 } else { line })
  })
}

test "renaming other files makes no difference to what's decided about mine" (
  story: [(Day, Bool); 12],
) {
  var drive = Drive {}, other = Drive {}, folder = 0
  for (actions, is_renamed) in story {
    if is_renamed { folder += 1 }
    drive.place_archive(0)
    other.place_archive(folder)
    expect verdicts_in(drive.play(actions)) == verdicts_in(other.play(actions))
  }
}

test "a flood's heading writes its numbers as the totals do" {
  files = List.filled_by(2500, number => "{number}").join(" ")
  past = samples.daily([files, "", files])
  printed = findings(past, floods.find(past, policy), policy.gap, Zone.new_utc())
  expect printed.starts_with("A stale copy brought back 2500 files on ")
  expect printed.contains("(2500 of 2500 match)")
}
