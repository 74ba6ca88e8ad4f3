import system { FakeDisk }
import tasks
import ./entries { Access }
import ./records { Change, Record }
import ./samples

fn club_disk() -> FakeDisk {
  var disk = FakeDisk.new()
  for path in ["a", "plans/b", ".cameback/c"] { disk.files["club/{path}"] = path.bytes }
  disk
}

with Fs, Disk, FileInfo, FileControl = club_disk()

fn look(past: History = History()) -> Survey { survey(io.Folder.open_to_read("club"), past) }
fn paths(found: Survey) -> Text { found.listing.entries.keys().join(" ") }

fn recorded(found: Survey) -> History {
  var past = History()
  past.add(Record { date: Clock.now(), changes: found.listing.changes_since(past) })
  past
}

test "files and folders are listed, but not links or the program's own folder" {
  file_details.make_symlink("plans", "club/link")
  found = look()
  expect paths(found) == "a plans plans/b" and found.problems.is_empty()
  expect found.listing.entries["plans/b"].contents == samples.file("plans/b").contents
}

test "what can't be read is reported, and isn't taken for removed" {
  past = recorded(look())
  path = each("a", "plans")
  file_details.chmod("club/{path}", 0)
  found = look(past)
  expect found.problems == [Problem { path, reason: :denied }]
  expect found.listing.changes_since(past).is_empty()
}

test "whichever call of a survey fails, nothing is taken for removed, and I'm told" {
  past = recorded(look())
  drive = io.Folder.open_to_read("club")
  calls_before = each(0..=80)
  Fs.failing_calls = [calls_before]
  found = survey(drive, past) catch _ { return }                    // Then nothing is recorded.
  if calls_before == 80 { expect not Fs.failing_calls.is_empty() }  // So no call was left out.

  expect found.listing.changes_since(past).all(change => change.event is not :removed)
  expect paths(found) == "a plans plans/b" or not found.problems.is_empty()
}

test "what's in a folder that can be listed, and not entered, isn't taken for removed" {
  past = recorded(look())
  file_details.chmod("club/plans", 0o400)
  found = look(past)
  expect found.listing.changes_since(past).is_empty() and not found.problems.is_empty()
}

test "another disk that's mounted in the drive is left out" {
  io.make_folders("club/stick")
  Fs.mount("club/stick")
  io.save("club/stick/d", "d")
  found = look()
  expect paths(found) == "a plans plans/b" and found.listing.unseen.has("stick")
}

test "a file that has just been written gets no stamp" {
  io.save("club/a", "new")
  expect look().listing.entries["a"].stamp is none
  _ = tasks.sleep(3s)
  expect look().listing.entries["a"].stamp is not none
}

test "an edit is seen even if it keeps the size and puts the time back" {
  _ = tasks.sleep(1m)
  past = recorded(look())
  before = file_details.metadata("club/a", false) else panic("it's there")
  io.open_to_write("club/a").write_at(0, "z")
  file_details.set_times("club/a", before.modified, before.accessed)
  expect look(past).listing.entries["a"].contents == samples.file("z").contents
}

test "a change of mode or owner is recorded, even just after a write" {
  io.save("club/a", "new")
  _ = tasks.sleep(each(0s, 1m))
  past = recorded(look())
  file_details.chown("club/a", 1001, 50)
  file_details.chmod("club/a", 0o640)
  [Change { event: :found(entry), .. }] =
    look(past).listing.changes_since(past) else panic("one file has changed")
  expect entry.access == Access { mode: 0o640, user: 1001, group: 50 }
}

test "a file whose permissions an earlier build left out is read again once it's protected" {
  _ = tasks.sleep(1m)
  var found = look()
  found.listing.entries["a"].access = none
  var past = recorded(found)
  expect look(past).listing.changes_since(past).is_empty()

  protecting = Change { path: "", event: :protected(records.Protection { max_size: 1, hold: 0s }) }
  past.add(Record { date: Clock.now(), changes: [protecting] })
  expect look(past).listing.entries["a"].access is not none
}
