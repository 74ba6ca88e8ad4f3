import system { FileTime }
import ./entries { Identity, Stamp }
import ./samples { file, folder }

// Each word is a scan's finding: "-" for a removal, "!" for setting aside, "/" for a folder, and
// otherwise a file's text. "+a" says that a was recovered.
fn after(story: Str) -> Timeline {
  var timeline = Timeline()
  for record, word in story.words().list() {
    match word {
      "-" => timeline.close(End { record, cause: :removed })
      "!" => timeline.close(End { record, cause: :set_aside })
      "/" => timeline.observe(record, folder(), false)
      _ if word.starts_with("+") => timeline.recover(record, file(word[1..]))
      else => timeline.observe(record, file(word), false)
    }
  }

  timeline
}

fn arrival_after(story: Str) -> Arrival? { after(story).current()?.arrival }

test "contents that the path never had are new work" {
  expect arrival_after("a") == :new
  expect arrival_after("a a") == :new
  expect arrival_after("a b") == :edited
  expect arrival_after("a - b") == :edited
}

test "any version of a removed file is revived" {
  expect arrival_after("a - a") == :revived(0)
  expect arrival_after("a b - a") == :revived(1)
  expect arrival_after("a - a ! a") == :revived(0)
  expect arrival_after("a - half_copied a") == :revived(0)
  expect arrival_after("a / - a") == :revived(0)
}

test "an old version of a file that's still in use is only rolled back" {
  expect arrival_after("a b a") == :rolled_back
  expect arrival_after("a - a b a") == :rolled_back
}

test "work that a stale copy overwrote can be fetched from a backup" {
  expect arrival_after("a b a b") == :edited
  expect arrival_after("a - b a ! b") == :edited
}

test "a file that's moved back isn't a copy" {
  original = Entry { ..file("a"), identity: Identity { inode: 7, created: 100 } }
  var timeline = Timeline()
  timeline.observe(0, original, false)
  timeline.close(End { record: 1, cause: :removed })

  (created, was_moved, expected) = each(
    (100, false, Arrival.moved_back),
    (200, true, Arrival.moved_back),
    (200, false, Arrival.revived(0)),
  )

  timeline.observe(2, Entry { ..original, identity: Identity { inode: 7, created } }, was_moved)
  expect timeline.current()?.arrival == expected
}

fn file_with_inode(text: Str, inode: Int) -> Entry {
  Entry { ..file(text), identity: Identity { inode, created: 100 } }
}

test "a file that's written over where it stands wasn't moved back" {
  var timeline = Timeline()
  for record, (text, expected) in [
    ("v1", Arrival.new),
    ("v2", Arrival.edited),
    ("v1", Arrival.rolled_back),
    ("v2", Arrival.edited),
  ] {
    timeline.observe(record, file_with_inode(text, 7), false)
    expect timeline.current()?.arrival == expected
  }
}

test "an earlier draft that's written over a file as soon as that's back wasn't moved back" {
  var timeline = Timeline()
  timeline.observe(0, file_with_inode("v1", 7), false)
  timeline.observe(1, file_with_inode("v2", 7), false)
  timeline.close(End { record: 2, cause: :removed })
  timeline.observe(3, file_with_inode("v1", 7), false)
  expect timeline.current()?.arrival == :revived(1)
}

test "a revived file is due once it's in a flood, until it's edited or marked" {
  var timeline = after("a - a")
  expect not timeline.is_due()
  timeline.set_flooded(true)
  expect timeline.is_due()

  if each(true, false) { timeline.mark() } else { timeline.observe(3, file("b"), false) }
  expect not timeline.is_due()
}

fn dated(text: Str, seconds: Int) -> Entry {
  Entry { ..file(text), modified: FileTime.from_seconds(seconds) }
}

fn arrival_of(second: Entry, first: Entry) -> Arrival? {
  var timeline = Timeline()
  timeline.observe(0, first, false)
  timeline.observe(1, second, false)
  timeline.current()?.arrival
}

test "any two times of modification can be compared" {
  (first, last) = (Int.min_value(), Int.max_value())
  expect arrival_of(dated("b", first), dated("a", last)) == :new_with_old_date
  expect arrival_of(dated("b", last), dated("a", first)) == :edited
}

test "an earlier build's record only has a file's time if it has a stamp" {
  time = FileTime.from_seconds(100)
  stamp = Stamp { size: 1, inode: 1, modified: time, changed: time }
  expect arrival_of(dated("b", 0), file("a")) == :edited
  expect arrival_of(dated("b", 0), Entry { ..file("a"), stamp }) == :new_with_old_date
}

test "a recovered file is neither stale nor an overwrite, when a scan finds it or before" {
  story = each("a - +a", "a b +a", "a b a +b", "a - a +a", "a - b a ! +b")
  timeline = after(each(story, "{story} {story.cut_last('+').1 else ""}"))
  expect timeline.current()?.arrival == :recovered and timeline.overwritten_stay() is none
  expect timeline.lost_positions().is_empty()
}

test "the next stale copy gets the verdict that the displaced one did" {
  story = each("a b a", "a - b a", "b a - b a")
  again = after("{story} +b a")
  expect again.current()?.arrival == arrival_after(story)
  expect again.lost_positions() == [again.stays.size - 2]
}
