// Times the built program on a history in which one file has had 105,000 versions, as it would
// after a year of scans every five minutes, and on one that has as many changes spread over 1,000
// files.
import bytes
import error
import exec
import io
import sha256
import system { FileTime }
import /src/entries { Entry, Identity }
import /src/records { Change, Event, Record }

const changes = 105_000

// Only the time that the changes take is of interest, and not that of reading a file for each.
const changes_per_record = 1000

fn found(version: Int, inode: Int, seconds: Int) -> Event {
  :found(Entry {
    contents: :file(sha256.sha256("{version}"), 9),
    touched: Moment.from_seconds(seconds),
    identity: Identity { inode, created: 0 },
    modified: FileTime.from_seconds(seconds),
  })
}

// Ways for a file to keep changing.
type Habit =
  | saved_in_place
  | saved_by_rename
  | flips               // between two contents
  | returns_to_idle     // after each new version, which is then lost
  | dated_ever_earlier  // so each version is lost too
  | deleted_each_time
  | counts_again         // from the start, after it's deleted halfway through
  | rolled_back_in_vain  // and then replaced by exact copies

// Returns what the scans find at a path in one of its turns.
fn Habit.event(self, turn: Int, turns: Int) -> Event {
  is_odd = turn % 2 == 1
  match self {
    :saved_in_place => found(turn, 0, turn)
    :saved_by_rename => found(turn, turn, turn)
    :flips => found(turn % 2, turn, turn)
    :returns_to_idle => found(if is_odd { turn } else { 0 }, 0, turn)
    :dated_ever_earlier => found(turn, 0, (turns - turn) * 10)
    :deleted_each_time => if is_odd { :removed } else { found(turn % 1000, turn, turn) }
    :counts_again => if turn == turns / 2 {
      :removed
    } else {
      found(turn % (turns / 2), turn, turn)
    }
    :rolled_back_in_vain => found(if turn == 1 { 1 } else { 0 }, turn, turn)
  }
}

// Writes a history as src/archive.stet does.
fn write_history(drive: Path, habit: Habit, files: Int) {
  all = List.filled_by(changes, number => {
    Change { path: "{number % files}", event: habit.event(number / files, changes / files) }
  })

  io.make_private_folders("{drive}/.cameback/history")
  var checksum = [u8(0); 32], number = 0
  for some_changes in all.chunks(changes_per_record) {
    body = bytes.encode(Record { date: Moment.epoch(), changes: copy some_changes })
    checksum = sha256.sha256(concat([checksum[..], body]))
    name = number.zero_pad(8)
    io.save("{drive}/.cameback/history/{name}", concat([checksum[..], body]), durable: false)
    number += 1
  }
}

// These run in order. No lost version has a spare, so `recover` fails, and `dismiss` does if
// there's none.
table Use        | words: List<Text> | is_about_losses: Bool {
  scan           | ["scan"]          | false
  history        | ["history"]       | false
  protect        | ["protect", "--hold", "0s", "--max-total", "100"] | false
  protected_scan | ["scan"]          | false
  list           | ["list"]          | false
  recover        | ["recover", "."]  | true
  dismiss        | ["dismiss", "."]  | true
  last_scan      | ["scan"]          | false
}

fn time_of(use: Use, drive: Path) -> Duration {
  program = Env.get("PROGRAM") else fail error.other("PROGRAM isn't set")
  var words = copy use.words
  words.insert(1, drive.display())

  began = Clock.monotonic()
  ended = exec.run(exec.any_program(program, words), timeout: 5m, max_output_bytes: 1 << 30)
  if ended.code() != 0 and not (use.is_about_losses and ended.code() == 1) {
    fail error.other("{use.name} failed on {drive.display()}")
  }

  Clock.monotonic() - began
}

fn main() {
  for habit in Habit.all {
    write_history("busy", habit, 1)
    write_history("spread", habit, 1000)
    for use in Use.all {
      (busy, spread) = (time_of(use, "busy"), time_of(use, "spread"))
      if busy > spread * 3 + 1s {
        fail error.other("{habit.name}: {use.name} took {busy}, and not about {spread}")
      }
    }

    io.remove_tree("busy")
    io.remove_tree("spread")
  }
}
