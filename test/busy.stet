// Times the built program on a history in which one file has had 105,000 versions, as it would
// after a year of scans every five minutes, and on one that has as many changes spread over 1,000
// files.
import bytes
import error
import exec
import io
import sha256
import system { FileTime }
import /src/entries { Entry, Identity }
import /src/history { Change, Event, Protection, Record }

const changes = 105_000

// Only the time that the changes take is of interest, and not that of reading a file for each.
const changes_per_record = 100

fn found(version: Int, inode: Int, seconds: Int) -> Event {
  :found(Entry {
    contents: :file(sha256.sha256("{version}"), 9),
    touched: Moment.from_seconds(seconds),
    identity: Identity { inode, created: 0 },
    modified: FileTime.from_seconds(seconds),
  })
}

// Writes a history as src/archive.stet does.
fn write_history(drive: Path, files: Int, is_protected: Bool) {
  var all = List.filled_by(changes, number => {
    turn = number / files
    Change { path: "{number % files}", event: found(turn, 0, turn) }
  })

  if is_protected {
    all.push(Change { path: "", event: :protected(Protection { max_size: 100, hold: 1h }) })
  }

  io.make_private_folders("{drive}/.cameback/history")
  var checksum = [u8(0); 32], number = 0
  for some_changes in all.chunks(changes_per_record) {
    body = bytes.encode(Record { date: Moment.epoch(), changes: copy some_changes })
    checksum = sha256.sha256(concat([checksum[..], body]))
    name = number.zero_pad(8)
    io.save("{drive}/.cameback/history/{name}", concat([checksum[..], body]), durable: false)
    number += 1
  }
}

fn time_scan(program: Str, drive: Path) -> Duration {
  began = Clock.monotonic()
  _ = exec.output(exec.any_program(program, ["scan", drive.display()]), timeout: 5m)
  Clock.monotonic() - began
}

fn main() {
  program = Env.get("PROGRAM") else fail error.other("PROGRAM isn't set")
  for is_protected in [false, true] {
    (busy, spread): (Path, Path) = ("busy-{is_protected}", "spread-{is_protected}")
    write_history(busy, 1, is_protected)
    write_history(spread, 1000, is_protected)
    (slow, usual) = (time_scan(program, busy), time_scan(program, spread))
    if slow > usual * 3 + 1s {
      fail error.other("a scan took {slow}, and not about {usual}")
    }
  }
}
