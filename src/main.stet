// cameback COMMAND DRIVE
//
// Keeps dated inventories of a shared drive, and sets aside the discarded files that a stale copy
// brings back.
import cli
import file_details
import io
import system
import unix
import zone
import ./commands
import ./drafts
import ./floods { Gap, Policy }
import ./records { Protection }
import ./recovery
import ./report { Outcome }
import ./shelves
import ./spares
import ./watching { Watcher }

// The first four claim to change only drafts and spares. None of the other calls deletes a file, or
// changes what one holds.
claim never uses files except [
  drafts.write,
  drafts.discard,
  spares.publish,
  spares.delete,
  files.read,
  io.Folder.open_to_edit,
  io.Folder.lock,
  io.Folder.sync,
  io.Folder.sync_all,
  io.Folder.make_folders,
  io.Folder.save_new,
  io.Folder.rename_new,
  io.Folder.remove_folder_if_empty,
  file_details.copy_permissions,
  file_details.set_metadata,
  unix.FileControl.set_attribute,
]

// So the claims of `move_out` and of `recovery.place` cover every file that leaves its place.
claim never uses io.Folder.rename_new except [
  shelves.Mover.move_out,
  shelves.Mover.move_back,
  shelves.displace,
  drafts.place,
]

claim never uses shelves.displace except [recovery.place]

// And those of these two cover every spare that's deleted.
claim never uses spares.delete except [spares.delete_expired, spares.make_room]

// Sets aside the discarded files that a stale copy brings back to a shared drive.
type Command =
  | init(drive: cli.File)                   // take the first inventory
  | scan(drive: cli.File, Scan)             // take an inventory, and clear up floods
  | watch(drive: cli.File, Watch)           // keep running, and scan after each change
  | keep(drive: cli.File, paths: Paths)     // mark files as restored on purpose, and put them back
  | protect(drive: cli.File, Protect)       // keep spare copies, to recover overwritten files from
  | recover(drive: cli.File, paths: Paths)  // bring back overwritten versions
  | dismiss(drive: cli.File, paths: Paths)  // give up overwritten versions
  | list(drive: cli.File)                   // list what's set aside, marked, lost or replaced
  | history(drive: cli.File)                // list the changes, day by day

type Paths = List<Text> where it.size > 0
type FileCount = Int where it >= 1
type Lull = Duration where it > 0s, "has to be more than 0s"
type ByteCount = Int where it >= 0, "can't be negative"
type Hold = Duration where it >= 0s, "can't be negative"

const default_min_files = 3
const default_gap = 30m

data Scan {
  dry_run: Bool,                             // only say what would be set aside
  min_files: FileCount = default_min_files,  // how many files have to come back to make a flood
  gap: Gap = default_gap,                    // the longest pause between two files of a flood
}

data Watch {
  quiet: Lull = 1m,  // how long the drive has to be left alone before a scan
  min_files: FileCount = default_min_files,  // how many files have to come back to make a flood
  gap: Gap = default_gap,  // the longest pause between two files of a flood
}

data Protect {
  max_size: ByteCount = 50_000_000,  // the largest file that gets a spare
  hold: Hold = 24h * 30,             // how long a spare stays once no file has its contents
  max_total: ByteCount?,             // the most that the spares may take in all
}

Command is cli.Cli

Protect is cli.Cli {
  max_size as "--max-size BYTES", hold as "--hold TIME", max_total as "--max-total BYTES"
}

Watch is cli.Cli
Scan is cli.Cli { dry_run as "-n --dry-run" }

fn complain(message: Str) -> u8 { io.report(1, "cameback: {system.unquoted_line(message)}") }

// Runs a command, prints what it did, and returns its exit code.
fn perform<E: Shown>(command: fn(edit Outcome) fails E) -> u8 {
  var outcome = Outcome { local: zone.local(system.time_zone()) }
  command(edit outcome) catch e { outcome.problems.push("{e}") }
  io.write_stdout(outcome.output + outcome.summary)
  for problem in outcome.problems { _ = complain(problem) }
  if outcome.problems.is_empty() { 0 } else { 1 }
}

// Runs until it's killed, which is safe at any moment. A scan that fails, as on a full disk, is
// reported, and the next one tries again.
fn watch(top: Path, options: Watch) -> u8 {
  policy = Policy { min_files: options.min_files, gap: options.gap }
  commands.check_drive(top)
  var watcher = Watcher(top, options.quiet)
  loop {
    _ = perform((edit outcome) => {
      commands.scan(top, policy, edit outcome)
      outcome.summary = ""  // Everyday work would fill the log.
    })

    watcher.wait()
  }
}

fn run(command: Command) -> u8 {
  match command {
    :init(drive) => perform((edit outcome) => commands.init(drive.path(), edit outcome))
    :scan(drive, options) => {
      policy = Policy { min_files: options.min_files, gap: options.gap }
      if options.dry_run {
        perform((edit outcome) => commands.preview(drive.path(), policy, edit outcome))
      } else {
        perform((edit outcome) => commands.scan(drive.path(), policy, edit outcome))
      }
    }
    :watch(drive, options) => watch(drive.path(), options)
    :keep(drive, paths) =>
      perform((edit outcome) => commands.keep(drive.path(), paths, edit outcome))
    :protect(drive, options) => {
      protection = Protection {
        max_size: options.max_size,
        hold: options.hold,
        max_total: options.max_total,
      }

      perform((edit outcome) => commands.protect(drive.path(), protection, edit outcome))
    }
    :recover(drive, paths) =>
      perform((edit outcome) => commands.recover(drive.path(), paths, edit outcome))
    :dismiss(drive, paths) =>
      perform((edit outcome) => commands.dismiss(drive.path(), paths, edit outcome))
    :list(drive) => perform((edit outcome) => commands.list(drive.path(), edit outcome))
    :history(drive) => perform((edit outcome) => commands.show_history(drive.path(), edit outcome))
  }
}

fn main() -> u8 {
  command = cli.read<Command>("cameback") catch e { return cli.report(e) }
  run(command) catch e { complain("{e}") }
}
