// cameback COMMAND DRIVE
//
// Keeps dated inventories of a shared drive, and sets aside the discarded files that a stale copy
// brings back.
import cli
import io
import system
import ./commands { Outcome }

// Sets aside the discarded files that a stale copy brings back to a shared drive.
type Command =
  | init(drive: cli.File)     // take the first inventory
  | scan(drive: cli.File)     // take an inventory
  | history(drive: cli.File)  // list the changes, day by day

Command is cli.Cli

fn complain(message: Str) -> u8 { io.report(1, "cameback: {system.unquoted_line(message)}") }

// Prints what a command did, and returns its exit code.
fn finish(outcome: Outcome) -> u8 {
  io.write_stdout(outcome.output)
  for problem in outcome.problems { _ = complain(problem) }
  if outcome.problems.is_empty() { 0 } else { 1 }
}

fn run(command: Command) -> u8 {
  match command {
    :init(drive) => finish(commands.init(drive.path()))
    :scan(drive) => finish(commands.scan(drive.path()))
    :history(drive) => finish(commands.show_history(drive.path()))
  }
}

fn main() -> u8 {
  command = cli.read<Command>("cameback") catch e { return cli.report(e) }
  run(command) catch e { complain("{e}") }
}
