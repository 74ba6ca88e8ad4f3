// These tests run the real main on a drive whose .cameback a member could have tampered with.
import file_details
import io
import system
import server/scenarios { main_host, run_command }
import ./club { metadata, on_drive, output, save, scan_after, with_protected }

const member = 1000

const commands = [
  "init club",
  "scan club",
  "scan club --dry-run",
  "watch club",
  "keep club rules",
  "protect club",
  "recover club .",
  "dismiss club .",
  "list club",
  "history club",
]

fn set_mode(path: Str, mode: u16) {
  main_host().run_function(() => {
    file_details.chmod(system.any_path("club/{path}"), mode) catch e { panic("{e}") }
  })
}

fn give_away(path: Str) {
  main_host().run_function(() => {
    file_details.chown(system.any_path("club/{path}"), member, none) catch e { panic("{e}") }
  })
}

// Lists all that's on the drive, with the program's own folder.
fn everything() -> List<Text> {
  main_host()
    .run_function(() => io.walk("club", _ => true) catch e { panic("{e}") })
    .map(entry => entry.name)
}

// Whatever is written, moved or given another mode changes this.
fn snapshot() -> List<Text> {
  everything().map(path => {
    found = metadata(path)
    "{path} {found.mode} {found.user} {found.size} {found.changed.moment()}"
  })
}

// Runs a scene on a drive that has a loss to recover, and a file to scan.
fn with_work_to_do(scene: fn()) {
  with_protected("rules=one", "", () => {
    for files in ["rules=two", "rules=one"] {
      save(files)
      _ = scan_after(1)
    }

    save("board/secret")
    scene()
  })
}

fn expect_refusal(command: Str) {
  before = snapshot()
  ended = run_command(command)
  expect ended.exit_code == 1 and ended.stdout == ""
  expect ended.stderr.contains(".cameback") and snapshot() == before
}

test "every command refuses a history that a member put in a public folder" with scenarios {
  with_work_to_do(() => {
    for path in everything() {
      if path.starts_with(".cameback/") { give_away(path) }
    }

    set_mode(".cameback", each(0o777, 0o700))
    expect_refusal(each(commands))
  })
}

test "a .cameback that others can only read is closed before anything is written" with scenarios {
  with_work_to_do(() => {
    set_mode(".cameback", 0o755)
    _ = output(each("scan club --dry-run", "list club", "history club"))
    expect metadata(".cameback").mode == 0o755

    _ = output(
      each("scan club", "keep club rules", "protect club", "recover club .", "dismiss club .")
    )
    expect metadata(".cameback").mode == 0o700
  })
}

test "set-aside and replaced files may belong to members" with scenarios {
  with_protected("p/a p/b p/c rules=one", "", () => {
    club.remove_folder("p")
    save("rules=two")
    _ = scan_after(1)
    save("p/a p/b p/c rules=one")
    for path in ["p", "p/a", "rules"] { give_away(path) }
    _ = scan_after(1)
    for command in ["recover club .", "list club", "keep club p/a"] { _ = output(command) }
    expect on_drive() == "p/ p/a rules=two" and metadata("p/a").user == member
  })
}
