// These tests run the real main on a drive whose .cameback a member could have tampered with.
import file_details
import io
import system
import server/scenarios { main_host, run_command }
import ./club {
  at_each_file_operation, metadata, on_drive, output, save, scan_after, with_protected,
}

const member = 1000

const commands = [
  "init club",
  "scan club",
  "scan club --dry-run",
  "watch club",
  "keep club rules",
  "protect club",
  "recover club .",
  "dismiss club .",
  "list club",
  "history club",
]

fn set_mode(path: Str, mode: u16) {
  main_host().run_function(() => {
    file_details.chmod(system.any_path("club/{path}"), mode) catch e { panic("{e}") }
  })
}

fn give_away(path: Str) {
  main_host().run_function(() => {
    file_details.chown(system.any_path("club/{path}"), member, none) catch e { panic("{e}") }
  })
}

// Lists all that's on the drive, with the program's own folder.
fn everything() -> List<Text> {
  main_host()
    .run_function(() => io.walk("club", _ => true) catch e { panic("{e}") })
    .map(entry => entry.name)
}

// Whatever is written, moved or given another mode changes this.
fn snapshot() -> List<Text> {
  everything().map(path => {
    found = metadata(path)
    "{path} {found.mode} {found.user} {found.size} {found.changed.moment()}"
  })
}

// Runs a scene on a drive that has a loss to recover, and a file to scan.
fn with_work_to_do(scene: fn()) {
  with_protected("rules=one", "", () => {
    for files in ["rules=two", "rules=one"] {
      save(files)
      _ = scan_after(1)
    }

    save("board/secret")
    scene()
  })
}

fn expect_refusal(command: Str) {
  before = snapshot()
  ended = run_command(command)
  expect ended.exit_code == 1 and ended.stdout == ""
  expect ended.stderr.contains(".cameback") and snapshot() == before
}

test "every command refuses a history that a member put in a public folder" with scenarios {
  with_work_to_do(() => {
    for path in everything() {
      if path.starts_with(".cameback/") { give_away(path) }
    }

    set_mode(".cameback", each(0o777, 0o700))
    expect_refusal(each(commands))
  })
}

test "a .cameback that others can only read is closed before anything is written" with scenarios {
  with_work_to_do(() => {
    set_mode(".cameback", 0o755)
    _ = output(each("scan club --dry-run", "list club", "history club"))
    expect metadata(".cameback").mode == 0o755

    _ = output(
      each("scan club", "keep club rules", "protect club", "recover club .", "dismiss club .")
    )
    expect metadata(".cameback").mode == 0o700
  })
}

test "set-aside and replaced files may belong to members" with scenarios {
  with_protected("p/a p/b p/c rules=one", "", () => {
    club.remove_folder("p")
    save("rules=two")
    _ = scan_after(1)
    save("p/a p/b p/c rules=one")
    for path in ["p", "p/a", "rules"] { give_away(path) }
    _ = scan_after(1)
    for command in ["recover club .", "list club", "keep club p/a"] { _ = output(command) }
    expect on_drive() == "p/ p/a rules=two" and metadata("p/a").user == member
  })
}

table Part | path: Str {
  history  | ".cameback/history"
  first    | ".cameback/history/00000000"
  latest   | ".cameback/history/00000003"
  spares   | ".cameback/spares"
  spare    | ".cameback/spares/3fc4ccfe745870e2c0d99f71f30ff0656c8dedd41cc1d7d3d376b0dbe685e2f3"
  drafts   | ".cameback/drafts"
}

table Rights   | bits: u16 {
  none_at_all  | 0o000
  list_only    | 0o044
  enter_only   | 0o001
  group_reads  | 0o050
  all_read     | 0o055
  group_writes | 0o070
  others_write | 0o003
  all_write    | 0o077
}

type Tampering = give_away | allow(Rights) | allow_and_link(Rights)
type CommandNumber = Int where 0 <= it < 10

test "a command refuses just what's a member's, or what he could get at and change" (
  top: Rights,
  is_top_given_away: Bool,
  tamperings: [(Part, Tampering); 2],
  number: CommandNumber,
) with scenarios {
  with_work_to_do(() => {
    var linked = Set<Part>()
    for (part, tampering) in tamperings {
      match tampering {
        :give_away => give_away(part.path)
        :allow(rights) | :allow_and_link(rights) => set_mode(part.path, 0o700 | rights.bits)
      }

      if tampering is :allow_and_link(_) and part is :first | :latest | :spare {
        if not linked.has(part) { link(part.path, "link-{part.name}") }
        linked.add(part)
      }
    }

    set_mode(".cameback", 0o700 | top.bits)
    if is_top_given_away and top == :none_at_all { give_away(".cameback") }

    is_his = metadata(".cameback").user == member
      or Part.all.any(part => metadata(part.path).user == member)
    can_get_in = top is not :none_at_all | :list_only
    can_write = top is :group_writes | :others_write | :all_write or Part.all.any(part => {
      (can_get_in or linked.has(part)) and metadata(part.path).mode & 0o022 != 0
    })

    command = commands[number]
    if is_his or can_write {
      expect_refusal(command)
    } else if command is not "init club" | "watch club" {
      _ = output(command)
    }
  })
}

fn link(path: Str, other_name: Str) {
  main_host().run_function(() => {
    file_details.make_hard_link(
      system.any_path("club/{path}"),
      system.any_path("club/{other_name}"),
    ) catch e {
      panic("{e}")
    }
  })
}

test "a member's history is neither used nor added to, at whatever moment he swaps it in"
    with scenarios {
  set_time_limit(240s)
  with_work_to_do(() => {
    scenarios.write_file("club/home/tool", "one")
    _ = output("init club/home")
    _ = output("protect club/home")
    for text in ["program", "one"] {
      scenarios.write_file("club/home/tool", text)
      _ = output("scan club/home")
    }

    club.move("club/home/.cameback", "laptop/planted")
    club.remove_folder("home")
    command = each("scan club", "recover club .")
    (ended, records) = at_each_file_operation(
      300,
      () => run_command(command),
      () => {
        club.move("club/.cameback", "club/.old")
        club.move("laptop/planted", "club/.cameback")
        for path in everything().filter(path => path.starts_with(".cameback")) { give_away(path) }
        everything().filter(path => path.starts_with(".cameback/history/"))
      },
    )

    if records is none { return }

    expect records == everything().filter(path => path.starts_with(".cameback/history/"))
    expect not everything().has("tool") and not ended.stderr.contains("damaged")
  })
}
