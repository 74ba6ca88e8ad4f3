// These tests run the real main on a simulated machine, whose drive is the folder club.
import server/scenarios {
  CommandResult, check_all_or_nothing, main_host, read_file, read_file_bytes, remove_file,
  run_command, wait, write_file,
}

// Runs a scene on a drive that has these files, and a first inventory of them.
fn with_drive(files: Str, scene: fn()) {
  scenarios.run(main, autostart: false, () => {
    write(files)
    expect run_command("init club").exit_code == 0
    scene()
  })
}

// Writes files that are given as "plans/a=text", or as "plans/a" if the path is also the text.
fn write(files: Str) {
  for word in files.words() {
    (path, text) = word.cut('=')
    write_file("club/{path}", text else path)
  }
}

fn remove(paths: Str) {
  for path in paths.words() { remove_file("club/{path}") }
}

// Runs a command that has to succeed, and returns what it printed.
fn output(arguments: Str) -> Text {
  ended = run_command(arguments)
  expect ended.stderr == "" and ended.exit_code == 0
  ended.stdout
}

fn scan_after(days: Int) -> Text {
  wait(24h * days)
  output("scan club")
}

fn refusal(message: Str) -> CommandResult {
  CommandResult { exit_code: 1, stderr: "cameback: {message}\n" }
}

test "each scan that finds a change adds a dated inventory" with scenarios {
  with_drive("a b c", () => {
    expect scan_after(1) == "No files have changed.\n"
    write("a=2 d")
    remove("b")
    expect scan_after(1) == "Files: 1 added, 1 edited, 1 removed.\n"
    expect output("history club")
      == "2027-03-01  3 added\n2027-03-03  1 added, 1 edited, 1 removed\n"
  })
}

test "only init starts a history, so an unmounted drive isn't scanned" with scenarios {
  with_drive("a", () => {
    write_file("other/a", "a")
    expect run_command("scan other")
      == refusal("this drive has no inventory yet. If it's the right one, run init")
    expect run_command("init club") == refusal("this drive has an inventory already")
    expect run_command("scan nowhere") == refusal("\"nowhere\": no such file or folder")
    expect run_command("scan").exit_code == 2
  })
}

test "a history that's damaged, has a gap or is mixed with another is refused" with scenarios {
  with_drive("a", () => {
    write("b")
    _ = scan_after(1)
    write_file("other/z", "z")
    _ = output("init other")

    path = "club/.cameback/history/00000000"
    saved = read_file_bytes(path) else panic("init saved it")
    var blamed = 0
    match each("flipped", "cut", "missing", "foreign") {
      "flipped" => write_file(path, saved[..saved.size - 1] + [saved[saved.size - 1] ^ 1])
      "cut" => write_file(path, saved[..10])
      "missing" => remove_file(path)
      else => {
        write_file(path, read_file_bytes("other/.cameback/history/00000000") else [])
        blamed = 1
      }
    }

    expect run_command("scan club") == refusal(
      ".cameback/history/0000000{blamed} is missing or damaged, so the history can't be trusted"
    )
  })
}

test "a file that can't be read is reported, and the rest is still recorded" with scenarios {
  with_drive("a", () => {
    write("a=2 b")
    main_host().edit_disk(disk => disk.denied.push("club/a"))
    expect run_command("scan club") == CommandResult {
      exit_code: 1,
      stdout: "Files: 1 added.\n",
      stderr: "cameback: couldn't read a: access is denied\n",
    }
  })
}

test "an inventory is saved whole or not at all" with scenarios {
  with_drive("a b", () => {
    remove("a")
    check_all_or_nothing("scan club", reads: ["history club"])
  })
}

test "a flood is dated, and told from the work that came with it" with scenarios {
  with_drive("rules=1", () => {
    write("p/a p/b p/c")
    _ = scan_after(10)
    remove("p/a p/b p/c")
    write("rules=2")
    _ = scan_after(100)

    wait(24h * 800)
    write("p/a p/b p/c=edited p/new rules=1")
    heading = """
      A stale copy brought back 3 files on 2029-08-27 at 09:00.
        It resembles the drive from 2027-03-11 until 2027-06-19 (3 of 3 match).
        The copy is probably 2.1 years to 2.4 years old.

      """

    expect scan_after(1) == heading + """
      kept: p/c (edited)
      kept: p/new (new)
      overwritten: rules (an older version replaced that of 2027-03-11)
      Files: 2 added, 3 came back.

      """

    expect output("history club").ends_with(heading)
  })
}

test "a file that comes back alone is left in place" with scenarios {
  with_drive("a b c", () => {
    remove("a b c")
    _ = scan_after(1)
    write("a")
    expect scan_after(1) == "kept: a (came back, but not in a flood)\nFiles: 1 came back.\n"
    expect scan_after(1) == "No files have changed.\n"
    expect read_file("club/a") == "a"
  })
}

test "the options say what makes a flood" with scenarios {
  with_drive("a b", () => {
    remove("a b")
    _ = scan_after(1)
    write("a")
    wait(2h)
    write("b")
    expect run_command("scan club --min-files 0").exit_code == 2
    (options, is_flood) =
      each(("--min-files 2 --gap 3h", true), ("--min-files 2", false), ("--gap 3h", false))
    expect output("scan club {options}").starts_with("A stale copy") == is_flood
  })
}
