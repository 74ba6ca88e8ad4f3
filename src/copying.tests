// These tests run the real main while a copy is under way.
import io
import sim
import system
import server/scenarios { CommandResult, main_host, start_command, wait }
import ./club {
  at_each_file_operation, on_drive, on_shelves, output, remove_folder, save, scan_after, with_drive,
  with_machine,
}
import ./drive_paths

// Copies a file as `cp` does, which fails if its folder has gone.
fn copy_in(path: Str) -> Bool {
  main_host().run_function(() => {
    io.save(system.any_path("club/{path}"), path) catch _ { return false }
    true
  })
}

// Runs a scene just after a scan has set aside all that was in the revived folder plans.
fn with_emptied_folder(scene: fn()) {
  with_drive("plans/a plans/b plans/c rules", :identities, () => {
    remove_folder("plans")
    _ = scan_after(1)
    save("plans/a plans/b plans/c")
    _ = output("scan club --gap 2s")
    expect on_shelves() == "plans/a plans/b plans/c"
    scene()
  })
}

test "an emptied folder stays until the gap has passed, and then any real scan removes it"
    with scenarios {
  with_emptied_folder(() => {
    expect on_drive() == "plans/ rules"
    wait(3s)
    expect output("scan club --gap 2s --dry-run") == "No files have changed.\n"
    expect on_drive() == "plans/ rules"
    expect output("scan club --gap 2s") == "No files have changed.\n"
    expect on_drive() == "rules"
  })
}

test "a slow scan leaves an emptied folder, if the gap only passes after that scan began"
    with scenarios {
  with_emptied_folder(() => {
    (_, pause) = sim.pause_at_file_operation(
      each(5..=15),  // The first few read the time zone, before the scan begins.
      1m,
      () => output("scan club --gap 2s"),
      _ => wait(5s),
    )
    expect pause is not none and on_drive() == "plans/ rules"
  })
}

test "a new plan that's copied into an emptied folder after the scan arrives, and stays"
    with scenarios {
  with_emptied_folder(() => {
    expect copy_in("plans/station")
    for _ in 0..3 {
      wait(1500ms)
      _ = output("scan club --gap 2s")
      expect on_drive() == "plans/ plans/station rules"
    }
  })
}

table Plan | path: Str {
  a        | "p/a"
  b        | "p/b"
  c        | "p/q/c"
  d        | "p/q/d"
  e        | "r/s/e"
  f        | "r/s/f"
}

type Minutes = Int where 0 <= it < 30

// A plan is copied, and so much time passes. Then a scan may run.
data Turn { plan: Plan, pause: Minutes, is_scanned: Bool }

// The second copy may find the folders of the first still there.
test "no scan removes a folder before the gap has passed since a copy's last file" (
  copies: [[Turn; 5]; 2],
) with scenarios {
  set_time_limit(240s)
  with_drive(Plan.all.map(plan => plan.path).join(" "), :identities, () => {
    for folder in ["p", "r"] { remove_folder(folder) }
    _ = scan_after(1)
    for turns in copies {
      var folders = Set<Text>(), copied = Set<Plan>()
      for turn in turns {
        if copied.has(turn.plan) { continue }
        copied.add(turn.plan)
        folders.add("{drive_paths.parent(turn.plan.path)}/")
        save(turn.plan.path)
        wait(1m * turn.pause)
        if turn.is_scanned { _ = output("scan club --min-files 1") }
        for folder in folders { expect on_drive().words().has(folder) }
      }

      _ = output("scan club --min-files 1")
      for folder in folders { expect on_drive().words().has(folder) }
      wait(31m)
    }

    _ = scan_after(0)
    expect on_drive() == ""
  })
}

// Opens a file for writing, and empties it. It's open until the result is dropped.
fn begin_writing(path: Str) -> io.File {
  main_host().run_function(() => {
    file = io.open_to_write(system.any_path("club/{path}")) catch e { panic("{e}") }
    file.resize(0) catch e { panic("{e}") }
    file
  })
}

fn append(file: io.File, text: Str) {
  main_host().run_function(() => file.add(text) catch e { panic("{e}") })
}

// Writes the rest, and closes the file.
fn finish(take file: io.File, text: Str) { append(file, text) }

test "a file that's half written is passed over in silence" with scenarios {
  with_drive("rules=first-second", :identities, () => {
    file = begin_writing("rules")
    append(file, "first-")
    expect scan_after(0) == "No files have changed.\n"

    (rest, told) = each(("second", "No files have changed.\n"), ("other", "Files: 1 edited.\n"))
    finish(file, rest)
    expect scan_after(0) == told
  })
}

test "only a file that's open, just changed and has new contents is passed over" with scenarios {
  with_drive("rules=1", :identities, () => {
    save("rules=2")
    _ = scan_after(1)
    (text, idle, is_open) = (each("1", "3"), each(0s, 59s, 61s), each(true, false))
    var file: io.File? = begin_writing("rules")
    if file is some(open) { append(open, text) }
    if not is_open { file = none }
    wait(idle)

    is_passed_over = is_open and idle < 1m and text == "3"
    expect (output("scan club") == "No files have changed.\n") == is_passed_over
    _ = take file
  })
}

test "init passes over a file that's half written" with scenarios {
  with_machine(:no_identities, () => {
    save("a")
    file = begin_writing("rules")
    append(file, "first-")
    expect output("init club") == "Files: 1 added.\n"
    finish(file, "second")
    expect scan_after(0) == "Files: 1 added.\n"
  })
}

test "a flood's file that was waiting is passed over, once somebody begins to edit it"
    with scenarios {
  with_drive("a b c", :identities, () => {
    club.delete("a b c")
    _ = scan_after(1)
    save("b c")
    file = begin_writing("a")
    append(file, "a")
    expect scan_after(0).contains("waiting: a ")

    append(file, "-first")
    expect output(each("scan club", "scan club --dry-run")) == "No files have changed.\n"
    finish(file, "-second")
    expect scan_after(0) == "Files: 1 edited.\n" and on_drive() == "a=a-first-second"
  })
}

type Stage = begins | goes_on | ends | is_dated

// Scans while rules is written over with "123". Ten seconds in, that `stage` of the writing comes.
fn scan_while_writing(stage: Stage) -> CommandResult {
  early = if stage == :begins { none } else { some(begin_writing("rules")) }
  if stage == :is_dated and early is some(open) { append(open, "123") }
  scan = start_command("scan club")
  wait(10s)
  var file: io.File? = early else begin_writing("rules")
  if stage == :is_dated {
    // This is how `cp -p` ends.
    club.set_date("rules", "1970-01-01")
    file = none
  }

  if file is some(open) { append(open, "1") }
  if stage == :ends and file.take() is some(open) { finish(open, "23") }

  exit_code = scan.wait_for_exit(1m) else panic("the scan ends")
  if file.take() is some(open) { finish(open, "23") }
  CommandResult { exit_code, stdout: scan.stdout(), stderr: scan.stderr() }
}

test "half a file is never a version, at whatever moment of a scan it's written to" with scenarios {
  with_drive("rules=123", :identities, () => {
    stage = each(Stage.all)
    (scan, _) = at_each_file_operation(80, () => scan_while_writing(stage), () => wait(20s))
    expect scan == CommandResult { stdout: "No files have changed.\n" }
    expect scan_after(0) == "No files have changed.\n"
  })
}
