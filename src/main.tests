// These tests run the real main on a simulated machine, whose drive is the folder club.
import server/scenarios {
  CommandResult, check_all_or_nothing, check_concurrent, current_failure, main_host, read_file,
  read_file_bytes, remove_file, run_command, wait, write_file,
}
import ./club {
  DiskKind, at_each_file_operation, clear_up, delete, on_drive, on_shelves, output, refusal,
  remove_folder, save, scan_after, with_drive, with_flood, with_machine,
}

test "each scan that finds a change adds a dated inventory" with scenarios {
  with_drive("a b c", :no_identities, () => {
    expect scan_after(1) == "No files have changed.\n"
    save("a=2 d", :in_place)
    delete("b")
    expect scan_after(1) == "Files: 1 added, 1 edited, 1 removed.\n"
    expect output("history club")
      == "2027-03-01  3 added\n2027-03-03  1 added, 1 edited, 1 removed\n"
  })
}

test "only init starts a history, so an unmounted drive isn't scanned" with scenarios {
  with_drive("a", :no_identities, () => {
    write_file("other/a", "a")
    expect run_command("scan other")
      == refusal("this drive has no inventory yet. If it's the right one, run init")
    expect run_command("init club") == refusal("this drive has an inventory already")
    expect run_command("scan nowhere") == refusal("\"nowhere\": no such file or folder")
    expect run_command("scan").exit_code == 2
  })
}

test "a first session is refused where it goes wrong, and marks each named file once"
    with scenarios {
  with_machine(:no_identities, () => {
    save("rules=v1 notes=n plans/yard=yard")
    expect run_command("scan club")
      == refusal("this drive has no inventory yet. If it's the right one, run init")
    expect output("init club") == "Files: 3 added.\n"
    expect run_command("init club") == refusal("this drive has an inventory already")

    save("rules=v1", :in_place)
    expect output("scan club") == "No files have changed.\n"
    misused = run_command("scan club --min-files 0")
    expect misused.exit_code == 2 and misused.stdout == ""

    mistyped = run_command("keep club notes typo")
    expect mistyped.exit_code == 1 and mistyped.stdout == "" and mistyped.stderr.contains("typo")
    expect output("keep club rules ./plans//yard rules") == "marked: rules\nmarked: plans/yard\n"
    expect output("list club") == "marked: plans/yard\nmarked: rules\n"
  })
}

test "a history that's damaged, has a gap or is mixed with another is refused" with scenarios {
  with_drive("a", :no_identities, () => {
    save("b")
    _ = scan_after(1)
    write_file("other/z", "z")
    _ = output("init other")

    path = "club/.cameback/history/00000000"
    saved = read_file_bytes(path) else panic("init saved it")
    var blamed = 0
    match each("flipped", "cut", "missing", "foreign") {
      "flipped" => write_file(path, saved[..saved.size - 1] + [saved[saved.size - 1] ^ 1])
      "cut" => write_file(path, saved[..10])
      "missing" => remove_file(path)
      else => {
        write_file(path, read_file_bytes("other/.cameback/history/00000000") else [])
        blamed = 1
      }
    }

    expect run_command("scan club") == refusal(
      ".cameback/history/0000000{blamed} is missing or damaged, so the history can't be trusted"
    )
  })
}

test "a file that can't be read is reported, and the rest is still recorded" with scenarios {
  with_drive("a", :no_identities, () => {
    save("a=2 b", :in_place)
    main_host().edit_disk(disk => disk.denied.push("club/a"))
    expect run_command("scan club") == CommandResult {
      exit_code: 1,
      stdout: "Files: 1 added.\n",
      stderr: "cameback: couldn't read a: access is denied\n",
    }
  })
}

test "an inventory is saved whole or not at all" with scenarios {
  with_drive("a b", each(DiskKind.all), () => {
    delete("a")
    check_all_or_nothing("scan club", reads: ["history club"])
  })
}

test "a flood is dated, and told from the work that came with it" with scenarios {
  with_drive("rules=1", :no_identities, () => {
    save("p/a p/b p/c")
    _ = scan_after(10)
    delete("p/a p/b p/c")
    save("rules=2", :in_place)
    _ = scan_after(100)

    wait(24h * 800)
    save("p/a p/b p/c=edited p/new rules=1", :in_place)
    heading = """
      A stale copy brought back 3 files on 2029-08-27 at 09:00.
        It resembles the drive from 2027-03-11 until 2027-06-19 (3 of 3 match).
        The copy is probably 2.1 years to 2.4 years old.

      """

    expect scan_after(1) == heading + """
      kept: p/c (edited)
      kept: p/new (new)
      overwritten: rules (an older version replaced that of 2027-03-11)
      set aside: p/a (deleted on 2027-06-19)
      set aside: p/b (deleted on 2027-06-19)
      Files: 2 added, 3 came back, 2 set aside.

      """

    expect output("history club").ends_with(heading)
    expect on_drive() == "p/ p/c=edited p/new rules=1" and on_shelves() == "p/a p/b"
  })
}

test "an overwrite is reported even if a scan saw the old copy under a temporary name"
    with scenarios {
  with_drive("rules=1", :no_identities, () => {
    save("rules=2", :in_place)
    _ = scan_after(1)
    save("rules.part=1")
    _ = scan_after(1)
    delete("rules.part")
    save("rules=1", :in_place)
    expect scan_after(1) == """
      kept: rules (moved back, and not copied)
      overwritten: rules (an older version replaced that of 2027-03-01)
      Files: 1 removed, 1 came back.

      """
  })
}

test "a file that comes back alone is left in place" with scenarios {
  with_drive("a b c", :no_identities, () => {
    delete("a b c")
    _ = scan_after(1)
    save("a")
    expect scan_after(1) == "kept: a (came back, but not in a flood)\nFiles: 1 came back.\n"
    expect scan_after(1) == "No files have changed.\n"
    expect read_file("club/a") == "a"
  })
}

test "two lock files and one restore aren't a flood" with scenarios {
  with_drive("plans/a plans/b plans/c rules .lock= ~$rules=Anna", :no_identities, () => {
    delete(".lock ~$rules plans/a")
    _ = scan_after(1)
    save(".lock= ~$rules=Anna plans/a")
    expect scan_after(0) == """
      kept: .lock (came back, but not in a flood)
      kept: plans/a (came back, but not in a flood)
      kept: ~$rules (came back, but not in a flood)
      Files: 3 came back.

      """
  })
}

test "lock files that come with a real flood are set aside, and not counted" with scenarios {
  with_drive("plans/a plans/b plans/c rules .lock= ~$rules=Anna", :no_identities, () => {
    delete(".lock ~$rules")
    remove_folder("plans")
    _ = scan_after(1)
    save(".lock= ~$rules=Anna plans/a plans/b plans/c")
    printed = scan_after(0)
    expect printed.contains("brought back 3 files") and printed.contains("(3 of 3 match)")
    expect printed.ends_with("Files: 5 came back, 5 set aside.\n")
  })
}

test "lock files and empty files are added, edited and marked like any others" with scenarios {
  with_machine(:no_identities, () => {
    save(".lock= ~$yard=Anna yard=v1")
    expect output("init club") == "Files: 3 added.\n"
    save("yard=v2", :in_place)
    expect output("scan club --dry-run") == "Files: 1 edited.\n"
    save("~$yard=Bernd .~lock.yard#=Bernd", :in_place)
    expect output("scan club") == "Files: 1 added, 2 edited.\n"
    save("yard=", :in_place)
    expect output("scan club --min-files 1") == "Files: 1 edited.\n"
    expect output("keep club ~$yard") == "marked: ~$yard\n"
  })
}

test "the options say what makes a flood" with scenarios {
  with_drive("a b", :no_identities, () => {
    delete("a b")
    _ = scan_after(1)
    save("a")
    wait(2h)
    save("b")
    expect run_command("scan club --min-files 0").exit_code == 2
    (options, is_flood) =
      each(("--min-files 2 --gap 3h", true), ("--min-files 2", false), ("--gap 3h", false))
    expect output("scan club {options}").starts_with("A stale copy") == is_flood
  })
}

test "marking a file doesn't lump the day's restores together" with scenarios {
  with_drive("a b c other", :no_identities, () => {
    delete("a b c")
    _ = scan_after(1)
    for path in ["a", "b", "c"] {
      wait(2h)
      save(path)
    }

    wait(2h)
    _ = output("keep club other")
    expect not scan_after(0).contains("A stale copy") and on_drive() == "a b c other"
  })
}

test "a copy's last file is set aside, at whatever moment of a scan it arrives" with scenarios {
  with_drive("p/a p/b p/c p/d", :no_identities, () => {
    delete("p/a p/b p/c p/d")
    _ = scan_after(1)
    wait(24h)
    save("p/a p/b p/c")
    (_, arrival) = at_each_file_operation(300, () => run_command("scan club"), () => save("p/d"))
    if arrival is none { return }

    _ = scan_after(1)
    expect on_drive() == "p/" and on_shelves() == "p/a p/b p/c p/d"
  })
}

test "revived folders go with their files, and so does a second flood" with scenarios {
  with_flood(:no_identities, () => {
    clear_up()
    expect on_drive() == "" and on_shelves() == "p/a p/b p/q/c"
    expect scan_after(1) == "No files have changed.\n"

    save("p/a p/b p/q/c p/new")
    expect scan_after(0).contains("from 2027-03-01 or earlier until 2027-03-02 (3 of 3 match)")
    expect on_drive() == "p/ p/new p/q/" and on_shelves() == "p/a p/a p/b p/b p/q/c p/q/c"

    // The outer folder was spared, so it's the members' own again.
    delete("p/new")
    _ = scan_after(1)
    expect on_drive() == "p/"
  })
}

test "moved files are set aside at their old paths, and the old folder stays" with scenarios {
  with_drive("p/a=1 p/b=2 p/c=3", :no_identities, () => {
    delete("p/a p/b p/c")
    save("q/a=1 q/b=2 q/c=3")
    _ = scan_after(1)
    save("p/a=1 p/b=2 p/c=3")
    expect scan_after(1).contains("set aside: p/a (moved to q/a on 2027-03-02)\n")
    expect on_drive() == "p/ q/ q/a=1 q/b=2 q/c=3"
  })
}

test "the tail of a copy that a scan interrupted is set aside too" with scenarios {
  with_drive("p/a p/b p/c p/d", :no_identities, () => {
    remove_folder("p")
    _ = scan_after(1)
    save("p/a p/b p/c p/d=half")
    _ = scan_after(0)
    save("p/d", :in_place)
    _ = scan_after(1)
    expect on_drive() == "" and on_shelves() == "p/a p/b p/c p/d"
    expect output("history club").count("A stale copy") == 1
  })
}

test "a flood that goes on after its first file was marked is listed once" with scenarios {
  with_drive("a b c d e", :no_identities, () => {
    delete("a b c d e")
    _ = scan_after(1)
    save("a")
    wait(1m)
    save("b c d")
    _ = scan_after(0)
    _ = output("keep club a")
    save("e")
    _ = scan_after(0)
    expect output("history club").count("A stale copy") == 1
  })
}

// Lists the names in order. A power cut in the middle of a rename can leave a file under both of
// its names, so after one, each counts once.
fn sorted_names(names: Str, had_power_cut: Bool) -> Text {
  var files = names.words().filter(name => not name.ends_with("/")).sorted()
  if had_power_cut { files.dedup() }
  files.join(" ")
}

test "whatever fails, no file is lost, and the next scan finishes the work" with scenarios {
  set_time_limit(240s)
  with_flood(each(DiskKind.all), () => {
    save("p/new")
    var errors = ""
    simulate(() => { errors = run_command("scan club").stderr })

    // `simulate` also cuts the power after a failed sync. That only catches a move unfinished if
    // its sync failed again, which ends the scan with a second error.
    had_power_cut = current_failure() is some(:power_loss(_))
      or (errors.starts_with("cameback: couldn't set ") and errors.contains("\ncameback: \"club"))
    expect sorted_names("{on_drive()} {on_shelves()}", had_power_cut) == "p/a p/b p/new p/q/c"

    _ = scan_after(0)
    main_host().power_loss()
    expect on_drive() == "p/ p/new p/q/"
    expect sorted_names(on_shelves(), had_power_cut) == "p/a p/b p/q/c"

    moves = on_shelves().words().count()
    expect output("history club").contains("1 added, {moves} came back, {moves} set aside\n")
    _ = scan_after(1)
    expect on_drive() == "p/ p/new"
  })
}

test "whatever fails as folders are removed, the next scan finishes that too" with scenarios {
  set_time_limit(240s)
  with_flood(each(DiskKind.all), () => {
    _ = scan_after(0)
    wait(1h)
    simulate(() => { _ = run_command("scan club") })
    expect scan_after(0) == "No files have changed.\n"
    main_host().power_loss()
    expect on_drive() == "" and on_shelves() == "p/a p/b p/q/c"
  })
}

test "whatever fails, list and a dry run know which files were moved" with scenarios {
  set_time_limit(240s)
  with_flood(each(DiskKind.all), () => {
    simulate(() => { _ = run_command("scan club") })
    shelved = on_shelves()
    paths = output("list club").lines().map(line => copy line.trim_prefix("set aside: ").cut(' ').0)
    expect paths.join(" ") == shelved
    expect not output("scan club --dry-run").contains("removed")
  })
}

test "whatever fails, that scan or the next tells me of an overwrite" with scenarios {
  set_time_limit(240s)
  with_drive("rules=1", each(DiskKind.all), () => {
    save("rules=2")
    _ = scan_after(1)
    save("rules=1", each(club.Saving.all))
    var printed = ""
    simulate(() => { printed = run_command("scan club").stdout })
    printed.add(scan_after(0))
    expect printed.contains("overwritten: rules (")
  })
}

test "a file that's saved at any moment of a scan stays on the drive" with scenarios {
  with_flood(:no_identities, () => {
    (_, saved) = at_each_file_operation(
      300,
      () => run_command("scan club"),
      () => save("p/a=edited", :in_place),
    )
    if saved is none { return }

    expect read_file("club/p/a") == "edited" and not on_shelves().contains("edited")
    _ = scan_after(0)
    expect read_file("club/p/a") == "edited"
  })
}

test "a scan and another command at once act as if one ran after the other" with scenarios {
  set_time_limit(240s)
  (first, second) =
    each(("scan club", "scan club"), ("scan club", "keep club p/a"), ("keep club p/a", "scan club"))

  with_flood(:no_identities, () => {
    wait(1h)  // So a scan removes the folders too.
    check_concurrent(first, second, reads: ["list club", "history club"])
  })
}

test "a dry run says what the scan then does, and changes nothing" with scenarios {
  with_flood(:no_identities, () => {
    before = (on_drive(), output("history club"))
    preview = output("scan club --dry-run")
    expect (on_drive(), output("history club")) == before
    expect preview.count("would set aside: ") == 3
    expect scan_after(0)
      == preview.replace("would ", "").replace("came back.", "came back, 3 set aside.")
  })
}

// Runs a scan that records the flood, and can't move anything.
fn record_flood_only() {
  main_host().edit_disk(disk => disk.denied.push("club/.cameback/set-aside"))
  expect run_command("scan club").exit_code == 1
  main_host().edit_disk(disk => disk.denied.clear())
}

test "list and a dry run know of a file that a scan moved just before it was killed"
    with scenarios {
  with_flood(:no_identities, () => {
    record_flood_only()
    club.move("club/p/a", "club/.cameback/set-aside/2027-03-03-2/p/a")
    if each(true, false) {
      expect output("list club") == "set aside: p/a (in .cameback/set-aside/2027-03-03-2)\n"
    } else {
      expect output("scan club --dry-run") == """
        would set aside: p/a (deleted on 2027-03-02)
        would set aside: p/b (deleted on 2027-03-02)
        would set aside: p/q/c (deleted on 2027-03-02)
        No files have changed.

        """
    }
  })
}

test "an edit that a crash left on a shelf goes back, beside any newer file" with scenarios {
  with_flood(:no_identities, () => {
    record_flood_only()
    delete("p/a")
    save(".cameback/set-aside/2027-03-03-2/p/a=edited")
    if each(true, false) {
      _ = scan_after(1)
      expect on_drive() == "p/ p/a=edited"
    } else {
      save("p/a=newer")
      wait(1h)
      expect run_command("scan club").stderr
        == "cameback: p/a was saved twice as it moved. One version is p/a.rescued-3\n"
      expect on_drive() == "p/ p/a=newer p/a.rescued-3=edited"
    }

    expect on_shelves() == "p/b p/q/c"
  })
}

test "an edit goes back beside a newer file, however long its name is" with scenarios {
  name = each("n".repeat(245), "n".repeat(246), "n".repeat(255), "€".repeat(85))
  with_drive("p/{name}=1 p/b p/c", :no_identities, () => {
    remove_folder("p")
    _ = scan_after(1)
    wait(24h)
    save("p/{name}=1 p/b p/c")
    record_flood_only()
    save(".cameback/set-aside/2027-03-03-2/p/{name}=edited p/{name}=newer", :in_place)
    expect run_command("scan club").stderr.contains("was saved twice as it moved")
    _ = scan_after(0)
    expect on_drive().contains(".rescued-3=edited") and on_shelves() == "p/b p/c"
    expect read_file("club/p/{name}") == "newer"
  })
}

type Version = one | two | three

// What the spec's rules say of one path, if every comeback is a flood.
data Model {
  there: Version? = none,
  scanned: Version? = none,
  in_use: Set<Version> = Set(),  // the versions since the last deletion
  discarded: Set<Version> = Set(),
  aside: List<Version> = [],
  is_marked: Bool = false,
}

fn Model.scan(edit self) {
  if @there is some(version) {
    if @discarded.has(version) and not @is_marked {
      @aside.push(version)
      @there = none
    } else {
      @in_use.add(version)
    }
  } else if @scanned is not none {
    @discarded.add_all(@in_use)
    @in_use = Set()
  }

  @scanned = @there
}

test "the drive and the shelves match a simple model" (steps: [(Version?, Bool); 12], keep_at: u8)
    with scenarios {
  with_drive("a=one", :no_identities, () => {
    var model = Model { there: :one }
    model.scan()
    for at, (saved, is_scanned) in steps {
      if saved is some(version) { save("a={version.name}", :in_place) } else { delete("a") }
      model.there = saved
      if at == keep_at % 24 {
        _ = output("keep club a")
        model.is_marked = true
        if model.there is none { model.there = model.aside.pop() }
      }

      if is_scanned {
        _ = output("scan club --min-files 1")
        model.scan()
      }

      expect read_file("club/a") == model.there.map(version => version.name)
      expect on_shelves() == model.aside.map(version => "a={version.name}").sorted().join(" ")
    }
  })
}
