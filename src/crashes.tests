// These tests run the real main's scan while things fail, and after a scan that was cut short.
import server/scenarios {
  check_all_or_nothing, current_failure, main_host, read_file, run_command, wait,
}
import ./club {
  DiskKind, delete, on_drive, on_shelves, output, remove_folder, save, scan_after, with_drive,
  with_flood,
}

test "an inventory is saved whole or not at all" with scenarios {
  with_drive("a b", each(DiskKind.all), () => {
    delete("a")
    check_all_or_nothing("scan club", reads: ["history club"])
  })
}

// Lists the names in order. A power cut in the middle of a rename can leave a file under both of
// its names, so after one, each counts once.
fn sorted_names(names: Str, had_power_cut: Bool) -> Text {
  var files = names.words().filter(name => not name.ends_with("/")).sorted()
  if had_power_cut { files.dedup() }
  files.join(" ")
}

test "whatever fails, no file is lost, and the next scan finishes the work" with scenarios {
  set_time_limit(240s)
  with_flood(each(DiskKind.all), () => {
    save("p/new")
    var errors = ""
    simulate(() => { errors = run_command("scan club").stderr })

    // `simulate` also cuts the power after a failed sync. That only catches a move unfinished if
    // its sync failed again, which ends the scan with a second error.
    had_power_cut = current_failure() is some(:power_loss(_))
      or (errors.starts_with("cameback: couldn't set ") and errors.contains("\ncameback: \"club"))
    expect sorted_names("{on_drive()} {on_shelves()}", had_power_cut) == "p/a p/b p/new p/q/c"

    _ = scan_after(0)
    main_host().power_loss()
    expect on_drive() == "p/ p/new p/q/"
    expect sorted_names(on_shelves(), had_power_cut) == "p/a p/b p/q/c"

    moves = on_shelves().words().count()
    expect output("history club").contains("1 added, {moves} came back, {moves} set aside\n")
    _ = scan_after(1)
    expect on_drive() == "p/ p/new"
  })
}

test "whatever fails as folders are removed, the next scan finishes removing them" with scenarios {
  set_time_limit(240s)
  with_flood(each(DiskKind.all), () => {
    _ = scan_after(0)
    wait(1h)
    simulate(() => { _ = run_command("scan club") })
    expect scan_after(0) == "No files have changed.\n"
    main_host().power_loss()
    expect on_drive() == "" and on_shelves() == "p/a p/b p/q/c"
  })
}

test "whatever fails, list and a dry run know which files were moved" with scenarios {
  set_time_limit(240s)
  with_flood(each(DiskKind.all), () => {
    simulate(() => { _ = run_command("scan club") })
    shelved = on_shelves()
    paths = output("list club").lines().map(line => copy line.trim_prefix("set aside: ").cut(' ').0)
    expect paths.join(" ") == shelved
    expect not output("scan club --dry-run").contains("removed")
  })
}

test "whatever fails in a scan, it or the next tells me of an overwrite" with scenarios {
  set_time_limit(240s)
  with_drive("rules=1", each(DiskKind.all), () => {
    save("rules=2")
    _ = scan_after(1)
    save("rules=1", each(club.Saving.all))
    var printed = ""
    simulate(() => { printed = run_command("scan club").stdout })
    printed.add(scan_after(0))
    expect printed.contains("overwritten: rules (")
  })
}

// Runs a scan that records the flood, and can't move anything.
fn record_flood_only() {
  main_host().edit_disk(disk => disk.denied.push("club/.cameback/set-aside"))
  expect run_command("scan club").exit_code == 1
  main_host().edit_disk(disk => disk.denied.clear())
}

test "list and a dry run know of a file that a scan moved just before it was killed"
    with scenarios {
  with_flood(:no_identities, () => {
    record_flood_only()
    club.move("club/p/a", "club/.cameback/set-aside/2027-03-03-2/p/a")
    if each(true, false) {
      expect output("list club") == "set aside: p/a (in .cameback/set-aside/2027-03-03-2)\n"
    } else {
      expect output("scan club --dry-run") == """
        would set aside: p/a (deleted on 2027-03-02)
        would set aside: p/b (deleted on 2027-03-02)
        would set aside: p/q/c (deleted on 2027-03-02)
        No files have changed.

        """
    }
  })
}

test "an edit that a crash left on a shelf goes back, beside any newer file" with scenarios {
  with_flood(:no_identities, () => {
    record_flood_only()
    delete("p/a")
    save(".cameback/set-aside/2027-03-03-2/p/a=edited")
    if each(true, false) {
      _ = scan_after(1)
      expect on_drive() == "p/ p/a=edited"
    } else {
      save("p/a=newer")
      wait(1h)
      expect run_command("scan club").stderr
        == "cameback: p/a was saved twice as it moved. One version is p/a.rescued-3\n"
      expect on_drive() == "p/ p/a=newer p/a.rescued-3=edited"
    }

    expect on_shelves() == "p/b p/q/c"
  })
}

test "an edit goes back beside a newer file, however long its name is" with scenarios {
  name = each("n".repeat(245), "n".repeat(246), "n".repeat(255), "€".repeat(85))
  with_drive("p/{name}=1 p/b p/c", :no_identities, () => {
    remove_folder("p")
    _ = scan_after(1)
    wait(24h)
    save("p/{name}=1 p/b p/c")
    record_flood_only()
    save(".cameback/set-aside/2027-03-03-2/p/{name}=edited p/{name}=newer", :in_place)
    expect run_command("scan club").stderr.contains("was saved twice as it moved")
    _ = scan_after(0)
    expect on_drive().contains(".rescued-3=edited") and on_shelves() == "p/b p/c"
    expect read_file("club/p/{name}") == "newer"
  })
}
