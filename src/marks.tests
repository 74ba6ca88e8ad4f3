// These tests run the real main's keep.
import file_details
import io
import server/scenarios { main_host, read_file_bytes, run_command, wait, write_file }
import ./club {
  DiskKind, clear_up, delete, on_drive, on_shelves, output, refusal, save, scan_after, with_drive,
  with_flood,
}

test "a marked file is put back, and is never questioned again" with scenarios {
  with_flood(:no_identities, () => {
    clear_up()
    expect output("keep club p/a") == "marked: p/a\nput back: p/a\n"
    expect output("list club") == """
      marked: p/a
      set aside: p/b (in .cameback/set-aside/2027-03-03-2)
      set aside: p/q/c (in .cameback/set-aside/2027-03-03-2)

      """

    expect not scan_after(0).contains("p/a") and on_drive() == "p/ p/a"

    // Not even after it's deleted again, and comes back in another flood.
    delete("p/a")
    _ = scan_after(1)
    save("p/a p/b p/q/c")
    wait(24h)
    expect not output("scan club --min-files 1").contains("p/a") and on_drive() == "p/ p/a"
  })
}

test "a restored folder can be marked before the scan or after it" with scenarios {
  with_flood(:no_identities, () => {
    save("p/new")
    match each("before", "after", "long after") {
      "after" => _ = scan_after(0)
      "long after" => clear_up()
      else => {}
    }

    _ = output("keep club p/")
    expect not scan_after(1).contains("set aside")
    expect on_drive() == "p/ p/a p/b p/new p/q/ p/q/c"
    expect output("list club") == "marked: p/a\nmarked: p/b\nmarked: p/q/c\n"
  })
}

test "a file can be marked before it's restored, and then doesn't count toward a flood"
    with scenarios {
  with_drive("a b c", :no_identities, () => {
    delete("a b c")
    _ = scan_after(1)
    expect output("keep club a") == "marked: a\n"
    save("a b c")
    expect not scan_after(1).contains("A stale copy") and on_drive() == "a b c"
  })
}

test "putting a file back doesn't overwrite new work" with scenarios {
  with_flood(:no_identities, () => {
    clear_up()
    save("p/a=new")
    expect output("keep club p/a")
      == "marked: p/a\nstill aside: .cameback/set-aside/2027-03-03-2/p/a (its path is in use)\n"
    expect on_drive() == "p/ p/a=new" and on_shelves() == "p/a p/b p/q/c"
  })
}

fn give_to_members(folder: Path) {
  main_host().run_function(() => {
    file_details.chown(folder, 1001, 50) catch e { panic("{e}") }
    file_details.chmod(folder, 0o2770) catch e { panic("{e}") }
    io.sync(folder) catch e { panic("{e}") }
  })
}

fn is_given_to_members(folder: Path) -> Bool {
  made = main_host().run_function(() => file_details.metadata(folder, false) catch _ { none })
  made?.user == 1001 and made?.group == 50 and made?.mode == 0o2770
}

test "a folder that's made again has its old owner and mode" with scenarios {
  with_flood(:no_identities, () => {
    give_to_members("club/p/q")
    clear_up()
    _ = output("keep club p")
    expect is_given_to_members("club/p/q")
  })
}

test "a folder gets its old owner and mode even if a scan was killed just after making its shelf"
    with scenarios {
  with_flood(:no_identities, () => {
    give_to_members("club/p/q")
    main_host().run_function(() => {
      io.make_folders("club/.cameback/set-aside/2027-03-03-2/p/q") catch e { panic("{e}") }
    })

    clear_up()
    _ = output("keep club p")
    expect is_given_to_members("club/p/q")
  })
}

test "keep doesn't hand over a folder that was given the name of its draft" with scenarios {
  with_flood(:no_identities, () => {
    give_to_members("club/p")
    clear_up()
    save(".cameback-new/secret")
    expect run_command("keep club p/a").exit_code == 1
    expect on_drive() == ".cameback-new/ .cameback-new/secret"
    expect not is_given_to_members("club/.cameback-new")
  })
}

test "one path that isn't understood stops keep" with scenarios {
  with_flood(:no_identities, () => {
    clear_up()
    wrong = each("p/typo", "../p/a", "/elsewhere")
    expect run_command("keep club p/a {wrong}") == refusal(
      "{wrong} is neither a file that the drive has had, nor a folder with files that came back."
        + " Paths start at the top of the drive"
    )

    expect on_drive() == "" and not output("list club").contains("marked")
  })
}

test "keep refuses what's in the program's own folder" with scenarios {
  with_flood(:no_identities, () => {
    clear_up()
    wrong = each(
      ".cameback/history/00000000",
      "/here/club/.cameback/history/00000000",
      "./.cameback//set-aside/2027-03-03-2/p/a",
      ".cameback",
    )

    ended = run_command("keep club {wrong}")
    expect ended.exit_code == 1 and ended.stdout == "" and ended.stderr.contains(".cameback")
    expect not output("list club").contains("marked")
  })
}

test "an old copy of the program's own folder doesn't undo a mark" with scenarios {
  with_flood(:no_identities, () => {
    paths = [0, 1].map(number => "club/.cameback/history/0000000{number}")
    copies = paths.map(path => read_file_bytes(path) else panic("it was saved"))
    _ = output("keep club p")
    for at, path in paths { write_file(path, copies[at]) }
    _ = scan_after(0)
    expect on_drive() == "p/ p/a p/b p/q/ p/q/c"
  })
}

test "whatever fails in a scan or in keep, keep brings everything back" with scenarios {
  set_time_limit(240s)
  with_flood(each(DiskKind.all), () => {
    give_to_members("club/p")
    give_to_members("club/p/q")
    if each(true, false) {
      wait(1h)  // So this scan removes the folders too.
      simulate(() => { _ = run_command("scan club") })
    } else {
      clear_up()
      simulate(() => { _ = run_command("keep club p") })
    }

    _ = output("keep club p")
    main_host().power_loss()
    _ = scan_after(0)
    expect on_drive() == "p/ p/a p/b p/q/ p/q/c"
    expect is_given_to_members("club/p") and is_given_to_members("club/p/q")
  })
}
