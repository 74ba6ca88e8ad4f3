// These tests run the real main's recover while members save files, and while things fail.
import io
import server/scenarios { check_concurrent, main_host, read_file, run_command, start_command, wait }
import ./club {
  DiskKind, at_each_file_operation, on_drive, on_shelves, output, replaced, save, scan_after,
  with_drive,
}

// Runs a scene with three losses. One's path has the stale copy, one's is empty, and one's has
// been edited since.
fn with_three_losses(scene: fn()) {
  with_drive("p/a p/b p/c", each(DiskKind.all), () => {
    _ = output("protect club --hold 0s")
    for files in ["p/a=A p/b=B p/c=C", "p/a p/b p/c", "p/c=mine"] {
      save(files)
      _ = scan_after(1)
    }

    club.delete("p/b")
    _ = scan_after(1)
    scene()
  })
}

const all_recovered = "p/ p/a=A p/b=B p/c=mine p/recovered-1-c=C"

fn texts(files: Str) -> Text {
  files.words().filter_map(word => copy try word.cut('=').1).sorted().join(" ")
}

test "a file that's saved at any moment of a recovery stays at its path" with scenarios {
  set_time_limit(240s)
  with_three_losses(() => {
    (path, saving) = each(
      ("p/a", club.Saving.in_place),
      ("p/a", club.Saving.as_new_file),
      ("p/b", club.Saving.as_new_file),
      ("p/recovered-1-c", club.Saving.as_new_file),
    )

    (ended, pause) = at_each_file_operation(
      400,
      () => run_command("recover club p"),
      () => {
        had = read_file("club/{path}")
        save("{path}=saved", saving)
        had
      },
    )

    had = pause else return

    expect ended.exit_code == 0 and ended.stdout.count("recovered: ") == 3
    expect read_file("club/{path}") == "saved" and replaced() is "" | "p/a"

    // Only the member's own save can have done away with a version.
    expect texts(on_drive())
      == ["A", "B", "C", "mine", "saved"].filter(text => had != text).join(" ")
    expect not output("list club").contains("lost") and not scan_after(0).contains("came back")
  })
}

test "a file that's opened at any moment of a recovery, and written to afterward, stays at its path"
    with scenarios {
  set_time_limit(240s)
  with_three_losses(() => {
    (_, opened) = at_each_file_operation(
      300,
      () => output("recover club p/a"),
      () => {
        main_host().run_function(() => io.open_to_write("club/p/a") catch e { panic("{e}") })
      },
    )

    file = opened else return
    main_host().run_function(() => file.add("+") catch e { panic("{e}") })
    expect read_file("club/p/a")?.ends_with("+") == true and replaced() is "" | "p/a"
  })
}

test "whatever fails, nothing is destroyed, and running recover again finishes the work"
    with scenarios {
  set_time_limit(240s)
  with_three_losses(() => {
    var printed = ""
    simulate(() => { printed = run_command("recover club .").stdout })
    expect "{on_drive()} {replaced()}".words().has("p/a") and read_file("club/p/c") == "mine"

    is_scanned = each(true, false)
    if is_scanned {
      for told in [output("scan club --dry-run"), scan_after(0)] {
        expect not told.contains("removed") and not told.contains("came back")
      }
    }

    if output("list club").contains("lost") { printed.add(output("recover club .")) }
    main_host().power_loss()
    expect on_drive() == all_recovered and on_shelves() == ""
    expect Set.of(replaced().words().list()).keys() == ["p/a"]
    if not is_scanned {
      expect printed.contains("recovered: p/a\n") and printed.contains("(as p/recovered-1-c)\n")
      expect scan_after(0) == "Files: 2 added, 1 edited.\n"
    }

    expect not output("list club").contains("lost")
  })
}

test "after a recovery that was cut short, a dry run says what the scan then does" with scenarios {
  set_time_limit(240s)
  with_three_losses(() => {
    // `simulate` would also cut the power between the two, which changes what there is to find.
    simulate(except: [:power_loss], () => { _ = run_command("recover club .") })
    preview = output("scan club --dry-run")
    expect scan_after(0) == preview
  })
}

test "a named file isn't recovered twice if the first run was cut short" with scenarios {
  set_time_limit(240s)
  with_drive("a=one", each(DiskKind.all), () => {
    _ = output("protect club")
    save("a=two")
    _ = scan_after(1)

    var printed = ""
    simulate(() => { printed = run_command("recover club a").stdout })
    if printed == "" { printed = output("recover club a") }
    expect printed == "recovered: a (as recovered-1-a)\n"
    expect on_drive() == "a=two recovered-1-a=one"
  })
}

test "whatever fails in the scan that finds an overwrite, the version can be recovered"
    with scenarios {
  set_time_limit(240s)
  with_drive("a=one", each(DiskKind.all), () => {
    _ = output("protect club")
    save("a=two")
    _ = scan_after(1)
    _ = output("protect club --max-size 0 --hold 0s")
    save("a=one")
    simulate(() => { _ = run_command("scan club") })
    _ = scan_after(1)
    expect output("recover club .") == "recovered: a\n" and on_drive() == "a=two"
  })
}

test "recover and another command at once act as if one ran after the other" with scenarios {
  set_time_limit(240s)
  (first, second) = each(
    ("recover club p", "scan club"),
    ("scan club", "recover club p"),
    ("recover club p", "recover club p"),
    ("recover club p", "dismiss club p/a"),
    ("protect club", "recover club p"),
  )

  with_three_losses(() => check_concurrent(first, second, reads: ["list club", "history club"]))
}

test "watch stores spares, and takes no recovered file for a stale copy" with scenarios {
  with_three_losses(() => {
    watcher = start_command("watch club")
    wait(1s)
    _ = output("recover club .")
    save("new=work")
    wait(5m)
    expect on_drive() == "new=work {all_recovered}" and club.in_spares() == "A B C mine work"
    expect watcher.stdout() == "" and watcher.stderr() == ""
  })
}
