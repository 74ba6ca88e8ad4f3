// These tests run the real main on a drive that has a limit on the spares' total.
import server/scenarios { run_command, start_command, wait }
import ./club { in_spares, output, refusal, save, scan_after, with_identities, with_protected }

const one_without = "No room for the spares of 1 file.\n"

test "files get room before earlier versions, and a spare comes back once there's room"
    with scenarios {
  scenarios.run(club.main_with_identities, autostart: false, () => {
    for (path, text) in [("a", "aaa"), ("copy", "aaa"), ("b", "bbbbb"), ("film", "film film")] {
      scenarios.write_file("club/{path}", "{text}\n")
    }

    expect output("init club") == "Files: 4 added.\n"
    expect output("protect club --max-total 19") == "Files: 3 protected.\n" + one_without
    expect output("protect club --max-total 20") == "Files: 4 protected.\n"

    scenarios.write_file("club/b", "BBBBBBB\n")
    expect output("scan club") == "Files: 1 edited.\n" + one_without
    expect output("recover club b") == "recovered: b (as recovered-1-b)\n"
    expect scenarios.read_file("club/recovered-1-b") == "bbbbb\n"

    scenarios.write_file("club/b", "b3\n")
    expect output("scan club") == "Files: 1 added, 1 edited.\n" + one_without
    expect run_command("recover club b") == refusal("no spare of b")
    expect output("protect club") == "Files: 5 protected.\n"
  })
}

test "the line counts files, but not those that are too large" with scenarios {
  with_identities("a=one b=four c=four d=eleven empty=", () => {
    expect output("protect club --max-size 5 --max-total 6")
      == "Files: 2 protected, 1 too large.\nNo room for the spares of 2 files.\n"
    expect scan_after(0) == "No files have changed.\nNo room for the spares of 2 files.\n"
    expect output("protect club --max-total 0")
      == "Files: 1 protected.\nNo room for the spares of 4 files.\n"
    expect run_command("protect club --max-total -1").exit_code == 2
  })
}

test "watch keeps to the limit, and neither it nor a dry run prints the line" with scenarios {
  with_protected("a=four", "--max-total 4", () => {
    save("b=one")
    expect output("scan club --dry-run") == "Files: 1 added.\n" and in_spares() == "four"
    watcher = start_command("watch club")
    wait(1s)
    expect in_spares() == "one" and watcher.stdout() == "" and watcher.stderr() == ""

    club.delete("b")
    wait(5m)
    expect in_spares() == "four"
  })
}

test "protect only deletes an expired or too large spare for lack of room, and those go first"
    with scenarios {
  with_protected("a=one b=two c=eleven", "", () => {
    for files in ["a=1", "b=2"] {
      save(files)
      _ = scan_after(1)
    }

    (total, kept) = each((14, "1 2 eleven one two"), (13, "1 2 one two"), (7, "1 2 two"))
    expect output("protect club --max-size 5 --hold 36h --max-total {total}")
      == "Files: 2 protected, 1 too large.\n"
    expect in_spares() == kept
    wait(24h)
    _ = output("protect club --max-size 5 --hold 36h --max-total {total}")
    expect in_spares() == kept
    expect scan_after(0) == "No files have changed.\n" and in_spares() == "1 2 two"
  })
}

test "an open loss keeps its spare, which takes its room first" with scenarios {
  with_protected("rules=one", "--max-total 8", () => {
    save("rules=newer")
    _ = scan_after(0)
    save("rules=one a=1")
    expect scan_after(1).ends_with("Files: 1 added, 1 came back.\n" + one_without)
    expect in_spares() == "1 newer"

    expect output("protect club --max-total 4")
      == "Files: 0 protected.\nNo room for the spares of 2 files.\n"
    _ = scan_after(100)
    expect in_spares() == "newer"
    if each(true, false) {
      _ = output("dismiss club rules")
      expect scan_after(0) == "No files have changed.\n" and in_spares() == "1 one"
    } else {
      expect output("recover club rules") == "recovered: rules\n"
      expect scan_after(0) == "Files: 1 edited.\n" + one_without and in_spares() == "1"
    }
  })
}

test "so does an overwrite that no scan has found yet, but not an edit or a deletion"
    with scenarios {
  with_protected("a=1 rules=one", "", () => {
    save("rules=newer")
    _ = scan_after(0)
    (text, kept) = each(("one", "newer"), ("edit", "1 one"), ("", "1 one"))
    if text == "" { club.delete("rules") } else { save("rules={text}") }
    expect output("protect club --max-total 5").ends_with(one_without) and in_spares() == kept
  })
}
