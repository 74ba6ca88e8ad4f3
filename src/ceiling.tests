// These tests run the real main on a drive that has a limit on the spares' total.
import io
import system
import server/scenarios { check_concurrent, main_host, run_command, start_command, wait }
import ./club {
  at_each_file_operation, in_spares, output, refusal, save, scan_after, with_drive, with_machine,
  with_protected,
}

const one_without = "No room for the spares of 1 file.\n"

test "files get room before earlier versions, and a spare comes back once there's room"
    with scenarios {
  with_machine(:identities, () => {
    for (path, text) in [("a", "aaa"), ("copy", "aaa"), ("b", "bbbbb"), ("film", "film film")] {
      scenarios.write_file("club/{path}", "{text}\n")
    }

    expect output("init club") == "Files: 4 added.\n"
    expect output("protect club --max-total 19") == "Files: 3 protected.\n" + one_without
    expect output("protect club --max-total 20") == "Files: 4 protected.\n"

    scenarios.write_file("club/b", "BBBBBBB\n")
    expect output("scan club") == "Files: 1 edited.\n" + one_without
    expect output("recover club b") == "recovered: b (as recovered-1-b)\n"
    expect scenarios.read_file("club/recovered-1-b") == "bbbbb\n"

    scenarios.write_file("club/b", "b3\n")
    expect output("scan club") == "Files: 1 added, 1 edited.\n" + one_without
    expect run_command("recover club b") == refusal("no spare of b")
    expect output("protect club") == "Files: 5 protected.\n"
  })
}

test "the line on lack of room counts files, but not those that are too large" with scenarios {
  with_drive("a=one b=four c=four d=eleven empty=", :identities, () => {
    expect output("protect club --max-size 5 --max-total 6")
      == "Files: 2 protected, 1 too large.\nNo room for the spares of 2 files.\n"
    expect scan_after(0) == "No files have changed.\nNo room for the spares of 2 files.\n"
    expect output("protect club --max-total 0")
      == "Files: 1 protected.\nNo room for the spares of 4 files.\n"
    expect run_command("protect club --max-total -1").exit_code == 2
  })
}

test "watch keeps to the limit, and neither it nor a dry run prints the line" with scenarios {
  with_protected("a=four", "--max-total 4", () => {
    save("b=one")
    expect output("scan club --dry-run") == "Files: 1 added.\n" and in_spares() == "four"
    watcher = start_command("watch club")
    wait(1s)
    expect in_spares() == "one" and watcher.stdout() == "" and watcher.stderr() == ""

    club.delete("b")
    wait(5m)
    expect in_spares() == "four"
  })
}

test "protect only deletes an expired or too large spare for lack of room, and those go first"
    with scenarios {
  with_protected("a=one b=two c=eleven", "", () => {
    for files in ["a=1", "b=2"] {
      save(files)
      _ = scan_after(1)
    }

    (total, kept) = each((14, "1 2 eleven one two"), (13, "1 2 one two"), (7, "1 2 two"))
    expect output("protect club --max-size 5 --hold 36h --max-total {total}")
      == "Files: 2 protected, 1 too large.\n"
    expect in_spares() == kept
    wait(24h)
    _ = output("protect club --max-size 5 --hold 36h --max-total {total}")
    expect in_spares() == kept
    expect scan_after(0) == "No files have changed.\n" and in_spares() == "1 2 two"
  })
}

test "an open loss keeps its spare, which takes its room first" with scenarios {
  with_protected("rules=one", "--max-total 8", () => {
    save("rules=newer")
    _ = scan_after(0)
    save("rules=one a=1")
    expect scan_after(1).ends_with("Files: 1 added, 1 came back.\n" + one_without)
    expect in_spares() == "1 newer"

    expect output("protect club --max-total 4")
      == "Files: 0 protected.\nNo room for the spares of 2 files.\n"
    _ = scan_after(100)
    expect in_spares() == "newer"
    if each(true, false) {
      _ = output("dismiss club rules")
      expect scan_after(0) == "No files have changed.\n" and in_spares() == "1 one"
    } else {
      expect output("recover club rules") == "recovered: rules\n"
      expect scan_after(0) == "Files: 1 edited.\n" + one_without and in_spares() == "1"
    }
  })
}

test "a spare takes its room first for an unscanned overwrite, but not an edit or a deletion"
    with scenarios {
  with_protected("a=1 rules=one", "", () => {
    save("rules=newer")
    _ = scan_after(0)
    (text, kept) = each(("one", "newer"), ("edit", "1 one"), ("", "1 one"))
    if text == "" { club.delete("rules") } else { save("rules={text}") }
    expect output("protect club --max-total 5").ends_with(one_without) and in_spares() == kept
  })
}

// Runs a scene in which the spares of a and rules fill the room, and rules has been edited.
fn with_no_room_left(scene: fn()) {
  with_protected("a=four rules=1", "--max-total 9", () => {
    save("rules=newer")
    _ = scan_after(0)
    expect in_spares() == "four newer"
    scene()
  })
}

test "a spare takes its room first if its file can't be read, or is half written" with scenarios {
  with_no_room_left(() => {
    var file: io.File? = none
    if each(true, false) {
      save("rules=1")
      main_host().edit_disk(disk => disk.denied.push("club/rules"))
    } else {
      save("rules=")
      file = main_host().run_function(() => io.open_to_write("club/rules") catch e { panic("{e}") })
    }

    save("b=two")
    command = each("scan club", "protect club --max-total 8")
    for _ in 0..2 {
      expect run_command(command).stdout.ends_with(one_without)
      expect in_spares() == if command == "scan club" { "newer two" } else { "newer" }
    }

    _ = take file
  })
}

test "a version that has a spare when it's overwritten keeps it, while a command makes room"
    with scenarios {
  set_time_limit(240s)
  with_no_room_left(() => {
    save("b=two")
    command = each("scan club", "protect club --max-total 8")
    (_, had_spare) = at_each_file_operation(
      200,
      () => run_command(command),
      () => {
        save("rules=1", each(club.Saving.all))
        in_spares().contains("newer")
      },
    )

    if had_spare != true { return }
    _ = scan_after(0)
    expect output("recover club rules") == "recovered: rules\n"
  })
}

fn total_of_spares() -> Int { in_spares().replace(" ", "").size }

test "whatever fails, the spares stay within the limit, and running it again does the rest"
    with scenarios {
  set_time_limit(240s)
  with_no_room_left(() => {
    command = each("scan club", "protect club --max-total 9")
    save("b=two")
    if command != "scan club" {
      _ = output("protect club --max-total 12")
      _ = scan_after(0)
      club.delete(club.spare_of("two"))
    }

    expect in_spares() == "four newer"
    simulate(() => { _ = run_command(command) })
    expect total_of_spares() <= 9
    expect output(command).ends_with(one_without) and in_spares() == "four two"
  })
}

test "a spare that can't be deleted keeps its room" with scenarios {
  with_no_room_left(() => {
    save("b=two c=1")
    main_host().edit_disk(disk => disk.denied.push("club/{club.spare_of("newer")}"))
    ended = run_command("scan club")
    expect ended.exit_code == 1 and ended.stderr.starts_with("cameback: couldn't delete a spare: ")
    main_host().edit_disk(disk => disk.denied.clear())
    expect in_spares() == "four newer"
    expect scan_after(0).ends_with(one_without) and in_spares() == "1 four two"
  })
}

test "protect and a scan at once act as if one ran after the other" with scenarios {
  set_time_limit(240s)
  with_no_room_left(() => {
    save("b=two")
    check_concurrent("protect club --max-total 7", "scan club", reads: ["scan club"])
  })
}

type Name = a | b | c | d
type Length = Int where 1 <= it <= 5
type Limit = Int where 0 <= it <= 16
type Step = save(Name, Bool, Length) | delete(Name) | protect(Length, Limit) | recover(Name)

// Tells a spare from one that was stored in its place.
fn stamps() -> List<(Text, system.FileTime)> {
  in_spares().words().map(text => (copy text, club.metadata(club.spare_of(text)).changed))
}

test "no spare is stored beyond the limit, a loss keeps its own, and a second scan changes none" (
  steps: [Step; 24],
  first_limit: Limit,
) with scenarios {
  set_time_limit(240s)
  with_protected("a=1 b=22 c=333 d=4444", "--max-total {first_limit}", () => {
    var limit = first_limit
    for step in steps {
      before = Set.of(in_spares().words().map(text => copy text))
      var replaced: Text? = none
      match step {
        :save(name, is_x, length) => {
          replaced = scenarios.read_file("club/{name.name}")
          save("{name.name}={(if is_x { "x" } else { "y" }).repeat(length)}")
        }
        :delete(name) => club.delete(name.name)
        :protect(max_size, max_total) => {
          limit = max_total
          _ = output("protect club --max-size {max_size} --max-total {limit}")
          expect total_of_spares() <= limit or in_spares().words().all(text => before.has(text))
        }
        :recover(name) => _ = run_command("recover club {name.name}")
      }

      printed = output("scan club --min-files 2")
      expect total_of_spares() <= limit or in_spares().words().all(text => before.has(text))
      expect total_of_spares() <= limit or output("list club").contains("lost: ")
      if printed.contains("overwritten: ") and replaced is some(lost) and before.has(lost) {
        expect in_spares().words().has(lost)
      }

      stored = stamps()
      wait(1s)
      _ = output("scan club --min-files 2")
      expect stamps() == stored
    }
  })
}
