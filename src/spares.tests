// These tests run the real main on a protected drive.
import server/scenarios { CommandResult, main_host, read_file, run_command, wait }
import ./club {
  at_each_file_operation, in_spares, output, save, scan_after, spare_of, with_drive, with_protected,
}

test "protect stores each file up to the limit, and equal contents once" with scenarios {
  with_drive("a=one p/b=one c=three d=eleven", :identities, () => {
    expect output("protect club --max-size 5") == "Files: 3 protected, 1 too large.\n"
    expect in_spares() == "one three"
    expect output("protect club") == "Files: 4 protected.\n"
    expect in_spares() == "eleven one three"
    expect scan_after(0) == "No files have changed.\n"
    expect run_command("protect club {each("--max-size -1", "--hold -1s")}").exit_code == 2
  })
}

test "what has changed since the last scan is left to the next, which stores it in silence"
    with scenarios {
  with_drive("a=one b=two c=six", :identities, () => {
    save("a=ONE d=new")
    club.delete("b")
    expect output("protect club") == "Files: 1 protected.\n" and in_spares() == "six"

    totals = "Files: 1 added, 1 edited, 1 removed.\n"
    expect output("scan club --dry-run") == totals and in_spares() == "six"
    expect scan_after(0) == totals and in_spares() == "ONE new six"
  })
}

test "a drive that isn't protected gets no spares" with scenarios {
  with_drive("a=one", :identities, () => {
    save("a=two")
    _ = scan_after(0)
    expect in_spares() == ""
  })
}

test "a scan stores a spare that has gone, and protect one that's damaged" with scenarios {
  with_protected("a=one b=two", "", () => {
    club.delete(spare_of("one"))
    save("{spare_of("two")}=TWO", :in_place)
    expect scan_after(0) == "No files have changed.\n" and in_spares() == "TWO one"
    expect output("protect club") == "Files: 2 protected.\n" and in_spares() == "one two"
  })
}

test "a scan that can't store a spare says so and does the rest, and the next tries again"
    with scenarios {
  with_protected("a b c", "", () => {
    club.delete("a b c")
    _ = scan_after(1)
    large = "x".repeat(50_000)
    save("a b c large={large} small=tiny")
    main_host().edit_disk(disk => disk.free_bytes = 20_000)
    ended = run_command("scan club")
    expect ended.exit_code == 1
      and ended.stderr.starts_with("cameback: couldn't store a spare of large: ")
    expect ended.stdout.ends_with("Files: 2 added, 3 came back, 3 set aside.\n")
    expect read_file("club/{spare_of("tiny")}") == "tiny"

    main_host().edit_disk(disk => disk.free_bytes = 1_000_000)
    expect scan_after(0) == "No files have changed.\n"
    expect read_file("club/{spare_of(large)}") == large
  })
}

test "a spare holds what its name says, at whatever moment of a scan its file is saved"
    with scenarios {
  with_protected("a=one", "", () => {
    save("a=two")
    text = each("six", "x")
    (scan, _) =
      at_each_file_operation(160, () => run_command("scan club"), () => save("a={text}", :in_place))
    expect scan == CommandResult { stdout: "Files: 1 edited.\n" }
    for held in in_spares().words() { expect read_file("club/{spare_of(held)}") == held }
  })
}

test "whatever fails, a spare is whole or missing, and running it again stores the rest"
    with scenarios {
  set_time_limit(240s)
  with_drive("a=one b=two", :identities, () => {
    command = each("protect club", "scan club")
    if command == "scan club" {
      _ = output("protect club")
      save("a=six b=ten")
    }

    var exit_code = 1
    simulate(() => { exit_code = run_command(command).exit_code })
    for held in in_spares().words() { expect read_file("club/{spare_of(held)}") == held }
    if exit_code != 0 { _ = output(command) }
    main_host().power_loss()
    expect in_spares() == if command == "scan club" { "one six ten two" } else { "one two" }
  })
}

test "a spare is deleted once no file has had its contents for the hold" with scenarios {
  with_protected("a=one b=one c=two", "", () => {
    wait(24h * 100)
    save("a=six")
    club.delete("c")
    _ = scan_after(0)
    wait(24h * 30 - 1m)
    _ = scan_after(0)
    expect in_spares() == "one six two"

    wait(1m)
    _ = output(each("scan club --dry-run", "protect club", "list club"))
    expect in_spares() == "one six two"
    expect scan_after(0) == "No files have changed.\n" and in_spares() == "one six"
  })
}

test "running protect again sets both options anew" with scenarios {
  with_protected("a=one b=three", "--max-size 3 --hold 0s", () => {
    _ = output("protect club")
    save("a=six")
    _ = scan_after(1)
    expect in_spares() == "one six three"

    expect output("protect club --max-size 3") == "Files: 1 protected, 1 too large.\n"
    expect in_spares() == "one six three"
    _ = scan_after(0)
    expect in_spares() == "one six"
  })
}

test "an open loss keeps its spare, whatever the options" with scenarios {
  with_protected("rules=one", "", () => {
    save("rules=two")
    _ = scan_after(0)
    _ = output("protect club --hold 0s --max-size 0")
    save("rules=one")
    _ = scan_after(1000)
    expect in_spares() == "two"

    _ = output("dismiss club rules")
    _ = scan_after(0)
    expect in_spares() == ""
  })
}

test "a file that's now too large keeps its spare, if it may have been overwritten unseen"
    with scenarios {
  with_protected("rules=one", "", () => {
    save("rules=two")
    _ = scan_after(0)
    _ = output("protect club --max-size 0")
    save("rules=one")
    main_host().edit_disk(disk => disk.denied.push("club/rules"))
    expect run_command("scan club").exit_code == 1
    main_host().edit_disk(disk => disk.denied.clear())
    expect scan_after(0).starts_with("overwritten: rules") and in_spares() == "two"
  })
}

test "no file in the program's folder is deleted but known spares and drafts" with scenarios {
  with_protected("a=one", "--max-size 0 --hold 0s", () => {
    others = [
      ".cameback/spares/notes",
      spare_of("unknown"),
      ".cameback/drafts/draft-a",
      ".cameback/drafts/1",
    ]
    for path in others { save("{path}=mine") }
    _ = scan_after(1)
    for path in others { expect read_file("club/{path}") == "mine" }
  })
}
