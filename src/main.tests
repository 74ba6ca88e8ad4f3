// These tests run the real main, for what's common to its commands. club.tests has the helpers.
import server/scenarios {
  CommandResult, check_concurrent, main_host, read_file_bytes, remove_file, run_command, wait,
  write_file,
}
import ./club {
  delete, on_drive, output, refusal, save, scan_after, with_drive, with_flood, with_machine,
}

test "each scan that finds a change adds a dated inventory" with scenarios {
  with_drive("a b c", :no_identities, () => {
    expect scan_after(1) == "No files have changed.\n"
    save("a=2 d", :in_place)
    delete("b")
    expect scan_after(1) == "Files: 1 added, 1 edited, 1 removed.\n"
    expect output("history club")
      == "2027-03-01  3 added\n2027-03-03  1 added, 1 edited, 1 removed\n"
  })
}

test "only init starts a history, so an unmounted drive isn't scanned" with scenarios {
  with_drive("a", :no_identities, () => {
    write_file("other/a", "a")
    expect run_command("scan other")
      == refusal("this drive has no inventory yet. If it's the right one, run init")
    expect run_command("init club") == refusal("this drive has an inventory already")
    expect run_command("scan nowhere") == refusal("\"nowhere\": no such file or folder")
    expect run_command("scan").exit_code == 2
  })
}

test "a first session is refused where it goes wrong, and marks each named file once"
    with scenarios {
  with_machine(:no_identities, () => {
    save("rules=v1 notes=n plans/yard=yard")
    expect run_command("scan club")
      == refusal("this drive has no inventory yet. If it's the right one, run init")
    expect output("init club") == "Files: 3 added.\n"
    expect run_command("init club") == refusal("this drive has an inventory already")

    save("rules=v1", :in_place)
    expect output("scan club") == "No files have changed.\n"
    misused = run_command("scan club --min-files 0")
    expect misused.exit_code == 2 and misused.stdout == ""

    mistyped = run_command("keep club notes typo")
    expect mistyped.exit_code == 1 and mistyped.stdout == "" and mistyped.stderr.contains("typo")
    expect output("keep club rules ./plans//yard rules") == "marked: rules\nmarked: plans/yard\n"
    expect output("list club") == "marked: plans/yard\nmarked: rules\n"
  })
}

test "a history that's damaged, has a gap or is mixed with another is refused" with scenarios {
  with_drive("a", :no_identities, () => {
    save("b")
    _ = scan_after(1)
    write_file("other/z", "z")
    _ = output("init other")

    path = "club/.cameback/history/00000000"
    saved = read_file_bytes(path) else panic("init saved it")
    var blamed = 0
    match each("flipped", "cut", "missing", "foreign") {
      "flipped" => write_file(path, saved[..saved.size - 1] + [saved[saved.size - 1] ^ 1])
      "cut" => write_file(path, saved[..10])
      "missing" => remove_file(path)
      else => {
        write_file(path, read_file_bytes("other/.cameback/history/00000000") else [])
        blamed = 1
      }
    }

    expect run_command("scan club") == refusal(
      ".cameback/history/0000000{blamed} is missing or damaged, so the history can't be trusted"
    )
  })
}

test "a file that can't be read is reported, and the rest is still recorded" with scenarios {
  with_drive("a", :no_identities, () => {
    save("a=2 b", :in_place)
    main_host().edit_disk(disk => disk.denied.push("club/a"))
    expect run_command("scan club") == CommandResult {
      exit_code: 1,
      stdout: "Files: 1 added.\n",
      stderr: "cameback: couldn't read a: access is denied\n",
    }
  })
}

test "lock files and empty files are added, edited and marked like any others" with scenarios {
  with_machine(:no_identities, () => {
    save(".lock= ~$yard=Anna yard=v1")
    expect output("init club") == "Files: 3 added.\n"
    save("yard=v2", :in_place)
    expect output("scan club --dry-run") == "Files: 1 edited.\n"
    save("~$yard=Bernd .~lock.yard#=Bernd", :in_place)
    expect output("scan club") == "Files: 1 added, 2 edited.\n"
    save("yard=", :in_place)
    expect output("scan club --min-files 1") == "Files: 1 edited.\n"
    expect output("keep club ~$yard") == "marked: ~$yard\n"
  })
}

test "a scan and another command at once act as if one ran after the other" with scenarios {
  set_time_limit(240s)
  (first, second) =
    each(("scan club", "scan club"), ("scan club", "keep club p/a"), ("keep club p/a", "scan club"))

  with_flood(:no_identities, () => {
    wait(1h)  // So a scan removes the folders too.
    check_concurrent(first, second, reads: ["list club", "history club"])
  })
}

test "a dry run says what the scan then does, and changes nothing" with scenarios {
  with_flood(:no_identities, () => {
    before = (on_drive(), output("history club"))
    preview = output("scan club --dry-run")
    expect (on_drive(), output("history club")) == before
    expect preview.count("would set aside: ") == 3
    expect scan_after(0)
      == preview.replace("would ", "").replace("came back.", "came back, 3 set aside.")
  })
}
