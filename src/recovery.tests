// These tests run the real main's recover.
import io
import server/scenarios { CommandResult, main_host, read_file, run_command, wait }
import ./club {
  metadata, on_drive, output, refusal, replaced, save, scan_after, with_drive, with_machine,
  with_protected,
}

const plans = "plans/a plans/b plans/c"
const laptop = "{plans} rules"

fn save_and_scan_next_day(files: Str) -> Text {
  save(files)
  scan_after(1)
}

test "a named file with no loss gets back what it held before its last edit" with scenarios {
  with_machine(:identities, () => {
    save("rules=v1 plans/yard=yard-1 film=film--v1")
    expect output("init club") == "Files: 3 added.\n"
    expect output("protect club --max-size 7") == "Files: 2 protected, 1 too large.\n"
    expect save_and_scan_next_day("rules=v2 plans/yard=yard-2 film=film--v2")
      == "Files: 3 edited.\n"
    expect output("recover club rules plans/yard")
      == "recovered: plans/yard (as plans/recovered-1-yard)\nrecovered: rules (as recovered-1-rules)\n"
    expect run_command("recover club film rules") == CommandResult {
      ..refusal("no spare of film"),
      stdout: "recovered: rules (as recovered-2-rules)\n",
    }

    expect on_drive()
      == "film=film--v2 plans/ plans/recovered-1-yard=yard-1 plans/yard=yard-2"
        + " recovered-1-rules=v1 recovered-2-rules=v1 rules=v2"
    expect output("scan club") == "Files: 3 added.\n"
    expect run_command("dismiss club rules")
      == refusal("rules stands for no lost version. Paths start at the top of the drive")
    expect output("protect club") == "Files: 6 protected.\n"
  })
}

test "deleted files take their paths, and aren't a flood" with scenarios {
  with_protected(laptop, "", () => {
    club.delete(plans)
    _ = scan_after(1)
    expect output("recover club {plans}")
      == "recovered: plans/a\nrecovered: plans/b\nrecovered: plans/c\n"
    expect output("scan club --dry-run") == "Files: 3 added.\n"
    expect scan_after(each(0, 1)) == "Files: 3 added.\n"
    expect scan_after(0) == "No files have changed.\n"
    expect on_drive() == "plans/ {laptop}" and output("list club") == ""
  })
}

test "new plans that a flood overwrote take the paths that it left empty" with scenarios {
  with_protected(laptop, "", () => {
    club.delete(plans)
    _ = scan_after(1)
    _ = save_and_scan_next_day("plans/a=A plans/b=B plans/c=C")
    printed = save_and_scan_next_day(plans)
    expect printed.count("overwritten: ") == 3 and printed.count("set aside: ") == 3

    _ = output("recover club plans")
    expect on_drive() == "plans/ plans/a=A plans/b=B plans/c=C rules"
    expect scan_after(0) == "Files: 3 added.\n" and not output("list club").contains("lost")
  })
}

test "a loss goes beside a file that has been edited since" with scenarios {
  with_protected(laptop, "", () => {
    _ = save_and_scan_next_day("rules=edit")
    _ = save_and_scan_next_day("rules")
    save("rules=rules-and-more", :in_place)
    expect output("recover club .") == "recovered: rules (as recovered-1-rules)\n"
    expect on_drive() == "plans/ {plans} recovered-1-rules=edit rules=rules-and-more"
    expect output("list club") == ""
  })
}

test "a version keeps its spare for the hold, and a lost one for good" with scenarios {
  with_protected(laptop, "--hold 2s", () => {
    _ = save_and_scan_next_day("rules=edit plans/a=A")
    _ = save_and_scan_next_day("rules")
    wait(3s)
    _ = scan_after(0)
    expect run_command("recover club plans/a") == refusal("no spare of plans/a")

    _ = output("protect club --max-size 1")
    _ = scan_after(0)
    expect output("recover club rules") == "recovered: rules\n"
      and read_file("club/rules") == "edit"
  })
}

test "without a spare, a loss can only be dismissed" with scenarios {
  with_drive(laptop, :identities, () => {
    _ = save_and_scan_next_day("rules=edit")
    _ = save_and_scan_next_day("rules")
    before = (output("list club"), on_drive())
    expect before.0.ends_with(", no spare)\n")
    expect run_command("recover club rules") == refusal("no spare of rules")
    expect (output("list club"), on_drive()) == before
    expect output("dismiss club .") == "dismissed: rules\n" and output("list club") == ""
  })
}

test "a damaged spare or a missing folder leaves its loss open, and the rest are recovered"
    with scenarios {
  with_protected("a p/b z", "", () => {
    _ = save_and_scan_next_day("a=one p/b=two z=six")
    _ = save_and_scan_next_day("a p/b z")
    save("{club.spare_of("one")}={each("ONE", "on", "ones")}", :in_place)
    club.remove_folder("p")
    club.delete("z")
    if each(true, false) { save("p") }
    expect run_command("recover club .") == CommandResult {
      exit_code: 1,
      stdout: "recovered: z\n",
      stderr: "cameback: no spare of a\ncameback: couldn't recover p/b: its folder is missing\n",
    }

    expect output("list club").lines().map(line => line[..7]).join(" ") == "lost: a lost: p"
  })
}

test "paths that stand for no version are named, and nothing is recovered" with scenarios {
  with_protected(laptop, "", () => {
    _ = save_and_scan_next_day("rules=edit plans/a=A")
    ended = run_command("recover club rules plans plans/b typo .")
    expect ended.stderr.lines().filter_map(line => line.words().get(1)).join(" ")
      == "plans plans/b typo ."
    expect ended.exit_code == 1 and not on_drive().contains("recovered")
  })
}

test "a version that goes beside its file gets the lowest free number, and a long name is cut short"
    with scenarios {
  name = each("a", "n".repeat(255), "€".repeat(85))
  with_protected("{name}=1", "", () => {
    _ = save_and_scan_next_day("{name}=2")
    names = [1, 2, 3].map(number => copy "recovered-{number}-{name}".first_bytes(255))
    save("{names[0]}/x {names[2]}=mine")
    expect output("recover club {name}") == "recovered: {name} (as {names[1]})\n"
    expect read_file("club/{names[1]}") == "1" and read_file("club/{names[2]}") == "mine"
  })
}

// Runs a scene once a scan has found that the laptop's rules overwrote an edit.
fn with_lost_rules(scene: fn()) {
  with_protected("rules", "", () => {
    _ = save_and_scan_next_day("rules=edit")
    _ = save_and_scan_next_day("rules")
    scene()
  })
}

test "a lost version takes the stale copy's place, as it was last seen" with scenarios {
  with_protected(laptop, "", () => {
    save("rules=edit")
    club.make_private("rules")
    edited = metadata("rules")
    club.remove_folder("plans")
    _ = scan_after(1)
    saving = each(club.Saving.all)
    _ = save_and_scan_next_day(laptop)
    aside = ["a", "b", "c"]
      .map(name => "set aside: plans/{name} (in .cameback/set-aside/2027-03-03-3)\n")
      .join("")
    expect output("list club") == "lost: rules (the version of 2027-03-01)\n" + aside

    expect output("recover club .") == "recovered: rules\n" and read_file("club/rules") == "edit"
    made = metadata("rules")
    expect (made.modified, made.mode, made.user, made.group) == (edited.modified, 0o640, 1001, 50)
    expect output("list club") == "replaced: rules (in .cameback/replaced/2027-03-03-6)\n" + aside
    expect replaced() == "rules" and scan_after(0) == "Files: 1 edited.\n"

    save("rules", saving)
    printed = scan_after(0)
    expect printed.contains("overwritten: rules (an older") and not printed.contains("set aside")

    club.remove_folder(".cameback/replaced")
    expect output("list club") == "lost: rules (the version of 2027-03-03)\n" + aside
  })
}

test "of two lost versions, the newer takes the path" with scenarios {
  with_lost_rules(() => {
    save("rules=2019")
    club.set_date("rules", "2019-05-01")
    _ = scan_after(0)
    expect output("list club").count("lost: rules") == 2
    expect output("recover club rules")
      == "recovered: rules\nrecovered: rules (as recovered-1-rules)\n"
    expect on_drive() == "recovered-1-rules rules=edit" and replaced() == "rules=2019"
    expect scan_after(0) == "Files: 1 added, 1 edited.\n"
  })
}

test "recover leaves a stale copy that's open for writing or marked" with scenarios {
  with_lost_rules(() => {
    var file: io.File? = none
    if each(true, false) {
      _ = output("keep club rules")
    } else {
      file = main_host().run_function(() => io.open_to_write("club/rules") catch e { panic("{e}") })
    }

    expect output("recover club rules") == "recovered: rules (as recovered-1-rules)\n"
    expect on_drive() == "recovered-1-rules=edit rules" and replaced() == ""
    _ = take file
  })
}

test "recover leaves a stale copy whose second overwrite no scan has told me of" with scenarios {
  with_lost_rules(() => {
    _ = save_and_scan_next_day("rules=second-edit")
    save("rules")
    expect output("recover club rules") == "recovered: rules (as recovered-1-rules)\n"
    expect scan_after(0).starts_with("overwritten: rules")
    _ = output("recover club rules")
    expect on_drive() == "recovered-1-rules=edit rules=second-edit"
  })
}

test "what happens to a recovered file before any scan is totaled once, and not missed"
    with scenarios {
  with_lost_rules(() => {
    _ = output("recover club rules")
    (text, printed) = each(
      (
        "rules",
        "overwritten: rules (an older version replaced that of 2027-03-03)\nFiles: 1 came back.\n",
      ),
      ("more", "Files: 1 edited.\n"),
      ("", "Files: 1 removed.\n"),
    )

    if text == "" { club.delete("rules") } else { save("rules={text}", each(club.Saving.all)) }
    expect scan_after(0) == printed
    _ = output("recover club rules")
    expect on_drive().contains("rules=edit")
  })
}

test "a flood that comes again after a recovery is dated and treated as before" with scenarios {
  with_protected("z", "", () => {
    _ = save_and_scan_next_day(plans)
    _ = save_and_scan_next_day("plans/a=A plans/b=B plans/c=C")
    for _ in 0..2 {
      printed = save_and_scan_next_day(plans)
      expect printed.contains("from 2027-03-02 until 2027-03-03 (3 of 3 match)")
      expect printed.count("overwritten: ") == 3 and not printed.contains("set aside")
      _ = scan_after(1)
      _ = output("recover club plans")
      expect scan_after(1) == "Files: 3 edited.\n"
    }
  })
}

test "protect notes the permissions that a file has by then" with scenarios {
  with_drive("rules", :identities, () => {
    club.make_private("rules")
    _ = output("protect club")
    _ = save_and_scan_next_day("rules=edit")
    _ = output("recover club rules")
    expect metadata("recovered-1-rules").mode == 0o640
  })
}

test "a recovered file that I move into place is an edit, and a copy of it isn't" with scenarios {
  with_protected("a b c", "", () => {
    _ = save_and_scan_next_day("a=A b=B c=C")
    _ = output("recover club a b c")
    is_scanned = each(true, false)
    if is_scanned { _ = scan_after(0) }
    for name in ["a", "b", "c"] { club.move("club/recovered-1-{name}", "club/{name}") }
    expect scan_after(0)
      == if is_scanned { "Files: 3 edited, 3 removed.\n" } else { "Files: 3 edited.\n" }

    save("a=A", :in_place)
    _ = scan_after(1)
    save("a", each(club.Saving.all))
    expect scan_after(1).starts_with("overwritten: a (an older")
  })
}

test "a recovered file stays in a flood, even where its contents were discarded" with scenarios {
  with_protected("a b c d", "", () => {
    club.delete("a b c d")
    _ = scan_after(1)
    _ = save_and_scan_next_day("a=A")
    expect output("recover club a") == "recovered: a (as recovered-1-a)\n"
    save("b c d")
    club.move("club/recovered-1-a", "club/a")
    expect scan_after(0).ends_with("Files: 1 edited, 3 came back, 3 set aside.\n")
    expect on_drive() == "a"
  })
}

test "a lost version that was dated earlier is recovered after those that it overwrote"
    with scenarios {
  with_protected("rules=today", "", () => {
    for year in [2019, 2018] {
      save("rules={year}")
      club.set_date("rules", "{year}-05-01")
      _ = scan_after(1)
    }

    _ = output("recover club .")
    expect on_drive() == "recovered-1-rules=2019 rules=today" and replaced() == "rules=2018"
  })
}

test "a version goes beside a folder that has its name, or takes the name once that's gone"
    with scenarios {
  with_protected("a=one", "", () => {
    club.delete("a")
    _ = save_and_scan_next_day("a/b")
    expect output("recover club a") == "recovered: a (as recovered-1-a)\n"
    club.remove_folder("a")
    expect output("recover club a") == "recovered: a\n"
    expect scan_after(0) == "Files: 2 added, 1 removed.\n"
  })
}

// Copies a laptop that's older than the first inventory.
fn copy_laptop_of_2020(keeps_times: Bool = true) {
  save("a=old-a b=old-b c=old-c", each(club.Saving.all))
  if not keeps_times { return }
  for path in ["a", "b", "c"] { club.set_date(path, "2020-01-01") }
}

fn overwritten_abc(by_what: Str, day: Str) -> Text {
  ["a", "b", "c"].map(path => "overwritten: {path} ({by_what} replaced that of {day})\n").join("")
    + "Files: 3 edited.\n"
}

test "each copy of a laptop that's older than init gets the report that its first did"
    with scenarios {
  with_protected("a b c", "", () => {
    for _ in 0..3 {
      copy_laptop_of_2020()
      expect scan_after(0) == overwritten_abc("a version dated 2020-01-01", "2027-03-01")
      expect output("recover club .").count("recovered: ") == 3 and on_drive() == "a b c"
    }

    copy_laptop_of_2020(keeps_times: false)
    expect scan_after(0) == overwritten_abc("an older version", "2027-03-01")
    expect not output("history club").contains("stale")
  })
}

test "a copy that I recovered from is no flood once the files that it overwrote have been deleted"
    with scenarios {
  with_protected("a b c", "", () => {
    copy_laptop_of_2020()
    _ = scan_after(1)
    _ = output("recover club .")
    club.delete("a b c")
    _ = scan_after(1)
    copy_laptop_of_2020()
    expect scan_after(1) == "Files: 3 added.\n"
  })
}

test "a flood isn't dated by a replaced copy that had come by way of another folder"
    with scenarios {
  with_protected("z", "", () => {
    _ = save_and_scan_next_day("a=old-a b=old-b c=old-c")
    _ = save_and_scan_next_day("a b c")
    _ = save_and_scan_next_day("in/a=old-a in/b=old-b in/c=old-c")
    for path in ["a", "b", "c"] { club.move("club/in/{path}", "club/{path}") }
    expect scan_after(1).count("overwritten: ") == 3
    wait(24h)
    _ = output("recover club .")
    expect save_and_scan_next_day("a=old-a b=old-b c=old-c")
      .contains("from 2027-03-02 until 2027-03-03 (")
  })
}
