// These tests run the real main on files that a stale copy has overwritten.
import server/scenarios { run_command }
import ./club { output, refusal, save, scan_after, with_drive }

// Runs a scene once a scan has found these files overwritten. They were edited on the day before.
fn with_overwritten(paths: Str, scene: fn()) {
  with_drive(paths, :identities, () => {
    _ = scan_after(1)
    save(paths.words().map(path => "{path}=edit").join(" "))
    _ = scan_after(0)
    save(paths)
    expect scan_after(1).count("overwritten: ") == paths.words().count()
    scene()
  })
}

fn lost_paths() -> Text {
  lines = output("list club").lines().filter_map(line => copy try line.strip_prefix("lost: "))
  lines.map(line => copy line.cut(' ').0).join(" ")
}

test "a loss is listed with the date of its version, among the other lines" with scenarios {
  with_overwritten("rules", () => {
    _ = output("keep club rules")
    expect output("list club")
      == "lost: rules (the version of 2027-03-02, no spare)\nmarked: rules\n"
  })
}

test "list says so if a loss's spare is missing or damaged" with scenarios {
  with_drive("rules=1", :identities, () => {
    _ = output("protect club")
    save("rules=2")
    _ = scan_after(0)
    save("rules=1")
    _ = scan_after(1)
    expect output("list club") == "lost: rules (the version of 2027-03-01)\n"
    if each(true, false) { club.delete(club.spare_of("2")) } else { save("{club.spare_of("2")}=3") }
    expect output("list club") == "lost: rules (the version of 2027-03-01, no spare)\n"
  })
}

test "an overwrite of a marked file opens no loss" with scenarios {
  with_drive("rules=1", :identities, () => {
    save("rules=2")
    _ = scan_after(1)
    _ = output("keep club rules")
    save("rules=1")
    _ = scan_after(1)
    expect lost_paths() == ""
  })
}

test "a loss closes when a scan finds its contents at that path, and at no other" with scenarios {
  with_overwritten("rules", () => {
    save("rules=other elsewhere=edit")
    _ = scan_after(1)
    club.delete("rules")
    _ = scan_after(1)
    save("rules=edit")
    _ = output("scan club --dry-run")
    expect lost_paths() == "rules"
    _ = scan_after(1)
    expect lost_paths() == ""
  })
}

test "dismiss closes the losses at or below its paths" with scenarios {
  with_overwritten("p-1 p/a p/q/b p2 rules", () => {
    (paths, dismissed, left) = each(
      ("rules p/ ./p/a", "p/a p/q/b rules", "p-1 p2"),
      ("/here/club/p2", "p2", "p-1 p/a p/q/b rules"),
      (".", "p-1 p/a p/q/b p2 rules", ""),
    )

    expect output("dismiss club {paths}")
      == dismissed.words().map(path => "dismissed: {path}\n").join("")
    expect lost_paths() == left
    expect scan_after(0) == "No files have changed.\n"
  })
}

test "a file with two losses is dismissed once" with scenarios {
  with_overwritten("rules", () => {
    save("rules=second-edit")
    _ = scan_after(0)
    save("rules")
    _ = scan_after(0)
    expect lost_paths() == "rules rules"
    expect output("dismiss club rules") == "dismissed: rules\n" and lost_paths() == ""
  })
}

test "one path that stands for no loss stops dismiss" with scenarios {
  with_overwritten("rules", () => {
    wrong = each("rule", "../rules", "/elsewhere")
    expect run_command("dismiss club rules {wrong}")
      == refusal("{wrong} stands for no lost version. Paths start at the top of the drive")
    expect lost_paths() == "rules"
  })
}
