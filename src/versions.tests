// These tests run the real main on files that are replaced by other versions.
import system { FileTime }
import server/scenarios
import ./club {
  Saving, metadata, on_drive, output, save, scan_after, set_date, set_modified, with_drive,
}

const told_of_2019 = "overwritten: rules (a version dated 2019-05-01 replaced that of 2027-03-01)\n"

fn save_2019(saving: Saving = :in_place) {
  save("rules=2019", saving)
  set_date("rules", "2019-05-01")
}

test "an old version that no scan saw is an overwrite, and is then the oldest" with scenarios {
  with_drive("rules=today", :identities, () => {
    (saving, today) = (each(Saving.all), metadata("rules").modified)
    save_2019(saving)
    expect scan_after(1) == told_of_2019 + "Files: 1 edited.\n"
    expect on_drive() == "rules=2019"

    save("rules=today", saving)
    if each(true, false) { set_modified("rules", today) }
    expect scan_after(1) == "Files: 1 edited.\n"

    save_2019(saving)
    expect scan_after(1)
      == "overwritten: rules (an older version replaced that of 2027-03-02)\nFiles: 1 came back.\n"
  })
}

test "a version that no scan saw is only an overwrite if it's dated over 2 seconds earlier"
    with scenarios {
  with_drive("rules=today", :identities, () => {
    today = metadata("rules").modified.to_nanos() else panic("it's in range")
    (nanos, is_told) = each((0, false), (2_000_000_000, false), (2_000_000_001, true))
    save("rules=other")
    set_modified("rules", FileTime.from_nanos(today - nanos))
    told = "overwritten: rules (a version dated 2027-03-01 replaced that of 2027-03-01)\n"
    expect scan_after(0) == (if is_told { told } else { "" }) + "Files: 1 edited.\n"
  })
}

test "nothing is said of a copy that's dated earlier if the file is marked" with scenarios {
  with_drive("rules=today", :identities, () => {
    _ = output("keep club rules")
    save_2019()
    expect scan_after(0) == "Files: 1 edited.\n"
  })
}

test "a copy that's dated earlier gets no kept line, and doesn't count toward the flood"
    with scenarios {
  with_drive("a b rules=today", :identities, () => {
    club.delete("a b")
    _ = scan_after(1)
    save("a b")
    save_2019()
    expect output("scan club --dry-run").count("not in a flood") == 2

    printed = output("scan club --min-files 2")
    expect printed.starts_with("A stale copy brought back 2 files")
    expect printed.contains(told_of_2019) and not printed.contains("kept: ")
    expect printed.ends_with("Files: 1 edited, 2 came back, 2 set aside.\n")
  })
}

test "a copy's date is compared with the one that the file was last seen with" with scenarios {
  with_drive("rules=today", :identities, () => {
    set_date("rules", "2019-05-01")
    expect scan_after(each(0, 1)) == "No files have changed.\n"
    save_2019()
    expect scan_after(0) == "Files: 1 edited.\n"
  })
}

test "a discarded version that overwrites one that's older still isn't called older"
    with scenarios {
  with_drive("rules=1", :identities, () => {
    save("rules=2")
    _ = scan_after(1)
    club.delete("rules")
    _ = scan_after(1)
    (restored, copied, called) = each(("1", "2", "a discarded"), ("2", "1", "an older"))
    save("rules={restored}")
    _ = scan_after(1)
    save("rules={copied}", each(Saving.all))
    expect scan_after(1) == """
      kept: rules (came back, but not in a flood)
      overwritten: rules ({called} version replaced that of 2027-03-03)
      Files: 1 came back.

      """
  })
}

test "a copy that's dated earlier is an overwrite, though the order of the scans makes it the newer"
    with scenarios {
  club.with_protected("z", "", () => {
    save_2019()
    _ = scan_after(0)
    save("rules=typo-fixed")
    _ = scan_after(1)
    save("rules=NEW-WORK")
    set_modified("rules", FileTime.of(Clock.now() - 30h))
    _ = scan_after(0)
    _ = output("dismiss club rules")

    for _ in 0..2 {
      save_2019(each(Saving.all))
      expect scan_after(0)
        == "overwritten: rules (a version dated 2019-05-01 replaced that of 2027-03-02)\n"
          + "Files: 1 edited.\n"
      expect output("recover club .") == "recovered: rules\n" and on_drive() == "rules=NEW-WORK z"
    }
  })
}

test "a copy that's dated earlier is no overwrite if it brings back an open loss's version"
    with scenarios {
  with_drive("rules=v1", :identities, () => {
    began = Clock.now()
    for (text, hours) in [("v2", 1), ("v1", 2)] {
      save("rules={text}")
      set_modified("rules", FileTime.of(began + 1h * hours))
      _ = scan_after(0)
    }

    expect output("list club").starts_with("lost: rules")
    save("rules=v2", each(Saving.all))
    set_modified("rules", FileTime.of(began + 1h))
    expect scan_after(0) == "Files: 1 edited.\n" and output("list club") == ""
  })
}

test "an overwrite is reported even if a scan saw the old copy under a temporary name"
    with scenarios {
  with_drive("rules=1", :no_identities, () => {
    save("rules=2", :in_place)
    _ = scan_after(1)
    save("rules.part=1")
    _ = scan_after(1)
    club.delete("rules.part")
    save("rules=1", :in_place)
    expect scan_after(1) == """
      kept: rules (moved back, and not copied)
      overwritten: rules (an older version replaced that of 2027-03-01)
      Files: 1 removed, 1 came back.

      """
  })
}
