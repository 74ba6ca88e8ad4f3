// These tests run the real main on a simulated disk whose files keep their identities.
import server/scenarios { read_file, run_command }
import ./club { Saving, move, on_drive, on_shelves, save, scan_after, with_drive }

// Runs a scene once a scan has found that the folder p went to the trash.
fn with_trashed_folder(scene: fn()) {
  with_drive("p/a p/b p/c", :identities, () => {
    move("club/p", "trash/p")
    expect scan_after(1) == "Files: 3 removed.\n"
    scene()
  })
}

test "files that are moved back from the trash stay, one by one or in their folder" with scenarios {
  with_trashed_folder(() => {
    for path in each("p", "p/a p/b p/c").words() { move("trash/{path}", "club/{path}") }
    expect scan_after(1) == """
      kept: p/a (moved back, and not copied)
      kept: p/b (moved back, and not copied)
      kept: p/c (moved back, and not copied)
      Files: 3 came back.

      """

    expect on_drive() == "p/ p/a p/b p/c" and on_shelves() == ""
  })
}

test "copies are set aside, even if they get the inodes of the deleted files" with scenarios {
  with_drive("a b c", :identities, () => {
    club.delete("a b c")
    _ = scan_after(1)
    save("a b c")
    _ = scan_after(1)
    expect on_drive() == "" and on_shelves() == "a b c"
  })
}

test "a file that's moved back during a flood isn't part of it" with scenarios {
  with_trashed_folder(() => {
    save("p/b p/c")
    move("trash/p/a", "club/p/a")
    expect club.output("scan club --min-files 2").starts_with("A stale copy brought back 2 files")
    expect on_drive() == "p/ p/a" and on_shelves() == "p/b p/c"
  })
}

test "an overwrite is reported, however either version was saved" with scenarios {
  with_drive("rules=1", :identities, () => {
    save("rules=2", each(Saving.all))
    expect scan_after(1) == "Files: 1 edited.\n"
    save("rules=1", each(Saving.all))
    expect scan_after(1)
      == "overwritten: rules (an older version replaced that of 2027-03-01)\nFiles: 1 came back.\n"
    expect read_file("club/rules") == "1"
  })
}

test "a file that's moved back stays, even in the place of a copy that a flood then takes in"
    with scenarios {
  with_trashed_folder(() => {
    save("p/a")
    expect scan_after(0).contains("kept: p/a (came back, but not in a flood)")
    move("trash/p/a", "club/p/a")
    save("p/b p/c")
    expect club.output("scan club --min-files 2").starts_with("A stale copy")
    expect on_drive() == "p/ p/a" and on_shelves() == "p/b p/c"
  })
}

test "files that are moved back stay, even if exact copies stood in for them a while"
    with scenarios {
  with_drive("p/a p/b p/c", :identities, () => {
    move("club/p", "trash/p")
    save("p/a p/b p/c")
    expect scan_after(1) == "No files have changed.\n"
    club.remove_folder("p")
    _ = scan_after(1)
    move("trash/p", "club/p")
    expect scan_after(1).count("moved back") == 3 and on_drive() == "p/ p/a p/b p/c"
  })
}

test "a stale copy is set aside, even if the files' new folder is renamed before the same scan"
    with scenarios {
  with_drive("p/a=1 p/b=2 p/c=3", :identities, () => {
    move("club/p", "club/q")
    _ = scan_after(1)
    move("club/q", "club/r")
    save("p/a=1 p/b=2 p/c=3")
    expect scan_after(1).starts_with("A stale copy brought back 3 files")
    expect on_drive() == "r/ r/a=1 r/b=2 r/c=3" and on_shelves() == "p/a=1 p/b=2 p/c=3"
  })
}

test "files that are copied back, and deleted where they had gone, were moved back" with scenarios {
  with_drive("p/a=1 p/b=2 p/c=3", :identities, () => {
    move("club/p", "club/q")
    _ = scan_after(1)
    save("p/a=1 p/b=2 p/c=3")
    club.remove_folder("q")
    expect scan_after(1).count("moved back") == 3 and on_shelves() == ""
  })
}

test "the report says where a file was moved, and not where one that's just like it was"
    with scenarios {
  with_drive("p/a=1 p/b=1 p/c=1", :identities, () => {
    move("club/p/a", "club/q/a")
    move("club/p/b", "club/q/b")
    club.delete("p/c")
    _ = scan_after(1)
    save("p/a=1 p/b=1 p/c=1")
    expect scan_after(1).contains("""
      set aside: p/a (moved to q/a on 2027-03-02)
      set aside: p/b (moved to q/b on 2027-03-02)
      set aside: p/c (deleted on 2027-03-02)
      """)
  })
}

test "marked files stay if I move them to their later folder before the next scan" with scenarios {
  with_drive("p/a=1 p/b=2 p/c=3", :identities, () => {
    move("club/p", "club/q")
    _ = scan_after(1)
    club.remove_folder("q")
    _ = scan_after(1)
    save("p/a=1 p/b=2 p/c=3")
    if each(true, false) { _ = scan_after(1) }

    _ = club.output("keep club p")
    move("club/p", "club/q")
    _ = scan_after(1)
    expect on_drive() == "q/ q/a=1 q/b=2 q/c=3" and on_shelves() == ""
  })
}

test "whatever fails in keep, the files that it has put back stay when they're moved"
    with scenarios {
  set_time_limit(240s)
  with_drive("p/a=1 p/b=2 p/c=3", :identities, () => {
    move("club/p", "club/q")
    _ = scan_after(1)
    club.remove_folder("q")
    _ = scan_after(1)
    save("p/a=1 p/b=2 p/c=3")
    expect scan_after(0).ends_with("3 set aside.\n")

    simulate(() => { _ = run_command("keep club p") })
    put_back = on_drive().replace("p/", "q/")
    move("club/p", "club/q")
    expect not club.output("scan club --min-files 1").contains("set aside")
    expect on_drive() == put_back
  })
}

table Place | path: Str {
  a         | "club/a"
  b         | "club/b"
  c         | "club/p/c"
  trash     | "trash/a"
}

// Its contents were discarded at every path, and one file makes a flood. A scan follows each move
// that's paired with true.
test "a marked file is never set aside, wherever it's moved and whenever scans run" (
  moves: [(Place, Bool); 5],
  was_set_aside: Bool,
) with scenarios {
  set_time_limit(240s)
  with_drive("a=1 b=1 p/c=1", :identities, () => {
    club.delete("a b p/c")
    _ = scan_after(1)
    save("a=1")
    if was_set_aside { _ = club.output("scan club --min-files 1") }
    _ = club.output("keep club a")

    var place = Place.a
    for (next, is_scanned) in moves {
      if next != place { move(place.path, next.path) }
      place = next
      if is_scanned { _ = club.output("scan club --min-files 1") }
      expect on_shelves() == ""
    }
  })
}
