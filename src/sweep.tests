// These tests run the real main on floods, to see what's set aside and what stays.
import server/scenarios { read_file, run_command, wait }
import ./club {
  at_each_file_operation, clear_up, delete, on_drive, on_shelves, output, remove_folder, save,
  scan_after, with_drive, with_flood,
}

test "a flood is dated, and told from the work that came with it" with scenarios {
  with_drive("rules=1", :no_identities, () => {
    save("p/a p/b p/c")
    _ = scan_after(10)
    delete("p/a p/b p/c")
    save("rules=2", :in_place)
    _ = scan_after(100)

    wait(24h * 800)
    save("p/a p/b p/c=edited p/new rules=1", :in_place)
    heading = """
      A stale copy brought back 3 files on 2029-08-27 at 09:00.
        It resembles the drive from 2027-03-11 until 2027-06-19 (3 of 3 match).
        The copy is probably 2.1 years to 2.4 years old.

      """

    expect scan_after(1) == heading + """
      kept: p/c (edited)
      kept: p/new (new)
      overwritten: rules (an older version replaced that of 2027-03-11)
      set aside: p/a (deleted on 2027-06-19)
      set aside: p/b (deleted on 2027-06-19)
      Files: 2 added, 3 came back, 2 set aside.

      """

    expect output("history club").ends_with(heading)
    expect on_drive() == "p/ p/c=edited p/new rules=1" and on_shelves() == "p/a p/b"
  })
}

test "a file that comes back alone is left in place" with scenarios {
  with_drive("a b c", :no_identities, () => {
    delete("a b c")
    _ = scan_after(1)
    save("a")
    expect scan_after(1) == "kept: a (came back, but not in a flood)\nFiles: 1 came back.\n"
    expect scan_after(1) == "No files have changed.\n"
    expect read_file("club/a") == "a"
  })
}

test "two lock files and one restore aren't a flood" with scenarios {
  with_drive("plans/a plans/b plans/c rules .lock= ~$rules=Anna", :no_identities, () => {
    delete(".lock ~$rules plans/a")
    _ = scan_after(1)
    save(".lock= ~$rules=Anna plans/a")
    expect scan_after(0) == """
      kept: .lock (came back, but not in a flood)
      kept: plans/a (came back, but not in a flood)
      kept: ~$rules (came back, but not in a flood)
      Files: 3 came back.

      """
  })
}

test "lock files that come with a real flood are set aside, and not counted" with scenarios {
  with_drive("plans/a plans/b plans/c rules .lock= ~$rules=Anna", :no_identities, () => {
    delete(".lock ~$rules")
    remove_folder("plans")
    _ = scan_after(1)
    save(".lock= ~$rules=Anna plans/a plans/b plans/c")
    printed = scan_after(0)
    expect printed.contains("brought back 3 files") and printed.contains("(3 of 3 match)")
    expect printed.ends_with("Files: 5 came back, 5 set aside.\n")
  })
}

test "the options say what makes a flood" with scenarios {
  with_drive("a b", :no_identities, () => {
    delete("a b")
    _ = scan_after(1)
    save("a")
    wait(2h)
    save("b")
    expect run_command("scan club --min-files 0").exit_code == 2
    (options, is_flood) =
      each(("--min-files 2 --gap 3h", true), ("--min-files 2", false), ("--gap 3h", false))
    expect output("scan club {options}").starts_with("A stale copy") == is_flood
  })
}

test "marking a file doesn't lump the day's restores together" with scenarios {
  with_drive("a b c other", :no_identities, () => {
    delete("a b c")
    _ = scan_after(1)
    for path in ["a", "b", "c"] {
      wait(2h)
      save(path)
    }

    wait(2h)
    _ = output("keep club other")
    expect not scan_after(0).contains("A stale copy") and on_drive() == "a b c other"
  })
}

test "a copy's last file is set aside, at whatever moment of a scan it arrives" with scenarios {
  with_drive("p/a p/b p/c p/d", :no_identities, () => {
    delete("p/a p/b p/c p/d")
    _ = scan_after(1)
    wait(24h)
    save("p/a p/b p/c")
    (_, arrival) = at_each_file_operation(300, () => run_command("scan club"), () => save("p/d"))
    if arrival is none { return }

    _ = scan_after(1)
    expect on_drive() == "p/" and on_shelves() == "p/a p/b p/c p/d"
  })
}

test "revived folders go with their files, and so does a second flood" with scenarios {
  with_flood(:no_identities, () => {
    clear_up()
    expect on_drive() == "" and on_shelves() == "p/a p/b p/q/c"
    expect scan_after(1) == "No files have changed.\n"

    save("p/a p/b p/q/c p/new")
    expect scan_after(0).contains("from 2027-03-01 or earlier until 2027-03-02 (3 of 3 match)")
    expect on_drive() == "p/ p/new p/q/" and on_shelves() == "p/a p/a p/b p/b p/q/c p/q/c"

    // The outer folder was spared, so it's the members' own again.
    delete("p/new")
    _ = scan_after(1)
    expect on_drive() == "p/"
  })
}

test "moved files are set aside at their old paths, and the old folder stays" with scenarios {
  with_drive("p/a=1 p/b=2 p/c=3", :no_identities, () => {
    delete("p/a p/b p/c")
    save("q/a=1 q/b=2 q/c=3")
    _ = scan_after(1)
    save("p/a=1 p/b=2 p/c=3")
    expect scan_after(1).contains("set aside: p/a (moved to q/a on 2027-03-02)\n")
    expect on_drive() == "p/ q/ q/a=1 q/b=2 q/c=3"
  })
}

test "the tail of a copy that a scan interrupted is set aside too" with scenarios {
  with_drive("p/a p/b p/c p/d", :no_identities, () => {
    remove_folder("p")
    _ = scan_after(1)
    save("p/a p/b p/c p/d=half")
    _ = scan_after(0)
    save("p/d", :in_place)
    _ = scan_after(1)
    expect on_drive() == "" and on_shelves() == "p/a p/b p/c p/d"
    expect output("history club").count("A stale copy") == 1
  })
}

test "a flood that goes on after its first file was marked is listed once" with scenarios {
  with_drive("a b c d e", :no_identities, () => {
    delete("a b c d e")
    _ = scan_after(1)
    save("a")
    wait(1m)
    save("b c d")
    _ = scan_after(0)
    _ = output("keep club a")
    save("e")
    _ = scan_after(0)
    expect output("history club").count("A stale copy") == 1
  })
}

test "a file that's saved at any moment of a scan stays on the drive" with scenarios {
  with_flood(:no_identities, () => {
    (_, saved) = at_each_file_operation(
      300,
      () => run_command("scan club"),
      () => save("p/a=edited", :in_place),
    )
    if saved is none { return }

    expect read_file("club/p/a") == "edited" and not on_shelves().contains("edited")
    _ = scan_after(0)
    expect read_file("club/p/a") == "edited"
  })
}

type Version = one | two | three

// What the spec's rules say of one path, if every comeback is a flood.
data Model {
  there: Version? = none,
  scanned: Version? = none,
  in_use: Set<Version> = Set(),  // the versions since the last deletion
  discarded: Set<Version> = Set(),
  aside: List<Version> = [],
  is_marked: Bool = false,
}

fn Model.scan(edit self) {
  if @there is some(version) {
    if @discarded.has(version) and not @is_marked {
      @aside.push(version)
      @there = none
    } else {
      @in_use.add(version)
    }
  } else if @scanned is not none {
    @discarded.add_all(@in_use)
    @in_use = Set()
  }

  @scanned = @there
}

test "the drive and the shelves match a simple model" (steps: [(Version?, Bool); 12], keep_at: u8)
    with scenarios {
  with_drive("a=one", :no_identities, () => {
    var model = Model { there: :one }
    model.scan()
    for at, (saved, is_scanned) in steps {
      if saved is some(version) { save("a={version.name}", :in_place) } else { delete("a") }
      model.there = saved
      if at == keep_at % 24 {
        _ = output("keep club a")
        model.is_marked = true
        if model.there is none { model.there = model.aside.pop() }
      }

      if is_scanned {
        _ = output("scan club --min-files 1")
        model.scan()
      }

      expect read_file("club/a") == model.there.map(version => version.name)
      expect on_shelves() == model.aside.map(version => "a={version.name}").sorted().join(" ")
    }
  })
}
