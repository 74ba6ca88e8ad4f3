// These tests run the real main's watch.
import io
import server/scenarios { main_host, run_command, start_command, wait, write_file }
import ./club { delete, on_drive, on_shelves, output, remove_folder, save, with_drive, with_flood }

test "watch notices a deletion, and clears up a flood once the copy is over" with scenarios {
  with_drive("p/a p/b p/c p/d", :no_identities, () => {
    watcher = start_command("watch club")
    wait(1s)
    remove_folder("p")
    wait(2m)
    for path in ["p/a", "p/b", "p/c", "p/d", "p/new"] {
      save(path)
      wait(40s)
    }

    expect on_shelves() == "" and watcher.stdout() == ""
    wait(5m)
    expect on_drive() == "p/ p/new" and on_shelves() == "p/a p/b p/c p/d"
    expect watcher.stdout().count("A stale copy brought back 4 files") == 1

    // Other commands work beside it.
    _ = output("keep club p")
    wait(5m)
    expect on_drive() == "p/ p/a p/b p/c p/d p/new" and watcher.stderr() == ""
    watcher.signal(:term)
    expect watcher.wait_for_exit(1s) == 143
  })
}

test "watch scans a drive that's never quiet" with scenarios {
  with_drive("a", :no_identities, () => {
    _ = start_command("watch club --quiet 10m")
    wait(1s)
    delete("a")
    for turn in 0..13 {
      save("log={turn}", :in_place)
      wait(5m)
    }

    expect output("history club").contains("1 removed")
  })
}

test "watch outlasts a full disk" with scenarios {
  with_flood(:no_identities, () => {
    main_host().edit_disk(disk => disk.free_bytes = 0)
    watcher = start_command("watch club")
    wait(5m)
    expect watcher.stderr().contains("full") and on_shelves() == ""
    main_host().edit_disk(disk => disk.free_bytes = 1_000_000)
    wait(1h)
    expect on_shelves() == "p/a p/b p/q/c"
  })
}

test "watch ends if the drive has no history, or goes away" with scenarios {
  with_drive("a", :no_identities, () => {
    write_file("other/a", "a")
    expect run_command("watch other").exit_code == 1

    watcher = start_command("watch club")
    wait(1s)
    main_host().run_function(() => io.rename("club", "moved") catch e { panic("{e}") })
    expect watcher.wait_for_exit(5m) == 1
  })
}
