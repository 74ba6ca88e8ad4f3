// These tests run the real main while a copy is under way.
import io
import system
import server/scenarios { main_host, read_file, wait }
import ./club { on_drive, on_shelves, output, remove_folder, save, scan_after, with_identities }

// Copies a file as `cp` does, which fails if its folder has gone.
fn copy_in(path: Str) -> Bool {
  main_host().run_function(() => {
    io.save(system.any_path("club/{path}"), path) catch _ { return false }
    true
  })
}

// Runs a scene just after a scan has set aside all that was in the revived folder plans.
fn with_emptied_folder(scene: fn()) {
  with_identities("plans/a plans/b plans/c rules", () => {
    remove_folder("plans")
    _ = scan_after(1)
    save("plans/a plans/b plans/c")
    _ = output("scan club --gap 2s")
    expect on_shelves() == "plans/a plans/b plans/c"
    scene()
  })
}

test "an emptied folder stays until the gap has passed, and then any real scan removes it"
    with scenarios {
  with_emptied_folder(() => {
    expect on_drive() == "plans/ rules"
    wait(3s)
    expect output("scan club --gap 2s --dry-run") == "No files have changed.\n"
    expect on_drive() == "plans/ rules"
    expect output("scan club --gap 2s") == "No files have changed.\n"
    expect on_drive() == "rules"
  })
}

test "a new plan that's copied in after the scan arrives, and stays" with scenarios {
  with_emptied_folder(() => {
    expect copy_in("plans/station")
    for _ in 0..3 {
      wait(1500ms)
      _ = output("scan club --gap 2s")
      expect on_drive() == "plans/ plans/station rules"
    }
  })
}
