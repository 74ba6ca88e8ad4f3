// Helpers for the tests that run the real main on a simulated machine. Its drive is the folder
// club.
import codec
import file_details
import io
import sha256
import sim
import system { FileTime }
import time
import unix { FileIdentity, FileInfo, Metadata }
import server/scenarios { CommandResult, main_host, run_command, wait }
import ./drive_paths
import ./main

// Runs a command that has to succeed, and returns what it printed.
pub fn output(arguments: Str) -> Text {
  ended = run_command(arguments)
  expect ended.stderr == "" and ended.exit_code == 0
  ended.stdout
}

pub fn refusal(message: Str) -> CommandResult {
  CommandResult { exit_code: 1, stderr: "cameback: {message}\n" }
}

pub fn scan_after(days: Int) -> Text {
  wait(24h * days)
  output("scan club")
}

// Has the test run once for each file operation of `command`, with `meanwhile` just before that
// one. The command has to make fewer than `limit`. The second result is none in the runs past its
// last.
pub fn at_each_file_operation<A, B>(
  limit: Int,
  command: concurrent fn() -> A,
  meanwhile: concurrent fn() -> B,
) -> (A, B?) {
  operation = each(1..=limit)
  results = sim.pause_at_file_operation(operation, 1m, command, _ => meanwhile())
  if operation == limit { expect results.1 is none }  // So no operation was left out.
  results
}

// Lists what's below a folder, in the form that `save` takes. A folder ends in a slash.
fn listed(top: Path) -> List<Text> {
  main_host().run_function(() => {
    walked = io.walk(top, below => below != ".cameback") catch _ { [] }
    walked.filter(entry => entry.name != ".cameback").map(entry => {
      if entry.stat.kind is :folder { return "{entry.name}/" }
      text = io.read_text(entry.path) catch e { panic("{e}") }
      if entry.name.ends_with(text) { entry.name } else { "{entry.name}={text}" }
    })
  })
}

pub fn on_drive() -> Text { listed("club").join(" ") }

// Lists the files on every shelf.
pub fn on_shelves() -> Text { on_shelves_in("club/.cameback/set-aside") }

// Lists the files that recovered ones have replaced.
pub fn replaced() -> Text { on_shelves_in("club/.cameback/replaced") }

fn on_shelves_in(top: Path) -> Text {
  files = listed(top).filter(name => not name.ends_with("/"))
  files.map(name => copy (name.cut('/').1 else name)).sorted().join(" ")
}

// Lists what the spares hold.
pub fn in_spares() -> Text {
  listed("club/.cameback/spares").map(name => copy (name.cut('=').1 else name)).sorted().join(" ")
}

// Returns the path of the spare of a file that holds `text`.
pub fn spare_of(text: Str) -> Text { ".cameback/spares/{codec.hex(sha256.sha256(text))}" }

pub fn remove_folder(name: Str) {
  main_host()
    .run_function(() => io.remove_tree(system.any_path("club/{name}")) catch e { panic("{e}") })
}

// Gives the simulated disk times of creation. That disk never changes a file's time of access by
// itself, so `save` keeps them there.
type CreationTimes {}

CreationTimes is FileInfo {
  fn id_of(self, file: system.OpenFile) -> FileInfo.id_of {
    match FileInfo.stat_of(file) {
      :ok(metadata) => :ok(FileIdentity { mount: 0, created: metadata.accessed.to_nanos() })
      :failed(reason) => :failed(reason)
    }
  }

  forward stat, stat_of, open_parent, read_folder, read_names, read_link_in, disk_space
  forward get_attribute, read_attributes, check_access, has_writer_in, real_path_of
  forward take_cause, forget_causes, are_new_files_private
}

fn main_with_identities() -> u8 {
  with FileInfo = CreationTimes {} { main.main() }
}

// Files only have identities on a disk that keeps times of creation.
pub type DiskKind = identities | no_identities

// Runs a scene on a machine whose disk is empty.
pub fn with_machine(disk: DiskKind, scene: fn()) {
  match disk {
    :identities => scenarios.run(main_with_identities, autostart: false, scene)
    :no_identities => scenarios.run(main.main, autostart: false, scene)
  }
}

// Runs a scene on a drive that has these files, and a first inventory of them.
pub fn with_drive(files: Str, disk: DiskKind, scene: fn()) {
  with_machine(disk, () => {
    save(files)
    _ = output("init club")
    scene()
  })
}

// The same, on a disk with identities, and after `protect` with these options.
pub fn with_protected(files: Str, options: Str, scene: fn()) {
  with_drive(files, :identities, () => {
    _ = output("protect club {options}")
    scene()
  })
}

// Runs a scene just after a stale copy has brought back the folder p, and before any scan.
pub fn with_flood(disk: DiskKind, scene: fn()) {
  with_drive("p/a p/b p/q/c", disk, () => {
    remove_folder("p")
    _ = scan_after(1)
    wait(24h)
    save("p/a p/b p/q/c")
    scene()
  })
}

// Sets a flood aside, and scans again once its folders may be removed.
pub fn clear_up() {
  _ = scan_after(0)
  wait(1h)
  _ = scan_after(0)
}

pub type Saving = in_place | as_new_file

// Saves files that are given as "plans/a=text", or as "plans/a" if the path is also the text. A new
// file may get the inode of the one that it replaces.
pub fn save(files: Str, saving: Saving = :as_new_file) {
  for word in files.words() {
    wait(1ms)  // So no two files have the same time of creation.
    (path, text) = word.cut('=')
    if saving == :as_new_file { delete(path) }
    main_host().run_function(() => save_file(path, text else path) catch e { panic("{e}") })
  }
}

fn save_file(path: Str, text: Str) {
  full_path = system.any_path("club/{path}")
  io.make_folders(system.any_path(drive_paths.parent("club/{path}")))
  now = FileTime.of(Clock.now())
  created = file_details.metadata(full_path, false)?.accessed else now
  file = io.open_to_write(full_path)
  file.resize(0)
  file.add(text)
  file_details.set_times(full_path, now, created)
  file.sync()
}

// Gives a file to a member, who alone may change it.
pub fn make_private(path: Str) {
  main_host().run_function(() => {
    file_details.chown(system.any_path("club/{path}"), 1001, 50) catch e { panic("{e}") }
    file_details.chmod(system.any_path("club/{path}"), 0o640) catch e { panic("{e}") }
  })
}

// Gives a file another time of modification, as a copy that keeps its times does.
pub fn set_modified(path: Str, modified: FileTime) {
  created = metadata(path).accessed
  main_host().run_function(() => {
    file_details.set_times(system.any_path("club/{path}"), modified, created) catch e {
      panic("{e}")
    }
  })
}

// Dates a file at noon on a day that's written as 2019-05-01.
pub fn set_date(path: Str, day: Str) {
  set_modified(path, FileTime.of(time.parse("{day}T12:00:00Z") else panic("it's a date")))
}

pub fn metadata(path: Str) -> Metadata {
  main_host().run_function(() => {
    found = file_details.metadata(system.any_path("club/{path}"), false) catch e { panic("{e}") }
    found else panic("the file is there")
  })
}

pub fn delete(paths: Str) {
  for path in paths.words() {
    main_host()
      .run_function(() => io.remove(system.any_path("club/{path}")) catch e { panic("{e}") })
  }
}

// Renames a file or a folder. These paths start above the drive, as in club/a or trash/a.
pub fn move(from: Str, to: Str) {
  main_host().run_function(() => {
    io.make_folders(system.any_path(drive_paths.parent(to))) catch e { panic("{e}") }
    io.rename(system.any_path(from), system.any_path(to)) catch e { panic("{e}") }
  })
}
