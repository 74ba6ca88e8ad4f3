// Plays generated stories on the real main and on the model, and compares the two after each step.
import system { FileTime }
import server/scenarios { wait }
import ./club { Saving, on_drive, on_shelves, output, with_identities }
import ./model { Model, Version, text_of }

table File | path: Str {
  a        | "a"
  b        | "p/b"
  c        | "p/c"
  d        | "p/q/d"
  lock     | "p/~$b"
}

table Folder | path: Str {
  p          | "p"
  q          | "p/q"
}

type Target = file(File) | folder(Folder)

type Year = Int where 2018 <= it <= 2020

type Step =
  | save(File, Version, Saving)
  | save_old(File, Version, Saving, Year)
  | rename(File, File)
  | delete(Target)
  | trash(Target)
  | move_back(Target)
  | keep(Target)
  | copy_to_laptop
  | copy_from_laptop(Saving)
  | pause

data Story { model: Model, laptop: Map<Text, Version> = Map() }

fn Target.path(self) -> Str {
  match self {
    :file(file) => file.path
    :folder(folder) => folder.path
  }
}

fn Story.save(edit self, path: Str, version: Version, saving: Saving) {
  club.save("{path}={text_of(version)}", saving)
  @model.save("club/{path}", version, saving == :in_place)
}

// A file may replace another, but a folder is only moved to a free path.
fn Story.move(edit self, from: Str, to: Str) {
  item = @model.items.get(from) else return
  if from == to or (item.version is none and @model.items.has(to)) { return }
  club.move(from, to)
  @model.move(from, to)
}

fn Story.play(edit self, step: Step) {
  @pass(1)
  match step {
    :save(file, version, saving) => @save(file.path, version, saving)
    :save_old(file, version, saving, year) => {
      @save(file.path, version, saving)
      club.set_modified(file.path, FileTime.from_seconds((year - 1970) * 365 * 86_400))
      @model.items["club/{file.path}"].modified = (year - 2027) * 365 * 24 * 60
    }
    :rename(from, to) => @move("club/{from.path}", "club/{to.path}")
    :delete(target) => if @model.items.has("club/{target.path()}") {
      if target is :file(_) {
        club.delete(target.path())
      } else {
        club.remove_folder(target.path())
      }

      @model.delete("club/{target.path()}")
    }
    :trash(target) => @move("club/{target.path()}", "trash/{target.path()}")
    :move_back(target) => @move("trash/{target.path()}", "club/{target.path()}")
    :keep(target) => @keep(target.path())
    :copy_to_laptop => {
      @laptop = Map()
      for file in File.all {
        if @model.items.get("club/{file.path}")?.version is some(version) {
          @laptop[file.path] = version
        }
      }
    }
    :copy_from_laptop(saving) => for path, version in copy @laptop { @save(path, version, saving) }
    :pause => @pass(@model.gap)
  }
}

fn Story.pass(edit self, minutes: Int) {
  wait(1m * minutes)
  @model.now += minutes
}

fn Story.keep(edit self, path: Str) {
  files = @model.files_to_keep(path)
  ended = scenarios.run_command("keep club {path}")
  expect ended.exit_code == if files.is_empty() { 1 } else { 0 }
  expect ended.stdout.lines().filter(line => line.starts_with("marked: ")).join(" ")
    == files.map(file => "marked: {file}").join(" ")
  for file in files { @model.keep(file) }
}

// Returns as much of a line as the model knows.
fn undated(line: Str) -> Text? {
  if line.starts_with("kept: ") { return line }
  if line.starts_with("A stale copy") { return line.cut_text(" on ").0 }
  if line.starts_with("overwritten: ") {
    return line.cut_text(" replaced ").0.cut_text(" dated ").0
  }

  if line.starts_with("set aside: ") { line.cut_text(" (").0 } else { none }
}

fn Story.scan(edit self) {
  @pass(1)

  // The half minute covers the time that commands take.
  printed = output("scan club --min-files {@model.min_files} --gap {@model.gap * 60 + 30}s")
  expect printed.lines().filter_map(undated).sorted() == @model.scan()
}

fn Story.compare(self) {
  expect on_drive().words().list().sorted().join(" ") == @model.on_drive()
  expect on_shelves() == @model.on_shelves()
}

type MinFiles = Int where 1 <= it <= 3

// Plays the steps on a drive that has every file, as the laptop does. A scan follows each step
// that's paired with true.
fn check_story(steps: [(Step, Bool)], min_files: MinFiles) {
  with_identities("z=one", () => {
    var story = Story { model: Model { min_files, gap: 3 } }
    story.model.save("club/z", :one, false)
    _ = story.model.scan()
    for file in File.all {
      story.play(:save(file, Version.all[Int(file) % 4], :as_new_file))
    }

    story.play(:copy_to_laptop)
    story.scan()
    for (step, is_scanned) in steps {
      story.play(step)
      if is_scanned { story.scan() }
      story.compare()
    }
  })
}

test "the drive, the shelves and the reports match the model" (
  steps: [(Step, Bool); 40],
  min_files: MinFiles,
) with scenarios {
  set_time_limit(240s)
  check_story(steps, min_files)
}

// With so few kinds of step, originals and copies often meet at one path.
table CrowdedStep  | step: Step {
  trash_folder     | :trash(:folder(:p))
  delete_folder    | :delete(:folder(:p))
  move_folder_back | :move_back(:folder(:p))
  move_file_back   | :move_back(:file(:b))
  copy_file        | :save(:b, :two, :as_new_file)
  copy_all         | :copy_from_laptop(:as_new_file)
  keep_other       | :keep(:file(:a))
  pause            | :pause
}

test "they match it too when one folder keeps coming and going" (
  steps: [(CrowdedStep, Bool); 24],
  min_files: MinFiles,
) with scenarios {
  set_time_limit(240s)
  check_story(steps.map(((crowded, is_scanned)) => (crowded.step, is_scanned)), min_files)
}
