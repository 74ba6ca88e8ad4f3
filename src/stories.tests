// Plays generated stories on the real main and on the model, and compares the two after each step.
import server/scenarios { wait }
import ./club { Saving, on_drive, on_shelves, output, save, with_drive }
import ./model { Limits, Model, Version, text_of }

table File | path: Str {
  a        | "a"
  b        | "p/b"
  c        | "p/c"
  d        | "p/q/d"
  lock     | "p/~$b"
}

table Folder | path: Str {
  p          | "p"
  q          | "p/q"
}

type Target = file(File) | folder(Folder)

type Year = Int where 2018 <= it <= 2020
type MaxSize = Int where 2 <= it <= 5
type Hold = Int where 0 <= it <= 12  // minutes
type MaxTotal = Int where 0 <= it <= 11

type Step =
  | save(File, Version, Saving)
  | save_old(File, Version, Saving, Year)
  | rename(File, File)
  | delete(Target)
  | trash(Target)
  | move_back(Target)
  | keep(Target)
  | copy_to_laptop
  | copy_from_laptop(Saving)
  | pause
  | protect(MaxSize, Hold, MaxTotal?)
  | recover(Target?)  // None is the whole drive.
  | dismiss(Target?)
  | adopt(File)  // The first version that was recovered beside it is moved over it.

data Story { model: Model, laptop: Map<Text, Version> = Map() }

fn Target.path(self) -> Str {
  match self {
    :file(file) => file.path
    :folder(folder) => folder.path
  }
}

fn Story.save(edit self, path: Str, version: Version, saving: Saving) {
  club.save("{path}={text_of(version)}", saving)
  @model.save("club/{path}", version, saving == :in_place)
}

// A file may replace another, but a folder is only moved to a free path.
fn Story.move(edit self, from: Str, to: Str) {
  item = @model.items.get(from) else return
  if from == to or (item.version is none and @model.items.has(to)) { return }
  club.move(from, to)
  @model.move(from, to)
}

fn Story.play(edit self, step: Step) {
  @pass(1)
  match step {
    :save(file, version, saving) => @save(file.path, version, saving)
    :save_old(file, version, saving, year) => {
      @save(file.path, version, saving)
      club.set_date(file.path, "{year}-01-01")
      @model.items["club/{file.path}"].modified = (year - 2027) * 365 * 24 * 60
    }
    :rename(from, to) => @move("club/{from.path}", "club/{to.path}")
    :delete(target) => if @model.items.has("club/{target.path()}") {
      if target is :file(_) {
        club.delete(target.path())
      } else {
        club.remove_folder(target.path())
      }

      @model.delete("club/{target.path()}")
    }
    :trash(target) => @move("club/{target.path()}", "trash/{target.path()}")
    :move_back(target) => @move("trash/{target.path()}", "club/{target.path()}")
    :keep(target) => @keep(target.path())
    :copy_to_laptop => {
      @laptop = Map()
      for file in File.all {
        if @model.items.get("club/{file.path}")?.version is some(version) {
          @laptop[file.path] = version
        }
      }
    }
    :copy_from_laptop(saving) => for path, version in copy @laptop { @save(path, version, saving) }
    :pause => @pass(@model.gap)
    :protect(max_size, hold, max_total) => @protect(Limits { max_size, hold, max_total })
    :recover(target) => @recover(target?.path() else ".")
    :dismiss(target) => @dismiss(target?.path() else ".")
    :adopt(file) => {
      path = "club/{file.path}"
      (folder, some(name)) = path.cut_last('/') else panic("it has a slash")
      @move("{folder}/recovered-1-{name}", path)
    }
  }
}

fn Story.pass(edit self, minutes: Int) {
  wait(1m * minutes)
  @model.now += minutes
}

fn Story.keep(edit self, path: Str) {
  files = @model.files_to_keep(path)
  ended = scenarios.run_command("keep club {path}")
  expect ended.exit_code == if files.is_empty() { 1 } else { 0 }
  expect ended.stdout.lines().filter(line => line.starts_with("marked: ")).join(" ")
    == files.map(file => "marked: {file}").join(" ")
  for file in files { @model.keep(file) }
}

fn Story.protect(edit self, limits: Limits) {
  (protected, too_large) = @model.protect(limits)
  var command = "protect club --max-size {limits.max_size} --hold {limits.hold * 60 + 30}s"
  if limits.max_total is some(bytes) { command.add(" --max-total {bytes}") }
  remark = if too_large > 0 { ", {too_large} too large" } else { "" }
  expect output(command) == "Files: {protected} protected{remark}.\n" + @last_line()
}

// Returns what follows the totals.
fn Story.last_line(self) -> Text {
  match @model.without_room {
    0 => ""
    1 => "No room for the spares of 1 file.\n"
    else => "No room for the spares of {@model.without_room} files.\n"
  }
}

fn Story.recover(edit self, path: Str) {
  (lines, problems) = @model.recover(path)
  ended = scenarios.run_command("recover club {path}")
  expect ended.stdout.lines().join(" ") == lines.join(" ")
  expect ended.stderr.lines().size == problems and ended.exit_code == min(problems, 1)
}

fn Story.dismiss(edit self, path: Str) {
  lines = @model.dismiss(path)
  ended = scenarios.run_command("dismiss club {path}")
  expect ended.stdout.lines().join(" ") == lines.join(" ")
  expect ended.exit_code == if lines.is_empty() { 1 } else { 0 }
}

// Returns as much of a line as the model knows.
fn undated(line: Str) -> Text? {
  if line.starts_with("kept: ") { return line }
  if line.starts_with("A stale copy") { return line.cut_text(" on ").0 }
  if line.starts_with("overwritten: ") {
    return line.cut_text(" replaced ").0.cut_text(" dated ").0
  }

  if line.starts_with("lost: ") {
    return line.cut_text(" (").0 + line[line.find_or_end(',')..].trim_suffix(")")
  }

  if line.starts_with("set aside: ") { line.cut_text(" (").0 } else { none }
}

fn Story.scan(edit self) {
  @pass(1)

  // The half minute covers the time that commands take.
  printed = output("scan club --min-files {@model.min_files} --gap {@model.gap * 60 + 30}s")
  expect printed.lines().filter_map(undated).sorted() == @model.scan()
  expect printed.ends_with(@last_line()) and printed.contains("No room") == (@last_line() != "")
}

fn Story.compare(self) {
  expect on_drive().words().list().sorted().join(" ") == @model.on_drive()
  expect on_shelves() == @model.on_shelves() and club.replaced() == @model.replaced()
  for version in Version.all {
    spare = scenarios.read_file("club/{club.spare_of(text_of(version))}")
    expect spare == if @model.spares.has(version) { some(text_of(version)) } else { none }
  }

  lost = output("list club").lines().filter_map(undated).filter(line => line.starts_with("lost: "))
  expect lost.sorted() == @model.lost_lines()
}

type MinFiles = Int where 1 <= it <= 3

// Plays the steps on a drive that has every file, as the laptop does. A scan follows each step
// that's paired with true.
fn check_story(steps: [(Step, Bool)], min_files: MinFiles) {
  with_drive("z=one", :identities, () => {
    var story = Story { model: Model { min_files, gap: 3 } }
    story.model.save("club/z", :one, false)
    _ = story.model.scan()
    for file in File.all {
      story.play(:save(file, Version.all[Int(file) % 4], :as_new_file))
    }

    story.play(:copy_to_laptop)
    story.scan()
    for (step, is_scanned) in steps {
      story.play(step)
      if is_scanned { story.scan() }
      story.compare()
    }
  })
}

test "the drive, the shelves and the reports match the model" (
  steps: [(Step, Bool); 40],
  min_files: MinFiles,
) with scenarios {
  set_time_limit(240s)
  check_story(steps, min_files)
}

// With so few kinds of step, originals and copies often meet at one path.
table CrowdedStep  | step: Step {
  trash_folder     | :trash(:folder(:p))
  delete_folder    | :delete(:folder(:p))
  move_folder_back | :move_back(:folder(:p))
  move_file_back   | :move_back(:file(:b))
  copy_file        | :save(:b, :two, :as_new_file)
  copy_all         | :copy_from_laptop(:as_new_file)
  keep_other       | :keep(:file(:a))
  pause            | :pause
}

test "the program matches the model when one folder keeps coming and going" (
  steps: [(CrowdedStep, Bool); 24],
  min_files: MinFiles,
) with scenarios {
  set_time_limit(240s)
  check_story(steps.map(((crowded, is_scanned)) => (crowded.step, is_scanned)), min_files)
}

// With these, one file is often overwritten and recovered.
table LossStep  | step: Step {
  edit_file     | :save(:b, :three, :in_place)
  edit_again    | :save(:b, :one, :as_new_file)
  backdate      | :save_old(:b, :empty, :in_place, 2019)
  copy_all      | :copy_from_laptop(:as_new_file)
  copy_in_place | :copy_from_laptop(:in_place)
  delete_file   | :delete(:file(:b))
  recover_file  | :recover(:file(:b))
  recover_all   | :recover(none)
  adopt         | :adopt(:b)
}

test "the program matches the model when one file keeps being overwritten and recovered" (
  steps: [(LossStep, Bool); 24],
  min_files: MinFiles,
  hold: Hold,
) with scenarios {
  set_time_limit(240s)
  var story: List<(Step, Bool)> = [(:protect(5, hold, none), false)]
  story.append(steps.map(((loss, is_scanned)) => (loss.step, is_scanned)))
  check_story(story, min_files)
}

// With these, one file's versions come in any order, with and without their dates.
type DatedStep = save(Version) | save_old(Version, Year) | delete | recover | dismiss

fn DatedStep.step(self, saving: Saving) -> Step {
  match self {
    :save(version) => :save(:a, version, saving)
    :save_old(version, year) => :save_old(:a, version, saving, year)
    :delete => :delete(:file(:a))
    :recover => :recover(none)
    :dismiss => :dismiss(none)
  }
}

test "the program matches the model when one file's versions keep their dates" (
  steps: [(DatedStep, Saving); 24],
  min_files: MinFiles,
) with scenarios {
  set_time_limit(240s)
  var story: List<(Step, Bool)> = [(:protect(5, 12, none), false)]
  story.append(steps.map(((dated, saving)) => (dated.step(saving), true)))
  check_story(story, min_files)
}

// With these, versions often leave the drive altogether, and compete for room.
type RoomStep =
  | save(File, Version)
  | save_all(Version)
  | delete_folder
  | protect(MaxSize, MaxTotal)
  | recover(File)
  | dismiss

fn RoomStep.steps(self) -> List<Step> {
  match self {
    :save(file, version) => [:save(file, version, :in_place)]
    :save_all(version) => File.all.map(file => Step.save(file, version, :as_new_file))
    :delete_folder => [:delete(:folder(:p))]
    :protect(max_size, max_total) => [:protect(max_size, 12, max_total)]
    :recover(file) => [:recover(:file(file))]
    :dismiss => [:dismiss(none)]
  }
}

test "the program matches the model when room is short" (
  steps: [(RoomStep, Bool); 16],
  min_files: MinFiles,
  max_total: MaxTotal,
) with scenarios {
  set_time_limit(240s)
  var story: List<(Step, Bool)> = [(:protect(5, 12, max_total), false)]
  for (room_step, is_scanned) in steps {
    parts = room_step.steps()
    for at, step in parts { story.push((step, is_scanned and at == parts.size - 1)) }
  }

  check_story(story, min_files)
}

// These keep two versions close to the limit, beside the contents that z always has.
table TightStep | step: Step {
  save_two      | :save(:a, :two, :in_place)
  save_three    | :save(:a, :three, :in_place)
  save_one      | :save(:a, :one, :in_place)
  other_two     | :save(:b, :two, :in_place)
  other_three   | :save(:b, :three, :in_place)
  delete_folder | :delete(:folder(:p))
  dismiss       | :dismiss(none)
  no_limit      | :protect(5, 12, none)
  room_for_one  | :protect(5, 12, 8)
}

test "the program matches the model when two versions compete for room that only one can have" (
  steps: [(TightStep, Bool); 32],
) with scenarios {
  set_time_limit(240s)
  check_story(steps.map(((tight, is_scanned)) => (tight.step, is_scanned)), 3)
}
