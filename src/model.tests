// A plain model of a drive, and of what README.md and NOTES.md say the program does with it. It
// shares no code with the program. Times are in minutes.

pub type Version = one | two | three | empty | thr  // The last is the beginning of three.

// A folder has no version, and no identity.
pub data Item { version: Version?, identity: Int = 0, touched: Int, modified: Int = 0 }

type Verdict = new | edited | backdated | moved_back | revived | rolled_back | recovered

// What the scans have learned of one path.
data Memory {
  there: Item? = none,
  verdict: Verdict = :new,
  is_flooded: Bool = false,
  flood_end: Int? = none,  // of the latest flood that it was in
  comebacks: List<Int> = [],
  versions: List<Version?> = [],  // oldest first
  latest: Version? = none,
  really_had: Set<Version?> = Set(),  // not just as a copy that was set aside or recovered from
  has_overwritten: Bool = false,      // whether what's there came as an overwrite
  in_use: Set<Version?> = Set(),      // the versions that were accepted since the last deletion
  discarded: Set<Version?> = Set(),
  last_held: Map<Int, Version?> = Map(),  // by each file that was here
  was_removed: Bool = false,
  ends_aside: Bool = false,
  shelf: List<Item> = [],
  is_marked: Bool = false,
  arrived: Int = 0,
  losses: List<Item> = [],
  fragments: Set<Version?> = Set(),  // what may be a fragment, if it's lost
  written_over: List<Item> = [],  // what has been there since the path was last empty, latest last
  overwriter: Version? = none,  // what the last overwrite left
  previous: Item? = none,  // what it held before the last edit or deletion that a scan saw
  is_unscanned: Bool = false,  // whether what's there was recovered since the last scan
  recovered_over: Item? = none,  // what that took the place of
  replaced: List<Item> = [],
}

pub data Limits { max_size: Int, hold: Int, max_total: Int? }

// The paths of `items` start above the drive, as in club/a or trash/a.
pub data Model {
  min_files: Int,
  gap: Int,
  now: Int = 0,
  items: Map<Text, Item> = Map(),
  memories: Map<Text, Memory> = Map(),
  identities: Int = 0,
  kept: Set<Int> = Set(),
  last_scanned: Int = 0,
  latest_flood: (Int, Int)? = none,  // when it began and ended
  limits: Limits? = none,
  spares: Set<Version> = Set(),
  without_room: Int = 0,  // how many files the last scan or protect had no room for
  last_had: Map<Version, Int> = Map(),  // when a file was last known to have each
  departures: List<List<(Text, Version)>> = [],  // what left which paths together, latest last
  recovered: Map<Int, Version?> = Map(),  // by each file that was recovered
}

fn is_in(path: Str, top: Str) -> Bool { path == top or path.starts_with("{top}/") }

fn counts_toward_floods(path: Str, item: Item) -> Bool {
  item.version is some(version) and version != :empty and not path.contains("~$")
}

fn Model.touch_parent(edit self, path: Str) {
  (folder, some(_)) = path.cut_last('/') else return
  if not @items.has(folder) { @touch_parent(folder) }
  @items[folder] = Item { version: none, touched: @now }
}

fn Model.put(edit self, path: Str, item: Item) {
  @touch_parent(path)
  @items[path] = Item { ..item, touched: @now }
}

pub fn Model.save(edit self, path: Str, version: Version, is_in_place: Bool) {
  if is_in_place and @items.get(path) is some(item) {
    @items[path] = Item { ..item, version, touched: @now, modified: @now }
  } else {
    @identities += 1
    @put(path, Item { version, identity: @identities, touched: @now, modified: @now })
  }
}

pub fn Model.delete(edit self, top: Str) {
  @items.retain((path, _) => not is_in(path, top))
  @touch_parent(top)
}

// What's inside a folder isn't touched.
pub fn Model.move(edit self, from: Str, to: Str) {
  moved = @items.filter((path, _) => is_in(path, from))
  @delete(from)
  for path, item in moved { @items["{to}{path[from.size..]}"] = item }
  @put(to, moved[from])
}

fn Memory.is_stale(self) -> Bool { @there is not none and @verdict is :revived | :rolled_back }

fn Memory.accept(edit self) {
  item = @there else return
  @in_use.add(item.version)
  @really_had.add(item.version)
  _ = @discarded.swap_remove(item.version)
}

fn Memory.note_removal(edit self) {
  @accept()
  @discarded.add_all(@in_use)
  (@previous, @is_unscanned) = (@there, false)
  (@in_use, @there, @was_removed) = (Set(), none, true)
}

fn Memory.note_recovered(edit self, item: Item) {
  if @there is some(known) and not @is_stale() and not @has_overwritten {
    @accept()
    @written_over.push(known)
  } else {
    @written_over.clear()
  }

  @has_overwritten = false
  @versions.push_unique(item.version)
  @last_held[item.identity] = item.version
  @losses.retain(lost => lost.version != item.version)
  (@recovered_over, @there, @latest, @verdict) = (@there, item, item.version, :recovered)
  (@is_unscanned, @is_flooded, @ends_aside) = (true, false, false)
}

// If the item overwrote a version that the members have to be told of, returns what it's called.
fn Memory.note(edit self, item: Item, arrived: Int, was_moved: Bool, counts: Bool) -> Text? {
  has_returned = item.version is not none and @last_held.get(item.identity) == some(item.version)
  @last_held[item.identity] = item.version
  if replace(edit @is_unscanned, false) { @previous = @recovered_over else @previous }
  if @there is some(known) and known.version == item.version {
    if known.identity != item.identity and has_returned and @is_stale() {
      @verdict = :moved_back
      if counts { _ = @comebacks.pop() }
    }

    @there = item
    return none
  }

  @accept()
  if @there is some(known) { @written_over.push(known) } else { @written_over.clear() }
  judged = @judge(item, @there, has_returned, was_moved)
  var verdict = judged.0, told = judged.1, lost = List<Item>()
  if told is not none and @there is some(known) { lost.push(known) }

  work = @written_over.find_last_where(known => not is_beginning(known, item))
  fragments = @written_over[(work else -1) + 1..].map(known => known.version)
  if work is some(at) and not fragments.is_empty() {
    known = @written_over[at]
    if known.version != item.version
        and not @has_lost(known)
        and @judge(item, known, has_returned, was_moved) is (instead, some(called)) {
      lost.push(known)
      if told is none { (verdict, told) = (instead, called) }
    }
  }

  (@verdict, @has_overwritten) = (verdict, told is not none)
  @previous = @there else @previous
  @losses.retain(other => other.version != item.version)
  if told is not none and not @is_marked {
    for known in lost { _ = @fragments.swap_remove(known.version) }
    @losses.append(lost)
    @fragments.extend(fragments)
    @overwriter = item.version
  }

  if @verdict == :backdated and not @versions.has(item.version) {
    @versions.insert(0, item.version)
  }

  @versions.push_unique(item.version)
  (@there, @latest, @arrived, @is_flooded, @ends_aside) =
    (item, item.version, arrived, false, false)
  if @is_stale() and counts { @comebacks.push(arrived) }
  told
}

fn is_beginning(part: Item, whole: Item) -> Bool {
  (some(start), some(full)) = (part.version, whole.version) else return false
  start != full and text_of(full).starts_with(text_of(start))
}

fn Memory.has_lost(self, item: Item) -> Bool { @losses.any(lost => lost.version == item.version) }

// Judges an item that has taken the place of `known`. If that's an overwrite, it also returns what
// the item is called.
fn Memory.judge(
  self,
  item: Item,
  known: Item?,
  has_returned: Bool,
  was_moved: Bool,
) -> (Verdict, Text?) {
  newer = if known is some(there) { there.version } else { @latest }
  is_older = @versions[..@versions.find(newer) else 0].has(item.version)
  is_dated_earlier = known is some(there) and item.modified < there.modified
  verdict: Verdict = if @versions.is_empty() {
    :new
  } else if not @versions.has(item.version) {
    if is_dated_earlier { :backdated } else { :edited }
  } else if not @really_had.has(item.version) and not has_returned {
    if known is none { :edited } else { :backdated }
  } else if has_returned or was_moved {
    :moved_back
  } else if @discarded.has(item.version) {
    :revived
  } else if is_older {
    :rolled_back
  } else if is_dated_earlier and not @has_lost(item) {
    :backdated
  } else {
    :edited
  }

  is_overwrite =
    known is not none and (verdict is :revived | :backdated or (is_older and not has_returned))
  if not is_overwrite { return (verdict, none) }
  if verdict == :backdated and is_dated_earlier { return (verdict, "a version") }
  (verdict, if is_older { "an older version" } else { "a discarded version" })
}

// Returns the times of the first and last comebacks that pauses of at most `gap` link to `time`.
fn Model.linked_period(self, time: Int) -> (Int, Int) {
  times =
    @memories.values().filter(memory => not memory.is_marked).flat_map(memory => memory.comebacks)
  var from = time, to = time
  while times.first_where(other => from - @gap <= other < from) is some(earlier) { from = earlier }
  while times.first_where(other => to < other <= to + @gap) is some(later) { to = later }
  (from, to)
}

fn Model.has_on_drive(self, file: Item) -> Bool {
  @items.any((path, item) => path.starts_with("club/") and item.identity == file.identity)
}

// Returns the lines that a scan prints, less their dates, the copy's age and the totals.
pub fn Model.scan(edit self) -> List<Text> {
  var lines = List<Text>(), arrivals = List<Text>(), departed = List<Item>(), has_changed = false
  @note_what_files_have()
  before = @files()
  for path, edit memory in @memories {
    known = memory.there else continue
    if memory.is_unscanned { has_changed = true }
    if @items.has("club/{path}") { continue }
    if known.version is some(version) and version != :empty { departed.push(known) }
    memory.note_removal()
    has_changed = true
  }

  for full_path, item in @items {
    path = full_path.strip_prefix("club/") else continue
    was_moved = departed.any(gone => {
      gone.version == item.version and (gone.identity == item.identity or not @has_on_drive(gone))
    })

    edit memory = @memories.get_or_insert(path, Memory {})
    if memory.there != item and (item.version is not none or memory.there is none) {
      has_changed = true
    }

    if item.version is some(version) and memory.there?.version != version and not memory.is_marked {
      arrivals.push(path)
    }

    if @recovered.get(item.identity) == some(item.version)
        and memory.there?.identity != item.identity {
      memory.note_recovered(item)
    }

    arrived = if item.touched < @last_scanned { @now } else { item.touched }
    is_kept = @kept.has(item.identity) and memory.there?.identity != item.identity
    told = memory.note(item, arrived, was_moved or is_kept, counts_toward_floods(path, item))
    if told is some(version) and not memory.is_marked {
      lines.push("overwritten: {path} ({version}")
    }
  }

  if has_changed { @last_scanned = @now }
  lines.append(@judge(arrivals))
  @note_what_files_have()
  @note_departures(before)
  seen = @files()
  lines.append(@sweep())
  @note_departures(seen)
  @update_spares()
  lines.sorted()
}

// Finds the floods that these unmarked files began or continued.
fn Model.judge(edit self, arrivals: [Text]) -> List<Text> {
  var lines = List<Text>(), periods = Set<(Int, Int)>()
  for path in arrivals {
    if not @memories[path].is_stale() { continue }
    if not counts_toward_floods(path, @items["club/{path}"]) { continue }
    (from, to) = @linked_period(@memories[path].arrived)
    files = @memories.count((_, memory) => {
      not memory.is_marked and memory.comebacks.any(time => from <= time <= to)
    })

    if files < @min_files or periods.has((from - @gap, to + @gap)) { continue }
    periods.add((from - @gap, to + @gap))
    if @latest_flood.map(((_, ended)) => ended <= to) else true { @latest_flood = (from, to) }
    lines.push("A stale copy brought back {files.with_noun("file", "files")}")
  }

  for path, edit memory in @memories {
    ends = periods.keys()
      .filter(((from, to)) => from <= memory.arrived <= to)
      .map(((_, to)) => to - @gap)
    is_with_flood = not ends.is_empty()
    if is_with_flood and memory.is_stale() and not memory.is_marked {
      (memory.is_flooded, memory.flood_end) = (true, ends.max())
    }

    if not arrivals.has(path) { continue }
    match memory.verdict {
      :new | :edited => if is_with_flood { lines.push("kept: {path} ({memory.verdict.name})") }
      :moved_back => lines.push("kept: {path} (moved back, and not copied)")
      :revived => if not is_with_flood {
        lines.push("kept: {path} (came back, but not in a flood)")
      }
      :backdated | :rolled_back | :recovered => {}
    }
  }

  lines
}

fn Memory.is_due(self) -> Bool { not @is_marked and @verdict == :revived and @is_flooded }

// Whether a flood that reached the folder had a file no more than `gap` ago.
fn Model.is_flooding(self, folder: Str) -> Bool {
  @memories.any((path, memory) => {
    end = memory.flood_end else return false
    last = if @latest_flood is some((from, to)) and from <= end { to } else { end }
    is_in(path, folder) and @now - last <= @gap
  })
}

fn Model.sweep(edit self) -> List<Text> {
  var lines = List<Text>()
  for path in reverse @memories.keys().sorted() {
    item = @memories[path].there else continue
    if not @memories[path].is_due() { continue }

    is_in_use = @memories.any((other, inside) => {
      other.starts_with("{path}/") and inside.there is not none and not inside.is_due()
    })

    if item.version is none and not is_in_use and @is_flooding(path) { continue }

    edit memory = @memories[path]
    memory.is_flooded = false
    if is_in_use { continue }
    (memory.there, memory.ends_aside) = (none, true)
    if item.version is not none {
      memory.shelf.push(item)
      lines.push("set aside: {path}")
    }

    @delete("club/{path}")
  }

  lines
}

// Returns the files that `keep` marks if it's given this file or folder.
pub fn Model.files_to_keep(self, top: Str) -> List<Text> {
  is_file = @items.get("club/{top}")?.version is not none
    or @memories.get(top)?.versions.any(version => version is not none) == true
  if is_file { return [top] }

  @memories.keys().sorted().filter(path => {
    memory = @memories[path]
    is_back = memory.was_removed and @items.get("club/{path}")?.version is not none
    is_in(path, top) and (is_back or (memory.ends_aside and not memory.shelf.is_empty()))
  })
}

pub fn Model.keep(edit self, path: Str) {
  edit memory = @memories.get_or_insert(path, Memory {})
  memory.is_marked = true
  if not @items.has("club/{path}") and memory.shelf.pop() is some(item) {
    @put("club/{path}", item)
  }

  if @items.get("club/{path}") is some(item) { @kept.add(item.identity) }
}

fn Model.versions_there(self) -> List<Version> {
  @memories.values().filter_map(memory => memory.there?.version)
}

fn Model.note_what_files_have(edit self) {
  for version in @versions_there() { @last_had[version] = @now }
}

// Lists the files that the program knows to be there.
fn Model.files(self) -> List<(Text, Version)> {
  @memories.filter_map((path, memory) => (path, try memory.there?.version))
}

fn Model.note_departures(edit self, before: [(Text, Version)]) {
  @departures.push(before.filter(file => not @files().has(file)))
}

fn Model.lost(self) -> List<Version> {
  @memories.values().flat_map(memory => memory.losses).filter_map(item => item.version)
}

fn size_of(version: Version) -> Int { text_of(version).size }

fn smallest_first(files: [(Text, Version)]) -> List<Version> {
  files.sorted_by(((path, version)) => (size_of(version), path[..])).map(file => file.1)
}

// Deletes the spares that there's no room for, and returns the versions that have room. The spares
// of those in `lost` stay.
fn Model.hand_out_room(edit self, limits: Limits, lost: [Version]) -> List<Version> {
  var order = smallest_first(@files())
  for files in reverse @departures {
    order.append(smallest_first(files).filter(version => @spares.has(version)))
  }

  too_large = order.filter(version => size_of(version) > limits.max_size)
  order.retain(version => not too_large.has(version))
  order.append(too_large.filter(version => @spares.has(version)))

  var chosen = @spares.keys().filter(version => lost.has(version))
  for version in order {
    sum = chosen.sum(size_of) + size_of(version)
    if version == :empty or sum <= (limits.max_total else sum) { chosen.push_unique(version) }
  }

  @spares.retain(version => chosen.has(version))
  chosen
}

// Counts the files that go without a spare for lack of room.
fn Model.count_left_out(self, limits: Limits, chosen: [Version]) -> Int {
  @versions_there()
    .count(version => size_of(version) <= limits.max_size and not chosen.has(version))
}

fn Model.update_spares(edit self) {
  limits = @limits else return
  lost = @lost()
  @spares = Set.of(@spares.keys().filter(version => {
    lost.has(version)
      or (text_of(version).size <= limits.max_size and @now - @last_had[version] <= limits.hold)
  }))

  chosen = @hand_out_room(limits, lost)
  @spares.extend(chosen)
  @without_room = @count_left_out(limits, chosen)
}

// Lists the versions that have been overwritten since the last scan.
fn Model.overwritten_unseen(self) -> List<Version> {
  var lost = List<Version>()
  for path, memory in @memories {
    var next = copy memory
    _ = next.note(@items.get("club/{path}") else continue, @now, false, false)
    lost.append(next.losses.filter_map(item => item.version))
  }

  lost
}

// Returns how many files are protected, and how many are too large.
pub fn Model.protect(edit self, limits: Limits) -> (Int, Int) {
  @limits = limits
  chosen = @hand_out_room(limits, @lost() + @overwritten_unseen())
  @without_room = @count_left_out(limits, chosen)
  var protected = 0, too_large = 0
  for path, memory in @memories {
    version = memory.there?.version else continue
    if text_of(version).size > limits.max_size {
      too_large += 1
    } else if @items.get("club/{path}")?.version == version and chosen.has(version) {
      protected += 1
      @spares.add(version)
    }
  }

  (protected, too_large)
}

// Lists the files at or below `top` that have open losses.
fn Model.lost_files(self, top: Str) -> List<Text> {
  @memories.keys().sorted().filter(path => {
    (top == "." or is_in(path, top)) and not @memories[path].losses.is_empty()
  })
}

pub fn Model.dismiss(edit self, top: Str) -> List<Text> {
  paths = @lost_files(top)
  for path in paths { @memories[path].losses.clear() }
  paths.map(path => "dismissed: {path}")
}

// Returns the lines that are printed, and how many problems are reported.
pub fn Model.recover(edit self, top: Str) -> (List<Text>, Int) {
  var wanted = List<(Text, Item)>()
  for path in @lost_files(top) {
    memory = @memories[path]
    for version in memory.versions.reversed().sorted_by(known => memory.fragments.has(known)) {
      for lost in memory.losses.filter(item => item.version == version) {
        wanted.push((path, lost))
      }
    }
  }

  if wanted.is_empty() {
    previous = @memories.get(top)?.previous else return ([], 1)
    if previous.version is none { return ([], 1) }
    wanted.push((top, previous))
  }

  @note_what_files_have()
  before = @files()
  lines = wanted.filter_map(((path, item)) => @bring_back(path, item))
  @note_departures(before)
  (lines, wanted.size - lines.size)
}

fn Model.bring_back(edit self, path: Str, wanted: Item) -> Text? {
  (folder, some(name)) = "club/{path}".cut_last('/') else panic("it has a slash")
  if not @spares.has(try wanted.version) or not @items.has(folder) { return none }

  edit memory = @memories[path]
  if memory.losses.has(wanted)
      and not memory.fragments.has(wanted.version)
      and @items.get("club/{path}") is some(stale)
      and stale.version == memory.overwriter
      and not memory.is_marked
      and (memory.there.map(
        known => known.version == stale.version and not @kept.has(known.identity)
      ) else true) {
    memory.replaced.push(stale)
    _ = @items.swap_remove("club/{path}")
  }

  memory.losses.retain(lost => lost != wanted)
  var place = "club/{path}", number = 0
  while @items.has(place) {
    number += 1
    place = "{folder}/recovered-{number}-{name}"
  }

  @identities += 1
  @put(place, Item { ..wanted, identity: @identities })
  @recovered[@identities] = wanted.version
  to = place.trim_prefix("club/")
  @memories.get_or_insert(to, Memory {}).note_recovered(@items[place])
  if number == 0 { "recovered: {path}" } else { "recovered: {path} (as {to})" }
}

// Returns the "lost" lines of `list`, less their dates.
pub fn Model.lost_lines(self) -> List<Text> {
  var lines = List<Text>()
  for path, memory in @memories {
    for lost in memory.losses {
      has_spare = lost.version is some(version) and @spares.has(version)
      remark = if memory.fragments.has(lost.version) { ", maybe a fragment" } else { "" }
      lines.push("lost: {path}{remark}{if has_spare { "" } else { ", no spare" }}")
    }
  }

  lines.sorted()
}

pub fn text_of(version: Version) -> Text {
  if version == :empty { "" } else { version.name }
}

// These list files as club.tests does.
fn listed(path: Str, item: Item) -> Text {
  version = item.version else return "{path}/"
  if version == :empty { path } else { "{path}={version.name}" }
}

pub fn Model.on_drive(self) -> Text {
  found = @items.filter_map((path, item) => listed(try path.strip_prefix("club/"), item))
  found.sorted().join(" ")
}

pub fn Model.on_shelves(self) -> Text {
  found = @memories.map((path, memory) => memory.shelf.map(item => listed(path, item)).join(" "))
  found.join(" ").words().list().sorted().join(" ")
}

pub fn Model.replaced(self) -> Text {
  found = @memories.map((path, memory) => memory.replaced.map(item => listed(path, item)).join(" "))
  found.join(" ").words().list().sorted().join(" ")
}
