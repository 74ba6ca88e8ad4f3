// Works on paths as the history spells them: from the top of the drive, as in plans/yard.pdf.

// The program's own folder, at the top of the drive.
pub const home = ".cameback"

pub const max_name_bytes = 255

// Returns the folder that holds `path`. That's "" for the top of the drive.
pub fn parent(path: Str) -> Str {
  claim is_within(path, result) and (result.size < path.size or path.is_empty())
  claim every top: Text {
    if is_within(path, top) and top != path { is_within(result, top) }
  }

  (folder, name) = path.cut_last('/')
  if name is none { "" } else { folder }
}

// Returns the name that `path` has in its folder.
pub fn last_name(path: Str) -> Str { path.cut_last('/').1 else path }

// `path` is `top`, or is below it.
pub spec fn is_within(path: [u8], top: [u8]) -> Bool {
  top.size == 0 or (top.is_prefix_of(path) and (path.size == top.size or path[top.size] == '/'))
}

pub fn is_within_any(path: Str, tops: Set<Text>) -> Bool {
  claim result == any top in tops { is_within(path, top) }

  var above = path
  while not tops.has(above) {
    // It climbs through the folders above `path`, and skips none.
    invariant is_within(path, above)
    invariant every top in tops {
      if is_within(path, top) { is_within(above, top) }
    }

    if above.is_empty() { return false }
    above = parent(above)
  }

  true
}

// Returns the items whose paths are `top` or below it. They have to be sorted by path.
pub fn at_or_below<T: Copy>(sorted: [T], top: Str, path_of: fn(T) -> Str) -> List<T> {
  tops = Set.of([copy top])
  var found = List<T>()
  for item in sorted[sorted.partition_point(other => path_of(other) < top)..] {
    if not path_of(item).starts_with(top) { break }
    if is_within_any(path_of(item), tops) { found.push(item) }
  }

  found
}

// Returns the paths, and all the folders above them.
pub fn with_folders_above(paths: [Text]) -> Set<Text> {
  claim every path in paths { result.has(path) }

  var found = Set<Text>()
  for path in paths {
    found.add(path)
    var above = parent(path)
    while not found.has(above) {
      found.add(above)
      above = parent(above)
    }
  }

  found
}

// Spells a path as the history does. A full path has to begin with `drive`.
pub fn path_on_drive(typed: Str, drive: Str) -> Text? {
  // No command is given a path in the program's own folder.
  claim if result is some(path) { not is_within(path, home) }

  is_full = typed.starts_with("/")
  if is_full and not drive.starts_with("/") { return none }

  names = names_in(typed)
  top = if is_full { names_in(drive) } else { [] }
  if typed.is_empty() or names.has("..") or names.first_items(top.size) != top[..] { return none }

  path = names[top.size..].join("/")
  if path.cut('/').0 == home { none } else { path }
}

fn names_in(path: Str) -> List<Str> { path.split('/').filter(name => name != "" and name != ".") }
