// Reads what's on the drive now. It follows no links, and stays on one file system.
import file_details
import file_trees
import io
import system
import ./drive_paths { home }
import ./entries { Entry }
import ./history { History }
import ./listings { Listing }
import ./probes { open_if_file, read_since, stamp_of }

// A file that's open for writing, and changed less than this long ago, may be half written.
const longest_write_pause = 1m

pub data Problem { path: Text, reason: system.FsError }
pub data Survey { listing: Listing = Listing {}, problems: List<Problem> = [] }

// Lists the drive. It reads only the files whose stamp isn't the one in `past`.
pub fn survey(drive: io.Folder, past: History) -> Survey {
  claim if succeeds {
    every visit(_, path) failed _ {
      result.listing.unseen.has(path) and any problem in result.problems { problem.path == path }
    }
  }

  // Nothing that a visit noted is dropped afterward.
  claim if succeeds {
    every visit(_, path, _, _, _, noted) returned _ {
      (if noted.entries.has(path) { result.listing.entries.has(path) })
        and (if noted.unseen.has(path) { result.listing.unseen.has(path) })
    }
  }

  claim if succeeds { file_trees.walk_in returned _ }

  device = file_details.metadata_of(drive).device
  var found = Survey {}
  file_trees.walk_in(drive, item => {
    // All but the program's own folder is visited, and the walk goes on as the visit says.
    claim system.decode_file_name(item.relative_path) == home
      or visit(path: system.decode_file_name(item.relative_path)) called
    claim result is not :stop and every visit returned action { result == action }

    path = system.decode_file_name(item.relative_path)
    if path == home { return :skip }

    visit(item, path, drive, device, past, edit found.listing) catch e {
      found.listing.unseen.add(path)
      found.problems.push(Problem { path, reason: e.reason })
      :skip
    }
  })

  found
}

fn visit(
  item: file_trees.WalkEntry,
  path: Str,
  drive: io.Folder,
  device: Int,
  past: History,
  edit listing: Listing,
) -> file_trees.WalkAction {
  // No failure is passed over.
  claim if succeeds {
    item.event is not :failed(_)
      and file_trees.metadata_of never failed
      and file_trees.open_entry never failed
      and read_if_whole never failed
  }

  // A file or a folder is only left out if it has gone, or is said to be unseen.
  claim if succeeds and item.event is not :leaving(..) {
    listing.entries.has(path)
      or listing.unseen.has(path)
      or file_trees.open_entry returned none
      or any file_trees.metadata_of returned metadata {
        metadata?.kind != :file and metadata?.kind != :folder
      }
  }

  // A folder is entered unless it's unseen, and the walk is never cut short.
  claim if succeeds {
    result is not :stop and every file_trees.metadata_of returned metadata {
      if metadata?.kind == :folder { result is :enter or listing.unseen.has(path) }
    }
  }

  claim every known, _ in old listing.entries { listing.entries.has(known) }
  claim every known in old listing.unseen { listing.unseen.has(known) }

  if item.event is :failed(reason) { fail file_trees.error_at(item, reason) }
  if item.event is :leaving(..) { return :skip }

  metadata = file_trees.metadata_of(item) else return :skip
  if metadata.kind is :folder {
    if metadata.device != device {
      listing.unseen.add(path)
      return :skip
    }

    listing.entries[path] = Entry { contents: :folder, touched: metadata.changed.moment() }
    return :enter
  }

  if metadata.kind is not :file { return :skip }

  if past.current(path) is some(stay)
      and stay.entry.stamp == stamp_of(metadata)
      and not past.needs_access(stay.entry) {
    listing.entries[path] = stay.entry
  } else if file_trees.open_entry(item) is some(file) {
    if read_if_whole(drive, path, file, past) is some(entry) {
      listing.entries[path] = entry
    } else {
      listing.unseen.add(path)
      listing.half_written.add(path)
    }
  }

  :skip
}

// Returns none if somebody is in the middle of writing the file.
fn read_if_whole(drive: io.Folder, path: Str, file: io.File, past: History) -> Entry? {
  // The only failure that's passed over is that the file changed. One that got shorter is `busy`.
  claim if succeeds {
    every read_since failed failure { failure.reason is :changed | :busy }
  }

  claim if succeeds and result is some(entry) {
    any read_since returned found { found == entry }
  }

  var is_second_try = false
  loop {
    // If a writer finishes after this, and before it's asked about, the read finds a change.
    metadata = file_details.metadata_of(file)
    is_being_written = Clock.now() - metadata.changed.moment() < longest_write_pause
      and drive.is_open_for_writing(path) == true

    entry = read_since(file, metadata, past.possible_fragments(path, metadata.size)) catch e {
      if e.reason is not :changed | :busy { fail e }
      if is_being_written or drive.is_open_for_writing(path) == true { return none }
      if is_second_try { fail e }
      is_second_try = true  // Whoever changed it may just have finished.
      continue
    }

    return if is_being_written and not past.has_had(path, entry.contents) { none } else { entry }
  }
}

// Whether the next scan may find that the file at `path` was overwritten.
pub fn may_be_overwritten(drive: io.Folder, past: History, path: Str) -> Bool {
  {
    file = open_if_file(drive, path) else return false
    if past.current(path)?.entry.stamp == stamp_of(file_details.metadata_of(file)) { return false }
    entry = read_if_whole(drive, path, file, past) else return true
    past.would_lose(path, entry)
  } catch _ {
    true
  }
}
