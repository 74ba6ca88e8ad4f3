// Reads what's on the drive now. It follows no links, and stays on one file system.
import file_details
import file_trees
import io
import sha256
import system
import unix { FileInfo, Metadata }
import ./entries { Entry, Identity, Stamp, time_step }
import ./history { History, Listing }

// The program's own folder, at the top of the drive.
pub const home = ".cameback"

pub data Problem { path: Text, reason: system.FsError }
pub data Survey { listing: Listing = Listing {}, problems: List<Problem> = [] }

// Lists the drive. It reads only the files whose stamp isn't the one in `past`.
pub fn survey(drive: io.Folder, past: History) -> Survey {
  device = file_details.metadata_of(drive).device
  var found = Survey {}
  file_trees.walk_in(drive, item => {
    path = system.decode_file_name(item.relative_path)
    if path == home { return :skip }

    visit(item, path, device, past, edit found.listing) catch e {
      found.listing.unseen.add(path)
      found.problems.push(Problem { path, reason: e.reason })
      :skip
    }
  })

  found
}

fn visit(
  item: file_trees.WalkEntry,
  path: Str,
  device: Int,
  past: History,
  edit listing: Listing,
) -> file_trees.WalkAction {
  if item.event is :failed(reason) { fail file_trees.error_at(item, reason) }
  if item.event is :leaving(..) { return :skip }

  metadata = file_trees.metadata_of(item) else return :skip
  if metadata.kind is :folder {
    if metadata.device != device {
      listing.unseen.add(path)
      return :skip
    }

    listing.entries[path] = Entry { contents: :folder, touched: metadata.changed.moment() }
    return :enter
  }

  if metadata.kind is not :file { return :skip }

  if past.current(path) is some(stay) and stay.entry.stamp == stamp_of(metadata) {
    listing.entries[path] = stay.entry
  } else if file_trees.open_entry(item) is some(file) {
    listing.entries[path] = read_entry(file)
  }

  :skip
}

// Reads a whole file. Fails with `changed` if it's written to meanwhile.
pub fn read_entry(file: io.File) -> Entry {
  began = Clock.now()
  metadata = file_details.metadata_of(file)
  if metadata.kind is not :file { fail file.error(:not_file) }

  var hash = sha256.Sha256.new()
  file.read_with(chunk => hash.add(chunk))
  stamp = stamp_of(metadata)
  if stamp_of(file_details.metadata_of(file)) != stamp { fail file.error(:changed) }

  // A write within one step of the last may not change the stamp.
  touched = metadata.changed.moment()
  Entry {
    contents: :file(hash.digest(), metadata.size),
    touched,
    identity: identity_of(file, metadata),
    stamp: if began - touched > time_step { stamp } else { none },
  }
}

fn stamp_of(metadata: Metadata) -> Stamp {
  Stamp {
    size: metadata.size,
    inode: metadata.inode,
    modified: metadata.modified,
    changed: metadata.changed,
  }
}

fn identity_of(file: io.File, metadata: Metadata) -> Identity? {
  match FileInfo.id_of(file.handle) {
    :ok(id) => id.created.map(created => Identity { inode: metadata.inode, created })
    :unsupported => none
    :failed(reason) => fail file.error(reason)
  }
}
