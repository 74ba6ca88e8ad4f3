// Looks at one file on the disk: what it holds, and which file it is. It knows nothing of the
// history.
import file_details
import io
import unix { FileInfo, Metadata }
import ./access
import ./entries { Contents, Entry, Identity, Stamp, time_step }
import ./fragments { Hasher }

// Reads a whole file. Fails with `changed` if it's written to meanwhile.
pub fn read_entry(file: io.File) -> Entry { read_since(file, file_details.metadata_of(file), []) }

// The same, but fails if it has changed since `metadata` was taken. It counts the file's fragments
// among the `suspects`.
pub fn read_since(file: io.File, metadata: Metadata, suspects: [Contents]) -> Entry {
  began = Clock.now()
  if metadata.kind is not :file { fail file.error(:not_file) }

  var hash = Hasher(suspects)
  file.read_with(chunk => hash.add(chunk))
  permissions = access.of_file(file, metadata)
  stamp = stamp_of(metadata)
  if stamp_of(file_details.metadata_of(file)) != stamp { fail file.error(:changed) }

  // A write within one step of the last may not change the stamp.
  touched = metadata.changed.moment()
  Entry {
    contents: :file(hash.digest(), metadata.size),
    touched,
    identity: identity_of(file, metadata),
    stamp: if began - touched > time_step { stamp } else { none },
    modified: metadata.modified,
    access: permissions,
    fragments: hash.count_fragments(suspects),
  }
}

pub fn stamp_of(metadata: Metadata) -> Stamp {
  Stamp {
    size: metadata.size,
    inode: metadata.inode,
    modified: metadata.modified,
    changed: metadata.changed,
  }
}

// Returns none if no regular file is at `path`.
pub fn open_if_file(drive: io.Folder, path: Str) -> io.File? {
  drive.open(path) catch io.Error {
    reason: :missing | :not_folder | :is_folder | :not_file | :link,
    ..,
  } {
    none
  }
}

pub fn holds(drive: io.Folder, path: Str, contents: Contents) -> Bool {
  open_if_file(drive, path) is some(file) and read_entry(file).contents == contents
}

// Whether the file has these contents, and nobody is known to be writing to it.
pub fn is_idle_with(drive: io.Folder, path: Str, contents: Contents) -> Bool {
  claim if succeeds {
    result
      == (not io.Folder.is_open_for_writing(drive, path) returned some(true)
        and io.Folder.open(drive, path) returned _
        and any read_entry returned entry { entry.contents == contents })
  }

  drive.is_open_for_writing(path) != true and read_entry(drive.open(path)).contents == contents
}

// Whether these contents are just the beginning of the file at `path`, as far as that can be read.
pub fn begins_with(drive: io.Folder, path: Str, contents: Contents) -> Bool {
  file = open_if_file(drive, path) else return false
  var hash = Hasher([contents])
  file.read_with(chunk => hash.add(chunk)) catch io.Error { reason: :busy, .. } {}
  hash.count_fragments([contents]) > 0
}

// Returns none if no file that this user may read is at `path`.
pub fn identity_at(drive: io.Folder, path: Str) -> Identity? {
  file = try (open_if_file(drive, path) catch io.Error { reason: :denied, .. } { none })
  identity_of(file, file_details.metadata_of(file))
}

pub fn identity_of(file: io.File, metadata: Metadata) -> Identity? {
  match FileInfo.id_of(file.handle) {
    :ok(id) => id.created.map(created => Identity { inode: metadata.inode, created })
    :unsupported => none
    :failed(reason) => fail file.error(reason)
  }
}
