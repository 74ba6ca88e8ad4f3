// Opens a folder or a file to the same members as another was.
import file_details { Opened }
import file_details
import io
import unix { FileControl, FileInfo, Metadata }
import ./entries { Access }

const file_acl = "system.posix_acl_access"

// The ACL that a folder hands on to what's made in it.
const default_acl = "system.posix_acl_default"

// Durably gives `to` the mode, group and ACLs of `from`, and its owner if this user may.
pub fn copy_to(from: io.Folder, to: io.Folder) {
  // Some disks, such as FAT, give everything one mode and owner, and refuse to set them.
  (wanted, made) = (file_details.metadata_of(from), file_details.metadata_of(to))
  if (wanted.mode, wanted.user, wanted.group) != (made.mode, made.user, made.group)
      or has_acl(from)
      or has_acl(to) {
    // `copy_permissions` would take a failing disk for a refusal to change the owner or the group.
    chown_if_allowed(to, wanted.user, none)
    chown_if_allowed(to, none, wanted.group)

    // It leaves out the set-group-ID bit, which shared folders often have.
    if file_details.copy_permissions(from, to) { file_details.set_metadata(to, mode: wanted.mode) }
    copy_default_acl(from, to)
  }

  to.sync()
}

fn chown_if_allowed(opened: any Opened, user: Int?, group: Int?) {
  file_details.set_metadata(opened, user: user, group: group) catch e {
    if e.reason is not :denied | :unsupported | :invalid { fail e }
  }
}

fn has_acl(folder: io.Folder) -> Bool {
  names = file_details.attributes(folder) catch io.Error { reason: :unsupported, .. } { [] }
  names.any(name => name.starts_with("system.posix_acl_"))
}

// It's empty if the folder has none.
fn default_acl_of(folder: io.Folder) -> List<u8> {
  match FileInfo.get_attribute(folder.handle, default_acl) {
    :ok(acl) => acl
    :failed(:missing | :unsupported) => []
    :failed(reason) => fail folder.error("", reason)
  }
}

fn copy_default_acl(from: io.Folder, to: io.Folder) {
  acl = default_acl_of(from)
  if acl == default_acl_of(to) { return }
  if FileControl.set_attribute(to.handle, default_acl, acl) is :failed(reason) {
    fail to.error("", reason)
  }
}

pub fn of_file(file: io.File, metadata: Metadata) -> Access {
  Access {
    mode: u16(metadata.mode),
    user: u32(metadata.user),
    group: u32(metadata.group),
    acl: acl_of(file),
  }
}

fn acl_of(file: io.File) -> List<u8> {
  match FileInfo.get_attribute(file.handle, file_acl) {
    :ok(acl) => acl
    :failed(:missing | :unsupported) => []
    :failed(reason) => fail file.error(reason)
  }
}

// Gives a file this mode, group and ACL, and the owner if this user may.
pub fn give(file: io.File, wanted: Access) {
  chown_if_allowed(file, Int(wanted.user), none)
  chown_if_allowed(file, none, Int(wanted.group))

  // An empty one takes away what the file has inherited.
  if acl_of(file) != wanted.acl
      and FileControl.set_attribute(file.handle, file_acl, wanted.acl) is :failed(reason) {
    fail file.error(reason)
  }

  made = file_details.metadata_of(file)
  mode = safe_mode(wanted.mode, made.user == wanted.user, made.group == wanted.group)
  if made.mode != mode { file_details.set_metadata(file, mode: mode) }
}

// Rights that were meant for one owner or group mustn't pass to another.
fn safe_mode(wanted: u16, has_owner: Bool, has_group: Bool) -> u16 {
  var mode = wanted
  if not has_owner { mode &= ~0o4000 }
  if not has_group { mode &= ~0o2070 | ((mode & 0o007) << 3) }
  mode
}

test safe_mode {
  0o6764, true, true   => 0o6764
  0o6764, false, true  => 0o2764
  0o6764, true, false  => 0o4744
  0o0604, false, false => 0o0604
}
