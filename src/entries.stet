// What an inventory says about one file or folder.
import system { FileTime }
import ./drive_paths { last_name }

// File times are coarse, and may be this far behind the clock. FAT's are the coarsest.
pub const time_step = 2s

pub type Digest = [u8; 32]  // SHA-256

pub type Contents = folder | file(digest: Digest, size: Int)

pub fn Contents.size(self) -> Int? {
  if self is :file(_, size) { size } else { none }
}

// A file keeps its identity when it's renamed or written over, and a fresh copy gets a new one.
// Inode numbers are reused, so it takes the time of creation too.
pub data Identity { inode: Int, created: Int }

// While a file's stamp stays the same it needn't be read again. A copy can fake `modified`, but
// only the kernel sets `changed`.
pub data Stamp { size: Int, inode: Int, modified: FileTime, changed: FileTime }

// Who may use a file. `acl` is its POSIX ACL as the kernel gives it, and is empty if it has none.
pub data Access { mode: u16, user: u32, group: u32, acl: List<u8> = [] }

pub data Entry {
  contents: Contents,
  touched: Moment,             // when it was last written, renamed or created on this drive
  identity: Identity? = none,  // none if the file system keeps no time of creation
  stamp: Stamp? = none,        // none if it has to be read at the next scan
  modified: FileTime? = none,  // none for a folder, and in the records of earlier builds
  access: Access? = none,      // likewise
  // How many of the last versions at its path, in a row, are just its beginning. Earlier builds
  // didn't count them.
  fragments: Size = 0,
}

pub fn Entry.is_file(self) -> Bool { @contents is :file(_, _) }

// Earlier builds only saved this as part of a stamp.
pub fn Entry.modification_time(self) -> FileTime? { @modified else @stamp?.modified }

// Both times of modification are known, and the entry's is over 2 seconds before the other's.
pub spec fn is_dated_before(entry: Entry, other: Entry) -> Bool {
  entry.modification_time() is some(early)
    and other.modification_time() is some(late)
    and (late.seconds - early.seconds) * 1_000_000_000
        + late.subsecond_nanos
        - early.subsecond_nanos
      > 2_000_000_000
}

pub fn Entry.predates(self, other: Entry) -> Bool {
  claim result == is_dated_before(self, other)

  (some(early), some(late)) = (@modification_time(), other.modification_time()) else return false
  nanos(late) - nanos(early) > time_step.micros() * 1000
}

// A copy can set any time, even one that's too far off for an Int.
fn nanos(time: FileTime) -> i128 { i128(time.seconds) * 1_000_000_000 + time.subsecond_nanos }

pub fn Entry.is_same_object(self, other: Entry) -> Bool {
  @identity is not none and @identity == other.identity
}

// Whether it's a file that says anything of a flood. Editors make the same lock files again and
// again, and all empty files look alike.
pub fn is_telling(path: Str, contents: Contents) -> Bool {
  claim result == (contents is :file(_, size) and size > 0 and not is_lock_file(path))

  name = last_name(path)
  contents is :file(_, size)
    and size > 0
    and not (name.starts_with("~$") or name.starts_with(".~lock."))
}

spec fn is_lock_file(path: [u8]) -> Bool {
  name = path[(path.find_last('/') else -1) + 1..]
  name.starts_with("~$") or name.starts_with(".~lock.")
}
