// What an inventory says about one file or folder.
import system { FileTime }

// File times are coarse, and may be this far behind the clock. FAT's are the coarsest.
pub const time_step = 2s

pub type Digest = [u8; 32]  // SHA-256

pub type Contents = folder | file(digest: Digest, size: Int)

// A file keeps its identity when it's renamed or written over, and a fresh copy gets a new one.
// Inode numbers are reused, so it takes the time of creation too.
pub data Identity { inode: Int, created: Int }

// While a file's stamp stays the same it needn't be read again. A copy can fake `modified`, but
// only the kernel sets `changed`.
pub data Stamp { size: Int, inode: Int, modified: FileTime, changed: FileTime }

pub data Entry {
  contents: Contents,
  touched: Moment,             // when it was last written, renamed or created on this drive
  identity: Identity? = none,  // none if the file system keeps no time of creation
  stamp: Stamp? = none,        // none if it has to be read at the next scan
}

pub fn Entry.is_file(self) -> Bool { @contents is :file(_, _) }

pub fn Entry.is_same_object(self, other: Entry) -> Bool {
  @identity is not none and @identity == other.identity
}
