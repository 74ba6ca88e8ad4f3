// What's saved of the drive's past: a series of dated records, each of which says what changed.
// These types and those of entries.stet are on the disk, so earlier histories have to fit them.
import bytes { Bytes }
import ./entries { Access, Contents, Entry, Identity }

pub type Event =
  | found(Entry)
  | removed
  | set_aside              // For a folder, it was empty and this program removed it.
  | spared                 // A folder that came with a flood stays, since it isn't empty.
  | marked                 // as restored on purpose
  | kept(Identity)         // This very file is the one that was marked.
  | loss_closed(Contents)  // They were dismissed or recovered.
  | protected(Protection)  // Its path is the top of the drive.
  | access_seen(Access)    // `protect` found the file with these permissions.
  | recovering(Recovery)   // A draft is about to be moved to this path.
  | recovered(Entry)       // It got there.
  | abandoned              // It didn't.

// One of the things that a path has held, by its position in the path's timeline.
pub data FileVersion { path: Text, position: Size }

// A copy of `version` waits in the file `draft`, which `entry` describes.
pub data Recovery {
  version: FileVersion,
  draft: Text,
  entry: Entry,
  displacement: Displacement? = none,
}

// The file that's in the way goes to `shelf` first, if it holds `contents`.
pub data Displacement { contents: Contents, shelf: Text }

// Which files have spares, for how long after their contents have left the drive, and how many
// bytes the spares may take in all.
pub data Protection { max_size: Int, hold: Duration, max_total: Int? = none }

pub fn Protection.covers(self, contents: Contents) -> Bool {
  contents is :file(_, size) and size <= @max_size
}

// Paths are relative to the top of the drive, as in plans/yard.pdf.
pub data Change { path: Text, event: Event }

pub spec fn has_no_path_twice(changes: [Change]) -> Bool {
  every later in 0..changes.size {
    every earlier in 0..later { changes[earlier].path != changes[later].path }
  }
}

// The copy was probably made between record `first` and the record after `last`. `matched` of the
// batch's `total` files were on the drive then.
pub data Likeness { first: Size, last: Size, matched: Int, total: Int }

// A stale copy whose files arrived from `began` to `ended`. `paths` are those that were still
// there.
pub data Flood { began: Moment, ended: Moment, paths: List<Text>, likeness: Likeness }

pub fn Flood.overlaps(self, other: Flood) -> Bool {
  @began <= other.ended and other.began <= @ended
}

// A scan's date is when it began.
pub data Record { date: Moment, changes: List<Change>, floods: List<Flood> = [] }
pub Record is Bytes { is_saved = true }
