// Decides when to scan a drive that's being watched. It waits for a lull, so that a copy is judged
// as a whole.
import file_watch { TreeWatch }
import tasks
import ./drive_paths { home }

// A drive may never be quiet, and the kernel isn't told of changes that another machine makes to a
// network mount.
const longest_wait = 1h

pub type Watcher { changes: TreeWatch, quiet: Duration }

// Start this before the first scan, or what changes during that scan is missed.
pub fn Watcher.new(top: Path, quiet: Duration) -> Watcher {
  Watcher { changes: file_watch.watch_tree(top, ["/{home}"]), quiet }
}

// Returns when it's time for the next scan. Fails if the drive has gone.
pub fn Watcher.wait(edit self) {
  tasks.limit_waits(longest_wait, () => {
    var has_changed = @sees_change()
    while has_changed {
      has_changed = tasks.limit_waits(@quiet, () => @sees_change())
    }
  })
}

// Waits for changes, and returns false if time runs out first.
fn Watcher.sees_change(edit self) -> Bool {
  not tasks.is_canceled() and @changes.next() is not none
}
