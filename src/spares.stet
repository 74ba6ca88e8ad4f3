// Keeps spare copies of the files on a protected drive. A spare is named by the digest of its
// contents, and only gets that name once it's on the disk.
import codec
import io
import ./archive { Archive }
import ./drafts
import ./drive_paths { home, is_within_any }
import ./entries { Contents, Digest }
import ./history { History }
import ./listings { Listing }
import ./probes
import ./records { Change, Protection }
import ./report { Outcome, shown }
import ./room
import ./survey
import ./timelines { Timeline }

const folder = "{home}/spares"

// So many spares share a sync.
const batch_size = 1000

// What may be lost, though no scan has said so yet: the files at or below the `unseen` paths, and
// the versions that were `overwritten` since the last scan.
data Doubts { unseen: read Set<Text>, overwritten: List<Contents> = [] }

fn path_of(digest: Digest) -> Text { "{folder}/{codec.hex(digest)}" }

fn digest_of(contents: Contents) -> Digest {
  :file(digest, _) = contents else panic("only files have spares")
  digest
}

// Returns none if it's missing.
pub fn open(drive: io.Folder, contents: Contents) -> io.File? {
  probes.open_if_file(drive, path_of(digest_of(contents)))
}

pub fn is_intact(drive: io.Folder, contents: Contents) -> Bool {
  probes.holds(drive, path_of(digest_of(contents)), contents)
}

// Lists the spares that are there, without reading them.
fn stored(drive: io.Folder) -> Set<Digest> {
  names = drive.list_names(folder) catch io.Error { reason: :missing, .. } { return Set() }
  drive.sync(folder)  // The run that stored them may have been killed before its sync.

  var digests = Set<Digest>()
  for name in names {
    some(bytes) = codec.from_hex(name) else continue
    if bytes.size != 32 { continue }
    var digest: Digest = [0; 32]
    for at, byte in bytes { digest[at] = byte }
    digests.add(digest)
  }

  digests
}

// Deletes what has expired or doesn't fit, and stores what's missing. Returns how many files
// there's no room for. The scan's findings have to be saved first, since they may open a loss.
pub fn update(
  drive: io.Folder,
  past: History,
  protection: Protection,
  unseen: Set<Text>,
  edit outcome: Outcome,
) -> Int {
  var present = stored(drive), missing = List<Text>()
  delete_expired(drive, past, protection, edit present, Clock.now(), edit outcome)
  refused = make_room(drive, past, protection, Doubts { unseen }, edit present, edit outcome)
  for path, timeline in past.timelines {
    contents = timeline.current()?.entry.contents else continue
    if not protection.covers(contents) { continue }
    digest = digest_of(contents)
    if not present.has(digest) and not refused.has(digest) { missing.push(path) }
  }

  store_missing(drive, past, missing, edit present, edit outcome)
  count_files(past, protection, refused)
}

// Counts the files within the size limit that have one of these digests.
fn count_files(past: History, protection: Protection, digests: Set<Digest>) -> Int {
  if digests.is_empty() { return 0 }

  past.timelines.count((_, timeline) => {
    contents = timeline.current()?.entry.contents else return false
    protection.covers(contents) and digests.has(digest_of(contents))
  })
}

// The stay had these contents, and its loss is open. Or they're within the limit, and it's either
// current or ended less than the hold ago.
spec fn needs(
  past: History,
  timeline: Timeline,
  position: Int,
  digest: Digest,
  protection: Protection,
  now: Moment,
) -> Bool {
  stay = timeline.stays.get(position) else return false
  :file(its_digest, size) = stay.entry.contents else return false
  is_lost = any _, lost in timeline.losses { lost.position == position }
  is_held = stay.end is none
    or (stay.end is some(end)
      and past.dates.get(end.record) is some(left)
      and now - left < protection.hold)
  its_digest == digest and (is_lost or (size <= protection.max_size and is_held))
}

spec fn is_needed(past: History, digest: Digest, protection: Protection, now: Moment) -> Bool {
  any _, timeline in past.timelines {
    any position in 0..timeline.stays.size {
      needs(past, timeline, position, digest, protection, now)
    }
  }
}

// An open loss is of these contents.
spec fn has_lost(timeline: Timeline, digest: Digest) -> Bool {
  any contents, _ in timeline.losses { contents is :file(its_digest, _) and its_digest == digest }
}

spec fn is_lost(past: History, digest: Digest) -> Bool {
  any _, timeline in past.timelines { has_lost(timeline, digest) }
}

// Lists the spares that are of no more use. A file whose name the history doesn't know isn't one.
fn expired(
  past: History,
  protection: Protection,
  present: Set<Digest>,
  now: Moment,
) -> Set<Digest> {
  claim every digest in result { not is_needed(past, digest, protection, now) }

  var unwanted = Set<Digest>(), wanted = Set<Digest>()
  for _, timeline in past.timelines {
    invariant every done, known in past.timelines {
      every digest: Digest {
        every at in 0..known.stays.size {
          if not _rest.has(done) and needs(past, known, at, digest, protection, now) {
            wanted.has(digest)
          }
        }
      }
    }

    spec before = wanted
    for position, stay in timeline.stays {
      invariant every digest in before { wanted.has(digest) }
      invariant every digest: Digest {
        every at in 0..position {
          if needs(past, timeline, at, digest, protection, now) { wanted.has(digest) }
        }
      }

      :file(digest, _) = stay.entry.contents else continue
      is_held = stay.end.map(end => now - past.dates[end.record] < protection.hold) else true
      if (is_held and protection.covers(stay.entry.contents)) or timeline.is_lost(position) {
        wanted.add(digest)
      } else if present.has(digest) {
        unwanted.add(digest)
      }
    }
  }

  unwanted.difference(wanted)
}

fn delete_expired(
  drive: io.Folder,
  past: History,
  protection: Protection,
  edit present: Set<Digest>,
  now: Moment,
  edit outcome: Outcome,
) {
  claim before delete(_, digest) { not is_needed(past, digest, protection, now) }

  var digests = expired(past, protection, present, now)
  if digests.is_empty() { return }

  // A file that's now too large may have been overwritten since a scan last read it.
  for path, timeline in past.timelines {
    contents = timeline.current()?.entry.contents else continue
    if contents is :file(digest, _)
        and digests.has(digest)
        and not (probes.holds(drive, path, contents) catch _ { false }) {
      _ = digests.swap_remove(digest)
    }
  }

  for digest in digests {
    delete(drive, digest) catch e {
      outcome.problems.push("couldn't delete a spare: {e}")
      continue
    }

    _ = present.swap_remove(digest)
  }
}

// Deletes the spares that don't fit. Returns the contents that there's no room to store.
fn make_room(
  drive: io.Folder,
  past: History,
  protection: Protection,
  doubts: Doubts,
  edit present: Set<Digest>,
  edit outcome: Outcome,
) -> Set<Digest> {
  claim before delete(_, digest) {
    protection.max_total is not none and not is_lost(past, digest)
  }

  max_total = protection.max_total else return Set()
  candidates = room.queue(past, protection, present)
  fixed = maybe_lost(past, doubts).intersection(present)
  unwanted = room.passed_over(candidates, fixed, max_total).intersection(present)
  for digest, paths in paths_with(past, unwanted) {
    is_gone = evict(drive, past, digest, paths) catch e {
      outcome.problems.push("couldn't delete a spare: {e}")
      continue
    }

    if is_gone { _ = present.swap_remove(digest) }
  }

  // No power cut may bring a spare back once another has its room.
  drive.sync(folder)

  // What had to stay, or couldn't be deleted, still takes room.
  room.passed_over(candidates, present, max_total)
}

// Lists the contents of the open losses, and those that are in doubt.
fn maybe_lost(past: History, doubts: Doubts) -> Set<Digest> {
  claim every digest: Digest {
    if is_lost(past, digest) { result.has(digest) }
  }

  var digests = Set.of(doubts.overwritten.map(digest_of))
  for path, timeline in past.timelines {
    invariant every done, known in past.timelines {
      every digest: Digest {
        if not _rest.has(done) and has_lost(known, digest) { digests.has(digest) }
      }
    }

    spec before = digests
    for contents, _ in timeline.losses {
      invariant every digest in before { digests.has(digest) }
      invariant every lost, _ in timeline.losses {
        if not _rest.has(lost) and lost is :file(digest, _) { digests.has(digest) }
      }

      if contents is :file(digest, _) { digests.add(digest) }
    }

    if timeline.current()?.entry.contents is some(:file(digest, _))
        and is_within_any(path, doubts.unseen) {
      digests.add(digest)
    }
  }

  digests
}

// Lists the files that have each of these digests.
fn paths_with(past: History, digests: Set<Digest>) -> Map<Digest, List<Text>> {
  claim every digest, _ in result { digests.has(digest) }

  var paths = Map.of(digests.keys(), digest => (digest, List<Text>()))
  for path, timeline in past.timelines {
    some(:file(digest, _)) = timeline.current()?.entry.contents else continue
    if edit paths.get(digest) is some(found) { found.push(path) }
  }

  paths
}

// Deletes the spare of the files at `paths`, unless a stale copy has overwritten one of them since
// the drive was listed. Returns whether it's gone.
fn evict(drive: io.Folder, past: History, digest: Digest, paths: [Text]) -> Bool {
  if paths.any(path => survey.may_be_overwritten(drive, past, path)) { return false }
  spare = if paths.is_empty() { none } else { probes.open_if_file(drive, path_of(digest)) }
  delete(drive, digest)
  if not paths.any(path => survey.may_be_overwritten(drive, past, path)) { return true }

  // That was in the instant before it was deleted, so it's put back from the open file.
  source = spare else return true
  drafts.clear(drive)
  drive.make_folders(drafts.folder)
  draft = drafts.write(drive, 0, source, contents_at(past, paths[0])) else return true
  publish(drive, Map.of_pairs([(digest, draft.path)]))
  false
}

// If a power cut brings it back, the next scan deletes it again.
fn delete(drive: io.Folder, digest: Digest) {
  claim never uses files except [io.Folder.remove]
  claim before io.Folder.remove(_, path, _) { path == ".cameback/spares/{codec.hex(digest)}" }

  drive.remove(path_of(digest), durable: false)
}

// How the drive stands to the last scan.
data Stock {
  unchanged: List<Text> = [],        // the files within the size limit that are as it saw them
  new_access: List<Change> = [],     // for those of them whose permissions aren't the known ones
  overwritten: List<Contents> = [],  // what the next scan may find lost
  too_large: Int = 0,                // how many of its files are over the size limit
}

fn take_stock(past: History, protection: Protection, listing: Listing) -> Stock {
  var stock = Stock {}
  for path, timeline in past.timelines {
    known = timeline.current()?.entry else continue
    is_covered = protection.covers(known.contents)
    if known.is_file() and not is_covered { stock.too_large += 1 }

    seen = listing.entries.get(path) else continue
    stock.overwritten.append(past.losses_from(path, seen))
    if not is_covered or seen.contents != known.contents { continue }

    stock.unchanged.push(path)
    if seen.access is some(access) and known.access != access {
      stock.new_access.push(Change { path, event: :access_seen(access) })
    }
  }

  stock
}

// Counts of files. One that has changed since the last scan isn't `protected`.
pub data Coverage { protected: Int, too_large: Int, without_room: Int }

// Records the permissions of the files that are as the last scan saw them, and stores the spares
// that there's room for, in place of any damaged ones.
pub fn protect(
  edit store: Archive,
  protection: Protection,
  take listing: Listing,
  edit outcome: Outcome,
) -> Coverage {
  Stock { unchanged, new_access, overwritten, too_large } =
    take_stock(store.past, protection, listing)
  _ = take listing.entries  // On a large drive, the spares need their memory.
  store.commit(new_access)

  (drive, past) = (store.drive, store.past)
  doubts = Doubts { unseen: listing.unseen, overwritten }
  var listed = stored(drive), present = Set<Digest>()
  refused = make_room(drive, past, protection, doubts, edit listed, edit outcome)
  paths = unchanged.filter(path => not refused.has(digest_of(contents_at(past, path))))
  for contents in Set.of(paths.map(path => contents_at(past, path))) {
    digest = digest_of(contents)
    if listed.has(digest) and (is_intact(drive, contents) catch _ { false }) { present.add(digest) }
  }

  store_missing(drive, past, paths, edit present, edit outcome)
  Coverage {
    protected: paths.count(path => present.has(digest_of(contents_at(past, path)))),
    too_large,
    without_room: count_files(past, protection, refused),
  }
}

fn contents_at(past: History, path: Str) -> Contents {
  past.current(path)?.entry.contents else panic("the last scan saw it")
}

// Stores the spares that aren't `present`. A file that has changed is left to the next scan.
fn store_missing(
  drive: io.Folder,
  past: History,
  paths: [Text],
  edit present: Set<Digest>,
  edit outcome: Outcome,
) {
  drafts.clear(drive)
  if paths.is_empty() { return }

  drive.make_folders(folder)
  drive.make_folders(drafts.folder)
  for batch in paths.chunks(batch_size) {
    var drafted = Map<Digest, Text>()
    for number, path in batch {
      contents = contents_at(past, path)
      digest = digest_of(contents)
      if present.has(digest) or drafted.has(digest) { continue }

      draft = draft_spare(drive, number, path, contents) catch e {
        outcome.problems.push("couldn't store a spare of {shown(path)}: {e.reason}")
        continue
      }

      if draft is some(name) { drafted[digest] = name }
    }

    publish(drive, drafted) catch e {
      drafts.clear(drive)
      fail e
    }

    present.extend(drafted.keys())
  }
}

fn draft_spare(drive: io.Folder, number: Int, path: Str, contents: Contents) -> Text? {
  drafts.write(drive, number, try probes.open_if_file(drive, path), contents)?.path
}

// Turns drafts into spares.
fn publish(drive: io.Folder, drafted: Map<Digest, Text>) {
  claim never uses files except [io.Folder.sync_all, io.Folder.rename, io.Folder.sync]
  claim before io.Folder.rename(_, _, to, _, _) {
    to.starts_with(".cameback/spares/") and io.Folder.sync_all returned _
  }

  if drafted.is_empty() { return }

  drive.sync_all(drafted.values())
  for digest, draft in drafted { drive.rename(draft, path_of(digest), durable: false) }
  drive.sync(folder)
}
