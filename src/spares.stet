// Keeps spare copies of the files on a protected drive. A spare is named by the digest of its
// contents, and only gets that name once it's on the disk.
import codec
import io
import ./drafts
import ./entries { Contents, Digest }
import ./history { History, Protection }
import ./report { Outcome, shown }
import ./survey { home }

const folder = "{home}/spares"

// So many spares share a sync.
const batch_size = 1000

fn path_of(digest: Digest) -> Text { "{folder}/{codec.hex(digest)}" }

fn digest_of(contents: Contents) -> Digest {
  :file(digest, _) = contents else panic("only files have spares")
  digest
}

// Returns none if it's missing.
pub fn open(drive: io.Folder, contents: Contents) -> io.File? {
  survey.open_if_file(drive, path_of(digest_of(contents)))
}

pub fn is_intact(drive: io.Folder, contents: Contents) -> Bool {
  open(drive, contents) is some(spare) and survey.read_entry(spare).contents == contents
}

// Lists the spares that are there, without reading them.
fn stored(drive: io.Folder) -> Set<Digest> {
  names = drive.list_names(folder) catch io.Error { reason: :missing, .. } { return Set() }
  drive.sync(folder)  // The run that stored them may have been killed before its sync.

  var digests = Set<Digest>()
  for name in names {
    some(bytes) = codec.from_hex(name) else continue
    if bytes.size != 32 { continue }
    var digest: Digest = [0; 32]
    for at, byte in bytes { digest[at] = byte }
    digests.add(digest)
  }

  digests
}

// Stores what's missing after a scan.
pub fn update(drive: io.Folder, past: History, protection: Protection, edit outcome: Outcome) {
  var present = stored(drive), missing = List<Text>()
  for path, timeline in past.timelines {
    contents = timeline.current()?.entry.contents else continue
    if protection.covers(contents) and not present.has(digest_of(contents)) { missing.push(path) }
  }

  store(drive, past, missing, edit present, edit outcome)
}

// Stores spares of these files, in place of any damaged ones. Returns how many of them have one.
pub fn ensure(drive: io.Folder, past: History, paths: [Text], edit outcome: Outcome) -> Int {
  listed = stored(drive)
  var present = Set<Digest>()
  for contents in Set.of(paths.map(path => contents_at(past, path))) {
    digest = digest_of(contents)
    if listed.has(digest) and is_intact(drive, contents) { present.add(digest) }
  }

  store(drive, past, paths, edit present, edit outcome)
  paths.count(path => present.has(digest_of(contents_at(past, path))))
}

fn contents_at(past: History, path: Str) -> Contents {
  past.current(path)?.entry.contents else panic("the last scan saw it")
}

// Stores the spares that aren't `present`. A file that has changed is left to the next scan.
fn store(
  drive: io.Folder,
  past: History,
  paths: [Text],
  edit present: Set<Digest>,
  edit outcome: Outcome,
) {
  drafts.clear(drive)
  if paths.is_empty() { return }

  drive.make_folders(folder)
  drive.make_folders(drafts.folder)
  for batch in paths.chunks(batch_size) {
    var drafted = Map<Digest, Text>()
    for number, path in batch {
      contents = contents_at(past, path)
      digest = digest_of(contents)
      if present.has(digest) or drafted.has(digest) { continue }

      draft = draft_spare(drive, number, path, contents) catch e {
        outcome.problems.push("couldn't store a spare of {shown(path)}: {e.reason}")
        continue
      }

      if draft is some(name) { drafted[digest] = name }
    }

    publish(drive, drafted)
    present.extend(drafted.keys())
  }
}

fn draft_spare(drive: io.Folder, number: Int, path: Str, contents: Contents) -> Text? {
  drafts.write(drive, number, try survey.open_if_file(drive, path), contents)?.path
}

// Turns drafts into spares.
fn publish(drive: io.Folder, drafted: Map<Digest, Text>) {
  if drafted.is_empty() { return }

  drive.sync_all(drafted.values())
  for digest, draft in drafted { drive.rename(draft, path_of(digest), durable: false) }
  drive.sync(folder)
}
