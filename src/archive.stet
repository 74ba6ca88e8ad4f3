// Keeps the history in the drive's own folder, with one file for each record. A record's file never
// changes, so a stale copy of this folder can't turn the history back.
import bytes
import file_details
import io
import sha256
import system
import unix { Process }
import ./entries { Digest }
import ./history { Change, History, Record }
import ./survey { home }

const records_folder = "{home}/history"

pub type Unusable = not_started | already_started | foreign_owner | damaged(record: Text)

pub Unusable is Shown {
  fn text(self) -> LogLine {
    match self {
      :not_started => "this drive has no inventory yet. If it's the right one, run init"
      :already_started => "this drive has an inventory already"
      :foreign_owner => "the drive's .cameback folder belongs to another user"
      :damaged(record) =>
        "{system.unquoted_line(record)} is missing or damaged, so the history can't be trusted"
    }
  }
}

// Other runs wait until this is dropped.
pub type Archive {
  pub readonly drive: io.Folder,
  pub past: History = History(),
  lock: io.Lock,
  checksum: Digest = [0; 32],  // of the latest record
}

// Opens a drive that has no history yet.
pub fn Archive.create(take drive: io.Folder) -> Archive {
  // It's private because it holds names and files from folders that not every member may read.
  drive.make_folders(home, mode: 0o700)
  archive = load(drive)
  if not archive.past.dates.is_empty() { fail Unusable.already_started }
  archive.drive.make_folders(records_folder)
  archive
}

pub fn Archive.open(take drive: io.Folder) -> Archive {
  if not drive.exists(home) { fail Unusable.not_started }
  archive = load(drive)
  if archive.past.dates.is_empty() { fail Unusable.not_started }
  archive
}

fn load(take drive: io.Folder) -> Archive {
  // Whoever can write to the drive could plant a folder of this name, with a forged history.
  folder = drive.subfolder(home)
  if file_details.metadata_of(folder).user != Process.user() { fail Unusable.foreign_owner }

  var archive = Archive { lock: folder.lock(), drive }
  names = archive.drive.list_names(records_folder) catch io.Error { reason: :missing, .. } { [] }
  for number in 0..names.count(name => name.to_u64() is not none) { archive.read_record(number) }

  // A run that was killed may not have synced its record, and this one may act on it.
  archive.drive.sync(records_folder)
  archive
}

fn record_path(number: Int) -> Text { "{records_folder}/{number.zero_pad(8)}" }

// Each checksum covers the one before, so a record of another drive doesn't pass either.
fn Archive.next_checksum(self, body: [u8]) -> Digest {
  var hash = sha256.Sha256.new()
  hash.add(@checksum)
  hash.digest_with(body)
}

fn Archive.read_record(edit self, number: Int) {
  path = record_path(number)
  saved = @drive.read(path) catch io.Error { reason: :missing, .. } { fail Unusable.damaged(path) }
  if saved.size < 32 { fail Unusable.damaged(path) }

  checksum = @next_checksum(saved[32..])
  if saved[..32] != checksum[..] { fail Unusable.damaged(path) }
  @past.add(bytes.try_decode<Record>(saved[32..]) else fail Unusable.damaged(path))
  @checksum = checksum
}

// Saves the record that has just been added to `past`.
pub fn Archive.save(edit self, record: Record) {
  body = bytes.encode(record)
  checksum = @next_checksum(body)
  @drive.save_new(record_path(@past.dates.size - 1), concat([checksum[..], body]))
  @checksum = checksum
}

// Records what this program has done, if anything.
pub fn Archive.commit(edit self, take changes: List<Change>) {
  if changes.is_empty() { return }
  record = Record { date: Clock.now(), changes }
  @past.add(record)
  @save(record)
}
