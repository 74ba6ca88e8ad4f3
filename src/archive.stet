// Keeps the history in the drive's own folder, with one file for each record. A record's file never
// changes, so a stale copy of this folder can't turn the history back.
import bytes
import io
import sha256
import system
import ./drive_paths { home }
import ./entries { Digest }
import ./history { History }
import ./records { Change, Record }
import ./trust

const records_folder = "history"

pub type Unusable = not_started | already_started | damaged(path: Text)

pub Unusable is Shown {
  fn text(self) -> LogLine {
    match self {
      :not_started => "this drive has no inventory yet. If it's the right one, run init"
      :already_started => "this drive has an inventory already"
      :damaged(path) =>
        "{system.unquoted_line(path)} is missing or damaged, so the history can't be trusted"
    }
  }
}

// Other runs wait until this is dropped.
pub type Archive {
  pub readonly drive: io.Folder,
  pub past: History = History(),
  // Records are reached by this, and not by a name that a member could take.
  own: io.Folder,
  lock: io.Lock,
  checksum: Digest = [0; 32],  // of the latest record
}

// Opens a drive that has no history yet.
pub fn Archive.create(take drive: io.Folder) -> Archive {
  drive.make_folders(home, mode: 0o700)
  archive = load(drive)
  if not archive.past.dates.is_empty() { fail Unusable.already_started }
  trust.close(archive.own)
  archive.own.make_folders(records_folder)
  archive
}

// Opens a drive for a command that changes nothing.
pub fn Archive.open_to_read(take drive: io.Folder) -> Archive {
  if not drive.exists(home) { fail Unusable.not_started }
  archive = load(drive)
  if archive.past.dates.is_empty() { fail Unusable.not_started }
  archive
}

pub fn Archive.open(take drive: io.Folder) -> Archive {
  archive = Archive.open_to_read(drive)
  trust.close(archive.own)
  archive
}

fn load(take drive: io.Folder) -> Archive {
  own = trust.open_home(drive)
  lock = own.lock()
  trust.check_place(drive, own)
  trust.check_contents(own)

  var archive = Archive { drive, own, lock }
  names = archive.own.list_names(records_folder) catch io.Error { reason: :missing, .. } { [] }
  for number in 0..names.count(name => name.to_u64() is not none) { archive.read_record(number) }

  // A run that was killed may not have synced its record, and this one may act on it.
  archive.own.sync(records_folder)
  archive
}

fn record_path(number: Int) -> Text { "{records_folder}/{number.zero_pad(8)}" }

// Each checksum covers the one before, so a record of another drive doesn't pass either.
fn Archive.next_checksum(self, body: [u8]) -> Digest {
  var hash = sha256.Sha256.new()
  hash.add(@checksum)
  hash.digest_with(body)
}

fn Archive.read_record(edit self, number: Int) {
  path = record_path(number)
  damage = Unusable.damaged("{home}/{path}")
  saved = @own.read(path) catch io.Error { reason: :missing, .. } { fail damage }
  if saved.size < 32 { fail damage }

  checksum = @next_checksum(saved[32..])
  if saved[..32] != checksum[..] { fail damage }
  @past.add(bytes.try_decode<Record>(saved[32..]) else fail damage)
  @checksum = checksum
}

// Saves the record that has just been added to `past`.
pub fn Archive.save(edit self, record: Record) {
  body = bytes.encode(record)
  checksum = @next_checksum(body)
  trust.check_place(@drive, @own)
  @own.save_new(record_path(@past.dates.size - 1), concat([checksum[..], body]))
  @checksum = checksum
}

// Records what this program has done, if anything.
pub fn Archive.commit(edit self, take changes: List<Change>) {
  if changes.is_empty() { return }
  record = Record { date: Clock.now(), changes }
  @past.add(record)
  @save(record)
}
