// Finds stays in a timeline without going through them all, which would make replaying the history
// of a busy file take time that grows as its square.
import ./entries { Contents, Identity }
import ./timelines { Stay }

// The latest stays are searched one by one, so most paths need no tables.
const longest_tail = 8

// These hold positions, and cover the first `size` stays, none of which changes any more.
data Tables {
  size: Size = 0,
  first_with: Map<Contents, Size> = Map(),
  last_accepting: Map<Contents, Size> = Map(),
  last_with_file: Map<Identity, Size> = Map(),
  next_removal: List<Size> = [],  // for each stay up to the last that was removed
}

spec fn Tables.are_of(self, stays: [Stay]) -> Bool {
  @size <= stays.size
    and (every contents, at in @first_with { at < @size and stays[at].entry.contents == contents })
    and (every at in 0..@size {
      @first_with.get(stays[at].entry.contents) is some(first) and first <= at
    })
    and (every contents, at in @last_accepting {
      at < @size and stays[at].entry.contents == contents and not stays[at].was_rejected()
    })
    and (every at in 0..@size {
      stays[at].was_rejected()
        or (@last_accepting.get(stays[at].entry.contents) is some(last) and at <= last)
    })
    and (every identity, at in @last_with_file { at < @size and stays[at].had_file(identity) })
    and (every at in 0..@size {
      every identity: Identity {
        if stays[at].had_file(identity) {
          @last_with_file.get(identity) is some(last) and at <= last
        }
      }
    })
    and (every from, at in @next_removal { from <= at < @size and stays[at].ended_by(:removed) })
    and every at in 0..@size {
      if stays[at].ended_by(:removed) {
        at < @next_removal.size and every from in 0..=at { @next_removal[from] <= at }
      }
    }
}

// Covers one more stay.
fn Tables.add(edit self, stays: [Stay]) {
  proved require @are_of(stays) and @size < stays.size
  claim @are_of(stays) and @size == old @size + 1

  (at, stay) = (@size, stays[@size])
  _ = @first_with.get_or_insert(stay.entry.contents, at)
  if not stay.was_rejected() { @last_accepting[stay.entry.contents] = at }
  note_files(edit @last_with_file, stay, at)
  if stay.ended_by(:removed) { @next_removal.grow_to(at + 1, at) }
  @size += 1
}

fn note_files(edit last_with_file: Map<Identity, Size>, stay: Stay, at: Size) {
  claim every identity: Identity {
    last_with_file.get(identity)
      == if stay.had_file(identity) { some(at) } else { (old last_with_file).get(identity) }
  }

  for twin in stay.twins { last_with_file[twin] = at }
  if stay.entry.identity is some(identity) { last_with_file[identity] = at }
}

// Each search is given the stays that this is the index of.
pub type Index { tables: Box<Tables>? = none }

pub fn Index.new() -> Index { Index {} }

pub fn Index.size(self) -> Size { @tables?.size else 0 }

pub spec fn Index.is_of(self, stays: [Stay]) -> Bool {
  if @tables is some(tables) { tables.are_of(stays) }
}

// Catches up with stays that have all ended.
pub fn Index.update(edit self, stays: [Stay]) {
  proved require @is_of(stays)
  claim @is_of(stays)

  if stays.size - @size() <= longest_tail { return }
  var tables = @tables.take() else Box.of(Tables {})
  while tables.size < stays.size { tables.add(stays) }

  @tables = tables
}

// Finds the first stay with these contents.
pub fn Index.first_with(self, stays: [Stay], contents: Contents) -> Size? {
  proved require @is_of(stays)
  claim result == stays.find_where(stay => stay.entry.contents == contents)

  if @tables?.first_with.get(contents) is some(at) { return at }
  for at in @size()..stays.size {
    if stays[at].entry.contents == contents { return at }
  }

  none
}

// Finds the last stay with these contents that wasn't rejected.
pub fn Index.last_accepting(self, stays: [Stay], contents: Contents) -> Size? {
  proved require @is_of(stays)
  claim result
    == stays.find_last_where(stay => stay.entry.contents == contents and not stay.was_rejected())

  for at in reverse @size()..stays.size {
    if stays[at].entry.contents == contents and not stays[at].was_rejected() { return at }
  }

  @tables?.last_accepting.get(contents)
}

// Finds the last stay that had this very file.
pub fn Index.last_with_file(self, stays: [Stay], identity: Identity) -> Size? {
  proved require @is_of(stays)
  claim result == stays.find_last_where(stay => stay.had_file(identity))

  for at in reverse @size()..stays.size {
    if stays[at].had_file(identity) { return at }
  }

  @tables?.last_with_file.get(identity)
}

// Finds the first stay that ended in a removal, of those at `from` or later.
pub fn Index.next_removal(self, stays: [Stay], from: Size) -> Size? {
  proved require @is_of(stays)
  claim if result is some(at) { from <= at < stays.size and stays[at].ended_by(:removed) }
  claim every at in from..stays.size {
    if stays[at].ended_by(:removed) { result is some(first) and first <= at }
  }

  if @tables?.next_removal.get(from) is some(at) { return at }
  for at in max(from, @size())..stays.size {
    if stays[at].ended_by(:removed) { return at }
  }

  none
}
