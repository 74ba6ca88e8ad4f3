// Tells which versions are just the beginning of a file, from their digests alone and in one
// reading.
import sha256 { Sha256 }
import ./entries { Contents, Digest }

// Hashes a file, and notes what a copy of it would hold if it broke off at certain sizes.
pub type Hasher {
  hash: Sha256 = Sha256.new(),
  cuts: List<Int>,  // the sizes that are still to come, smallest last
  beginnings: Set<Contents> = Set(),
}

pub fn Hasher.new(suspects: [Contents]) -> Hasher {
  Hasher { cuts: suspects.filter_map(contents => contents.size()).sorted().reversed() }
}

pub fn Hasher.add(edit self, chunk: [u8]) {
  var rest = chunk
  while @cuts.last() is some(cut) and cut - @hash.size() < rest.size {
    length = cut - @hash.size()
    @hash.add(rest[..length])
    rest = rest[length..]
    @beginnings.add(:file(@hash.digest(), cut))
    _ = @cuts.pop()
  }

  @hash.add(rest)
}

pub fn Hasher.digest(self) -> Digest { @hash.digest() }

// Counts the suspects that are just the beginning of what was added, up to the first that isn't.
pub fn Hasher.count_fragments(self, suspects: [Contents]) -> Size {
  suspects.find_where(contents => not @beginnings.has(contents)) else suspects.size
}
