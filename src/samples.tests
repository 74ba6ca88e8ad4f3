// Made-up entries for the tests of the rules.
import sha256
import ./entries { Entry }

pub fn minute(count: Int) -> Moment { Moment.epoch() + 1m * count }

pub fn file(text: Str, at_minute: Int = 0) -> Entry {
  Entry { contents: :file(sha256.sha256(text), text.size), touched: minute(at_minute) }
}

pub fn folder(at_minute: Int = 0) -> Entry {
  Entry { contents: :folder, touched: minute(at_minute) }
}
