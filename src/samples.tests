// Made-up entries and histories for the tests of the rules.
import sha256
import ./entries { Entry }
import ./history { History }
import ./listings { Listing }
import ./records { Record }

pub fn minute(count: Int) -> Moment { Moment.epoch() + 1m * count }

pub fn file(text: Str, at_minute: Int = 0) -> Entry {
  Entry { contents: :file(sha256.sha256(text), text.size), touched: minute(at_minute) }
}

pub fn folder(at_minute: Int = 0) -> Entry {
  Entry { contents: :folder, touched: minute(at_minute) }
}

pub fn day(count: Int) -> Moment { minute(count * 24 * 60) }

// Lists files that are written as "plans/a=text", or as "plans/a" if the path is also the text. A
// name that ends in a slash is a folder.
pub fn listing(files: Str, at_minute: Int = 0) -> Listing {
  var seen = Listing {}
  for word in files.words() {
    (path, text) = word.cut('=')
    if path.strip_suffix("/") is some(name) {
      seen.entries[name] = folder(at_minute)
    } else {
      seen.entries[path] = file(text else path, at_minute)
    }
  }

  seen
}

pub fn scan(edit past: History, files: Str, at_minute: Int) {
  changes = listing(files, at_minute).changes_since(past)
  past.add(Record { date: minute(at_minute), changes })
}

// Returns the history of a drive that had these files on successive days.
pub fn daily(states: [Str]) -> History {
  var past = History()
  for index, files in states { scan(edit past, files, index * 24 * 60) }
  past
}
