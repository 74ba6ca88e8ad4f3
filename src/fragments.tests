// These tests run the real main on stale copies that broke off, and were then repeated.
import sha256
import server/scenarios { read_file, run_command }
import ./club {
  Saving, on_drive, output, replaced, save, scan_after, with_drive, with_machine, with_protected,
}

const whole = "one,two,three"
const work = "{whole},NEW-WORK"

const lost_work = "lost: rules (the version of 2027-03-01)\n"
const lost_fragment = "lost: rules (the version of 2027-03-01, maybe a fragment)\n"
const both_recovered = "recovered: rules\nrecovered: rules (as recovered-1-rules)\n"

// Saves the file rules with this text, and scans at once.
fn scan_with_rules(text: Str, saving: Saving = :in_place) -> Text {
  save("rules={text}", saving)
  scan_after(0)
}

// The same, but it's a copy that's dated 2020.
fn scan_with_rules_of_2020(text: Str, saving: Saving = :in_place) -> Text {
  save("rules={text}", saving)
  club.set_date("rules", "2020-01-01")
  scan_after(0)
}

test "the beginnings of a file are found, in whatever pieces it's read" (
  pieces: List<List<u8>>,
  drawn: List<(u8, Bool)>,
) {
  file = pieces.join([])
  versions = drawn.map(((size, is_changed)) => {
    file.first_items(size % 16) + if is_changed { [u8(0)] } else { [] }
  })

  suspects = versions.map(bytes => Contents.file(sha256.sha256(bytes), bytes.size))
  var hasher = Hasher(suspects)
  for piece in pieces { hasher.add(piece) }
  expect hasher.digest() == sha256.sha256(file)
  expect hasher.count_fragments(suspects)
    == (versions.find_where(bytes => bytes == file or not file.starts_with(bytes)) else drawn.size)
}

test "the work before a fragment is lost and takes the path, and the fragment goes beside it"
    with scenarios {
  with_protected("rules={each(whole, "younger-than-the-laptop")}", "", () => {
    (saving, seen) = (each(Saving.all), each(["one,t"], [""], ["on", "one,t"], ["one,t", "on"]))
    _ = scan_with_rules(work)
    for fragment in seen {
      expect scan_with_rules(fragment, saving) == "Files: 1 edited.\n"
    }

    expect scan_with_rules_of_2020(whole, saving).count("overwritten: ") == 1
    expect output("list club") == lost_work + lost_fragment
    expect output("recover club .") == both_recovered
    expect read_file("club/rules") == work and replaced() == "rules={whole}"
    expect read_file("club/recovered-1-rules") == seen[seen.size - 1]
  })
}

test "a fragment doesn't displace the whole copy of a file that nobody had changed" with scenarios {
  with_protected("rules={whole}", "", () => {
    _ = scan_with_rules("one,t")
    _ = scan_with_rules_of_2020(whole)
    expect output("list club") == lost_fragment
    expect output("recover club .") == "recovered: rules (as recovered-1-rules)\n"
    expect on_drive() == "recovered-1-rules=one,t rules={whole}"
  })
}

test "a fragment that nothing has overwritten is an edit" with scenarios {
  with_machine(:identities, () => {
    scenarios.write_file("club/rules", "one\ntwo\n")
    expect output("init club") == "Files: 1 added.\n"
    expect output("protect club") == "Files: 1 protected.\n"
    for text in ["one\ntwo\nNEW WORK\n", "one\nt"] {
      scenarios.write_file("club/rules", text)
      expect output("scan club") == "Files: 1 edited.\n"
    }

    expect output("recover club rules") == "recovered: rules (as recovered-1-rules)\n"
    expect read_file("club/recovered-1-rules") == "one\ntwo\nNEW WORK\n"
    expect run_command("keep club .cameback/history/00000000").exit_code == 1
    expect output("list club") == ""
  })
}

test "a fragment is known without its spare" with scenarios {
  with_drive("rules={whole}", :identities, () => {
    for text in [work, "one,t", whole] { _ = scan_with_rules(text) }
    expect output("list club") == (lost_fragment + lost_work).replace(")", ", no spare)")
  })
}

test "my work gets its loss even if the copy isn't older than its last fragment" with scenarios {
  with_protected("rules=", "", () => {
    for text in [whole, work, "one,t", ""] { _ = scan_with_rules(text) }
    expect scan_with_rules(whole)
      == "overwritten: rules (an older version replaced that of 2027-03-01)\nFiles: 1 came back.\n"
    expect output("list club") == lost_work + lost_fragment
    expect output("recover club .") == both_recovered and read_file("club/rules") == work
  })
}

test "a file that I deleted before the copy began isn't lost" with scenarios {
  with_protected("rules=first", "", () => {
    club.delete("rules")
    _ = scan_after(0)
    _ = scan_with_rules("one,t")
    _ = scan_with_rules_of_2020(whole)
    expect output("list club") == lost_fragment
  })
}

test "the work before an empty file isn't lost, if I deleted that before the copy began"
    with scenarios {
  with_protected("rules={whole}", "", () => {
    for text in [work, ""] { _ = scan_with_rules(text) }
    club.delete("rules")
    _ = scan_after(0)
    expect not scan_with_rules(whole).contains("overwritten") and output("list club") == ""
  })
}

test "my work keeps its spare if room runs out just before the scan that finds it lost"
    with scenarios {
  with_protected("rules={whole}", "", () => {
    for text in [work, "one,t"] { _ = scan_with_rules(text) }
    save("rules={whole}")
    _ = output("protect club --max-total 0")
    _ = scan_after(0)
    expect output("recover club .") == both_recovered and read_file("club/rules") == work
  })
}

// Some of these are the beginnings of others.
table Draft | text: Str {
  blank     | ""
  short     | "one,"
  long      | "one,two"
  other     | "three"
  another   | "four,five"
}

type Year = Int where 2018 <= it <= 2020
type Cut = Int where 0 <= it <= 8

fn put(path: Str, text: Str, year: Year?) {
  save("{path}={text}", :in_place)
  if year is some(dated) { club.set_date(path, "{dated}-01-01") }
}

// Lists what a file holds, and then what was recovered beside it.
fn texts_of(name: Str) -> List<Text> {
  paths = [copy name] + List.filled_by(9, number => "recovered-{number}-{name}")
  paths.filter_map(path => read_file("club/{path}"))
}

test "scans in the middle of a copy cost me no work, and leave no fragment at its path" (
  before: [(Draft, Year?); 4],
  stale: Draft,
  year: Year?,
  cuts: [(Cut, Year?); 3],
) with scenarios {
  // Both files have the same past, but the scans only see fragments of one.
  with_protected("cut=first uncut=first", "", () => {
    for (draft, saved) in before {
      for path in ["cut", "uncut"] { put(path, draft.text, saved) }
      _ = scan_after(1)
    }

    _ = run_command("dismiss club .")
    for (size, saved) in cuts {
      if size >= stale.text.size { continue }
      put("cut", stale.text[..size], saved)
      _ = scan_after(1)
    }

    for path in ["cut", "uncut"] { put(path, stale.text, year) }
    _ = scan_after(1)
    _ = run_command("recover club .")

    kept = texts_of("cut")
    expect kept[0] == stale.text or not stale.text.starts_with(kept[0])
    for text in texts_of("uncut") { expect kept.has(text) or stale.text.starts_with(text) }
  })
}
