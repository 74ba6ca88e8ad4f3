// What each command does.
import io
import system
import zone
import ./archive { Archive }
import ./floods { Policy }
import ./history { Record }
import ./report { shown }
import ./survey

// `problems` are what the command had to leave undone.
pub data Outcome { output: Text = "", problems: List<Text> = [] }

pub fn init(top: Path) -> Outcome {
  var store = Archive.create(io.Folder.open_to_edit(top))
  var outcome = Outcome {}
  record = take_inventory(store, edit outcome)
  store.past.add(record)
  store.save(record)
  Outcome { ..outcome, output: report.scan_summary(store.past, 0) }
}

pub fn scan(top: Path, policy: Policy) -> Outcome {
  local = zone.local(system.time_zone())
  var store = Archive.open(io.Folder.open_to_edit(top))
  var outcome = Outcome {}
  first = store.past.dates.size
  var record = take_inventory(store, edit outcome)
  if not record.changes.is_empty() {
    store.past.add(record)
    record.floods = floods.find(store.past, policy)
    for flood in record.floods { store.past.add_flood(flood) }
    store.save(record)
    outcome.output.add(report.findings(store.past, record.floods, policy.gap, local))
  }

  outcome.output.add(report.scan_summary(store.past, first))
  outcome
}

fn take_inventory(store: Archive, edit outcome: Outcome) -> Record {
  date = Clock.now()
  found = survey.survey(store.drive, store.past)
  for problem in found.problems {
    outcome.problems.push("couldn't read {shown(problem.path)}: {problem.reason}")
  }

  Record { date, changes: store.past.changes_in(found.listing) }
}

pub fn show_history(top: Path) -> Outcome {
  store = Archive.open(io.Folder.open_to_edit(top))
  Outcome { output: report.history_lines(store.past, zone.local(system.time_zone())) }
}
