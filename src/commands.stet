// What each command does. One that fails partway leaves what it has done so far in its outcome.
import io
import ./archive { Archive }
import ./floods { Policy }
import ./history { Record }
import ./report { Outcome, shown }
import ./survey
import ./sweep

pub fn init(top: Path, edit outcome: Outcome) {
  var store = Archive.create(io.Folder.open_to_edit(top))
  record = take_inventory(store, edit outcome)
  store.past.add(record)
  store.save(record)
  outcome.output.add(report.scan_summary(store.past, 0))
}

pub fn scan(top: Path, policy: Policy, edit outcome: Outcome) {
  var store = Archive.open(io.Folder.open_to_edit(top))
  first = store.past.dates.size
  sweep.recover(edit store, edit outcome)

  var record = take_inventory(store, edit outcome)
  if not record.changes.is_empty() {
    store.past.add(record)
    record.floods = floods.find(store.past, policy)
    for flood in record.floods { store.past.add_flood(flood) }
    store.save(record)
    outcome.output.add(report.findings(store.past, record.floods, policy.gap, outcome.local))
  }

  sweep.sweep(edit store, edit outcome)
  outcome.output.add(report.scan_summary(store.past, first))
}

fn take_inventory(store: Archive, edit outcome: Outcome) -> Record {
  date = Clock.now()
  found = survey.survey(store.drive, store.past)
  for problem in found.problems {
    outcome.problems.push("couldn't read {shown(problem.path)}: {problem.reason}")
  }

  Record { date, changes: store.past.changes_in(found.listing) }
}

pub fn show_history(top: Path, edit outcome: Outcome) {
  store = Archive.open(io.Folder.open_to_edit(top))
  outcome.output.add(report.history_lines(store.past, outcome.local))
}
