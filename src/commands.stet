// What each command does.
import io
import system
import zone
import ./archive { Archive }
import ./history { Record }
import ./report { shown }
import ./survey

// `problems` are what the command had to leave undone.
pub data Outcome { output: Text = "", problems: List<Text> = [] }

pub fn init(top: Path) -> Outcome {
  var store = Archive.create(io.Folder.open_to_edit(top))
  take_inventory(edit store)
}

pub fn scan(top: Path) -> Outcome {
  var store = Archive.open(io.Folder.open_to_edit(top))
  take_inventory(edit store)
}

fn take_inventory(edit store: Archive) -> Outcome {
  found = survey.survey(store.drive, store.past)
  changes = store.past.changes_in(found.listing)
  number = store.past.dates.size
  if number == 0 or not changes.is_empty() { store.commit(Record { date: Clock.now(), changes }) }

  Outcome {
    output: report.scan_summary(store.past, number),
    problems: found.problems.map(problem => {
      "couldn't read {shown(problem.path)}: {problem.reason}"
    }),
  }
}

pub fn show_history(top: Path) -> Outcome {
  store = Archive.open(io.Folder.open_to_edit(top))
  Outcome { output: report.history_lines(store.past, zone.local(system.time_zone())) }
}
