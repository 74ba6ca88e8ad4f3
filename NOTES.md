# Notes
There are no open questions. README.md gives the limits, including where the program falls short of the
rules below.

## Rules that must always hold
1. A file is set aside only if the same contents were at that path before, and the file was then
   deleted or moved.
2. My new and edited files stay where I put them, even inside a folder that came back, and even if I
   save one while the program is at work.
3. A file that I marked as restored on purpose is never questioned again.
4. Nothing is destroyed. Whatever fails, and whenever the power goes, each file is in its place, or
   set aside or replaced in `.cameback`, from where I can have it back. Only spares, and the program's
   own drafts of copies, are ever deleted.
5. What the program couldn't read isn't taken for deleted.
6. The age that's reported is that of the past state that the batch resembles most.
7. A file that never left its place is never called moved back on account of how it was saved.
8. When a copy of an older version overwrites a newer, unmarked file that a scan had seen, I'm told
   so, however either was saved. So I am when an unmarked file is replaced by a copy that's dated
   earlier, in whatever order scans saw the two, unless it was moved back or brings back an open loss's
   version. A file that I recovered is no such copy.
9. No folder is removed until `--gap` has passed since its flood's last file arrived.
10. Lock files and empty files never turn a restore into a flood.
11. Once a version has a spare, and is then overwritten, I can have it back byte for byte until its
    loss is closed.
12. Recovering destroys nothing, and displaces only the version that did the overwriting, even if
    someone saves meanwhile.
13. A file that I recovered is never taken for a stale copy.
14. No spare is stored that would take the sum of the spares' sizes over `--max-total`.
15. A scan that follows another, with nothing changed or expired in between, stores and deletes no
    spare.
16. No command acts on a history that another user could have written.
17. A copy is never dated by an earlier stale copy that I replaced by recovering.
18. A fragment of a stale copy, which is empty or just its beginning, never displaces a file. Nor does
    it cost me the work that the copy overwrote, but for that the work's spare has to last until the
    whole copy arrives.

## Other rules
These are the ones that neither SPEC.md nor README.md gives.

### Scans
- Only regular files and folders are inventoried. Links, pipes and other disks that are mounted in the
  drive are left alone. Paths are compared byte for byte.
- A file is half written if it's open for writing, and either changes as it's read, or changed under a
  minute ago and holds contents that are new to its path. `init` and scans say nothing of it, and the path
  stays as it was last known. Where Linux can't tell that it's open, it counts as closed. A closed file
  that changes as it's read is read once more, and reported if it changes again.
- A file's arrival is the time at which the kernel last changed it, so a flood doesn't depend on when
  scans run, or on `keep`. If that time is over 2 seconds before the last scan that recorded a change, as
  when its folder was moved onto the drive or that scan couldn't read it, it arrives with the scan that
  finds it.
- If a scan can't print what it found, it records and moves nothing, and the next scan finds the same.
  After a crash, a finding may be printed twice.
- `watch` also scans at the start and at least once an hour. It leaves out the line of totals, goes on
  after a scan that failed, and exits if the drive goes away. It doesn't scan just to remove a folder, so
  an emptied one may outlast `--gap` by an hour.

### Floods
- An earlier draft of a deleted file counts as removed from that path.
- Only number and timing tell a flood from a restore that nobody marked. So a whole folder that's copied
  back from a backup is a flood, and a file that's restored within `--gap` of a flood is part of it.
- Marked files, empty files and lock files count for nothing toward a flood: not its number of files, its
  pauses, its date or the wait for its folders. A lock file is known by its own name. It, or an empty
  file, is only set aside by a scan that finds or continues a flood of other files.
- A file that was left in place isn't judged again by a later scan with other options, unless more files
  come back within `--gap` of it.
- A flood's file that's open for writing, or can't be moved, is tried again at each scan.
- An emptied folder is removed in silence, by the `--gap` of the scan that removes it. Once a scan has
  found something in it that stays, the folder stays too, even if it's emptied later.
- The copy's age is counted from the dates of scans, so it's only as exact as they are frequent. Dates are
  shown in local time, but the folders in set-aside are named by UTC.

### Moving back
- A file was moved back in either of two cases, and is then left alone even if it takes the place of
  another file:
  1. It has its old inode and time of creation, and the contents that it was last seen with at that path.
     If it replaces an exact copy of itself, nothing is reported, and the copy no longer counts toward a
     flood.
  2. The same scan finds that a file with its contents is gone, with its path empty, and that file doesn't
     turn up at a third path. This doesn't apply to an empty file, or to one that replaces an exact copy.
     If it replaced a newer version, it's reported as overwritten too, but doesn't count toward a flood.
- A marked file that's moved counts as moved back at any other path, but doesn't mark that path. A
  recovered file that's moved unchanged, as from recovered-1-rules to rules, counts as recovered there
  too, and a copy of it is judged like any other copy. On a disk that keeps no times of creation, either
  can only count as moved back by the second case.

### Overwrites
- What becomes of an overwriting copy depends on what the path has had:
  - An older version of a file that was never removed stays, since setting it aside would leave nothing
    there. It counts toward a flood and its date.
  - A discarded version is an overwrite even if it replaces one that's older still. Its line then says "a
    discarded version".
  - Any other copy that's dated earlier gets a line with that date, and no "kept" line. Its date is
    compared with the one that the file was last seen with. It stays, is totaled as edited, and doesn't
    count toward a flood then. Contents that are new to the path are treated so even if they came by a
    rename.
  - Contents that the path has only had in copies that recovered files replaced overwrite any file,
    however they're dated, and are totaled as edited. At an empty path they're an added file.
- A copy that came as an overwrite, and that a recovered file replaced, is neither discarded nor accepted
  by that, so the next one gets the same verdict. That leaves out one that a scan found deleted or
  overwritten before I recovered.
- An earlier build only saved a file's time of modification if it was over 2 seconds since the file had
  changed. Without that time, no copy counts as dated earlier. With it, today's rules also apply to what
  that build recorded, so `list` may show losses that it never reported.
- An overwrite of an empty file or a lock file opens a loss too. Marking the file doesn't close a loss.
  `list` says "no spare" if the spare is missing or damaged, and says that after "maybe a fragment".
- A copy's fragments are the versions just before it, in a row, that are empty or only its beginning. A
  deletion ends the row. Only the last one's loss opens, but any of them that's lost is "maybe a
  fragment". If the copy is an overwrite of the version before them, and not of the last fragment, it's
  judged and reported as if it had come right after that version. That's unless this version's loss is
  open already. One that I dismissed opens again.

### Marks
- A mark belongs to the path, and outlasts edits and later deletions.
- `keep` on a folder marks only the files below it that are set aside, or are back after a removal. On a
  file, it marks it even if it isn't back yet. It puts back the latest copy, if the path is free. A full
  path has to begin with the drive's real path, or with the full path that named the drive. Anything in
  `.cameback` is refused.
- If `keep` has to make a folder again, it gets its old mode, group and ACLs, and under root its old
  owner. A `keep` that's interrupted there may leave an empty folder `.cameback-new`, until it's run
  again.

### Spares
- `protect` counts a file as protected if it's as the last scan saw it and has a spare, and as too large
  by the size that scan saw. It only deletes the spares that `--max-total` has no room for. It reads the
  spares that it counts, and stores a damaged one again. A scan only looks at which are missing.
- Contents are gone, for `--hold` and for room, from the scan that found them gone from their last path. A
  file in `.cameback` doesn't hold a spare, and a copy that's set aside goes just after what its scan
  found gone. In a tie for room, equal contents go by the first of the paths that have them, or had them
  last.
- A spare is kept for a loss that no scan has found yet:
  - One that's over `--max-size` stays while a file that was last seen with its contents has changed or
    can't be read.
  - One takes its room first while such a file can't be read, is half written, or holds what would be an
    overwrite if it's a copy. In `protect`, so does that of the version before such a copy's fragments. A
    plain edit or a deletion doesn't do that. A spare that's put back because its file was overwritten as
    it was deleted may leave the sum over the limit until the next scan.
- Room is handed out, and files are counted as having none, by what the history knows. So a file that has
  changed since the last scan still has its share, and a recovered file has one at once.
- Spares that are over `--max-size`, and that no scan has deleted yet, are the last to get room. An empty
  file's spare always fits. A damaged spare counts with the size that it should have, and one that can't
  be deleted keeps its room. Drafts, and set-aside and replaced files, don't count.

### Recovering
- A path that's given to `recover` counts as a named file only if there's no open loss at or below it.
  Setting a file aside is neither an edit nor a deletion. A recovery is an edit once a scan has seen it.
- "Newest version first" goes by which of two versions is older, and not by when they were lost.
- A lost version goes beside a stale copy that I marked afterward. It also goes beside a copy that has
  overwritten other work since the last scan, even if that holds what the last reported overwrite left,
  so that the next scan can tell me.
- A user other than root may be unable to give a recovered file its owner or group. Then it isn't
  set-user-ID or set-group-ID, and the group that it has gets no more rights than everyone else. A version
  that only an earlier build saw, and that `protect` never did, is recovered with mode 600.
- A recovered file is known from the moment that it's recovered, so a stale copy that overwrites it is
  reported even if no scan came between. The first scan that sees it totals it.

### Races, crashes and trust
- If a file is edited in the instant that it's set aside or displaced, and its path is taken again before
  it can go back, it returns as NAME.rescued-N. If it can't go back at all, as when a link has replaced
  its folder, `scan` and `keep` fail until that's mended. A version that was to displace it goes beside it.
- NAME is cut short if `recovered-N-` or `.rescued-N` leaves no room for it.
- A power cut during a move on a disk with no journal may leave the file in both places. The next scan
  judges the one on the drive as a fresh copy.
- After a `recover` that was interrupted, the next command that changes anything records in silence what
  it had recovered, and puts back a file that it had only displaced. The other losses stay open. If that
  command is `recover`, it names those files too, and doesn't recover them twice. After any other, they're
  no longer lost, so naming one again brings back its previous version.
- Commands on one drive take turns. All of them refuse a history that's damaged. But if its newest records
  are deleted, it just ends earlier, without their marks.
- All of them refuse a `.cameback` if it, the history, the spares or the folder of drafts belongs to
  another user, or if its own mode lets others write. The other modes only count if others may enter
  `.cameback`, or for a file with a second hard link. A group counts as others, whoever is in it.
- `list`, `history` and a dry run leave the mode of `.cameback` as it is. The other commands close it to
  others at the start, and fail if they can't. A command also fails rather than save a record once
  `.cameback` has been moved.
