# Files That Came Back

`cameback` looks after a shared drive on Linux. It keeps dated inventories, and when somebody's stale
copy brings back files that were deleted or moved, it sets them aside and says how old that copy
probably is. New and edited files stay where they are. With spares turned on, it can also bring back
the newer work that such a copy overwrote.

    A stale copy brought back 3 files on 2029-08-27 at 09:00.
      It resembles the drive from 2027-03-11 until 2027-06-19 (3 of 3 match).
      The copy is probably 2.1 years to 2.4 years old.
    kept: p/c (edited)
    kept: p/new (new)
    overwritten: rules (an older version replaced that of 2027-03-11)
    set aside: p/a (deleted on 2027-06-19)
    set aside: p/b (deleted on 2027-06-19)
    Files: 2 added, 3 came back, 2 set aside.

## Running it
Build it with `stet release -o out/cameback`, and put out/ on your PATH. Then, in an empty folder:

    mkdir -p club/plans
    for name in yard loop bridge; do echo $name > club/plans/$name; done
    cameback init club              # the first inventory
    cp -r club/plans laptop
    rm -r club/plans
    cameback scan club              # remembers what disappeared
    echo station > laptop/station
    cp -r laptop club/plans         # the flood
    cameback scan club --dry-run
    cameback scan club              # sets three files aside, and keeps the station
    cameback keep club plans/yard   # puts one back, and marks it as restored on purpose
    cameback list club              # what's set aside, marked, lost or replaced
    cameback history club           # the changes by day, and the floods

    cameback protect club           # turns on spares
    echo better > club/plans/station
    cameback scan club              # stores a spare of the edit
    cp laptop/station club/plans
    cameback scan club              # reports the overwrite, which opens a loss
    cameback recover club .         # brings the edit back

Run `scan` from cron, or leave `cameback watch club` running, which scans once the drive has been
quiet for a minute (`--quiet`). A deletion is only known if a scan saw it.

- **A flood** is three or more files (`--min-files`) that came back with no pause of over 30 minutes
  (`--gap`). Fewer are taken for an intentional restore, and so are files that were moved back, as
  from the trash, and not copied. Empty files and lock files (`~$…`, `.~lock.…`) don't count, but
  they're set aside with a real flood.
- **A scan may run during a copy.** It sets files aside at once, and leaves emptied folders to a scan
  that begins over `--gap` after the flood's last file. It passes over a half-written file that's still
  open and changed in the last minute. What a stalled or broken copy leaves is taken for an edit.
- **`keep`** takes files or folders, by their paths from the top of the drive or in full. Use it
  before the scan or after it.
- **Files are set aside** in `.cameback/set-aside` on the drive, until you delete them. Only the user
  who ran `init` can open `.cameback`, so run every command as that user. Root is best: Linux tells
  other users whether a file is open for writing only if it's their own.
- **A history or spares that another user owns, or could write to, are refused,** and nothing is changed.
  If others can only read `.cameback`, it's closed to them again before anything is written there.
- **If a stale copy overwrites a newer file,** a scan tells you so. It does if scans saw both versions,
  the copy's first, or if the copy's time of modification is over 2 seconds earlier, whether the file was
  written over where it stands, as by `cp`, or replaced by a rename. Copying a lost version back isn't
  reported for its date.
- It exits with 1 if anything couldn't be read or done, and with 2 for a wrong command line.

With 300,000 small files, a scan that found nothing new took about a second and 280 MB, and `protect`
took 25 seconds. Checking the owners of as many spares adds about half a second to each command. A
scan also took a second after 105,000 records, whether they were of one file or of many. Setting a file
aside or recovering it took about a millisecond. NOTES.md has the finer rules.

## Spares
`protect DRIVE` stores a spare of each file of up to 50,000,000 bytes (`--max-size`), and later scans
store what's missing. A scan deletes a spare that's over that limit, or whose contents no file has had
for 30 days (`--hold`), unless an open loss needs it. `--max-total BYTES` limits the sum of their
sizes, which otherwise has no limit. Running `protect` again sets all three options anew.

- **They cost space.** Each is a full copy in `.cameback/spares`, though equal contents are stored once.
  So protected files take up twice their size, plus that of each version that a scan saw within the
  hold or that's lost. A scan also reads a new or changed file a second time to copy it.
- **Work saved since the last scan has no spare.** If it's overwritten before a scan, it's gone.
- **They're no backup.** They're on the same disk, and are lost with it.

With `--max-total`, equal contents count once, and a sum of exactly BYTES fits. `protect` and each scan
hand out the room in this order, with remaining ties by path:

1. The spares that an open loss needs, or may need because a file can't be read or has been overwritten
   since the last scan. **These stay even if they alone are over the limit.** To free their room,
   recover or dismiss the losses, and scan.
2. Contents that the last scan saw in a file, smallest first.
3. Earlier versions that still have a spare, the most recently gone first, and then the smallest.

One that doesn't fit is passed over, and its spare is deleted without waiting for `--hold`. A file gets
its spare again once there's room. Until then `protect` and `scan` end with a line such as "No room for
the spares of 2 files.", which isn't a failure and leaves out files over `--max-size`. `watch` and a dry
run don't print it.

Each "overwritten" line opens a **loss**, which `list` shows. It closes when it's recovered, when a
scan finds those contents at that path again, or by `dismiss DRIVE PATHS`.

A scan may see the **fragment** of a copy that stalled or broke off, before the whole copy arrives. So if
an overwritten version is empty, or is just the beginning of the copy that overwrote it, `list` calls it
"maybe a fragment". A loss then also opens for the last version before such fragments, if the copy would
have been reported for overwriting that one.

`recover DRIVE PATHS` brings back the open losses at or below the paths, newest version first. For a
named file with no loss, it brings back what that held before the last edit or deletion that a scan saw,
so scan first. Both commands take paths as `keep` does, and `.` is the whole drive.

- A version takes its path if that's empty. So does a lost one if the stale copy is still there,
  unchanged, closed and unmarked. That copy stays in `.cameback/replaced` until you delete it.
- Otherwise it goes beside the file, as `recovered-1-NAME`.
- What may be a fragment comes after its path's other losses, and never displaces a file.
- It has the time of modification, mode, group, ACL and, under root, owner that it was last seen with.
- If its spare is missing or damaged, or its folder is missing, that's reported and the loss stays open.
- After a crash, run it again.

## Limits
- **A copy that doesn't keep its times,** as with `cp` and no `-p`, looks like new work. If no scan saw
  that version, its overwrite is called an edit.
- **Other kinds of fragment aren't recognized,** such as one that's padded with zeros to its full size.
  Its loss is taken for your work's, and no loss opens for the version before it. The same goes for a
  fragment that an earlier build recorded, unless it's empty, though that one displaces nothing.
- **A fragment is an edit until the whole copy arrives.** So until then, the spare of the work before it
  only stays for the hold, and while `--max-total` has room for it. If it's gone by then, the loss opens
  with no spare.
- **A copy that's an overwrite only by its date keeps its place in the order of versions,** if the path
  has had its contents before. So if the work that it overwrote had itself been dated earlier, copying
  that work back by hand is still reported as "an older version". `recover` has no such trouble.
- **Overwrites of marked files** aren't reported, however much later work they replace. So they open
  no loss, and have to be recovered by name within the hold, and before `--max-total` needs the room.
- **A move that's refilled between scans** isn't noticed. If a stale copy fills the old path before a
  scan has found it empty, both copies stay.
- **`chmod -R` before a scan,** or `chown -R`, makes files seem to have arrived together. So restores
  that were hours apart can become a flood.
- **A copy that came by way of another folder** on the drive counts as moved back if a scan saw it
  there, and stays.
- **Members who can write to the top of the drive can rename `.cameback`,** unless the top is sticky
  (`chmod +t`). Commands then refuse the drive. One that's already running neither reads nor adds to the
  history of a folder that's swapped in, but until it next saves a record, it may put spares, drafts and
  set-aside files there.
- **Only today's owners and modes are known.** If you close or take over a `.cameback` that was refused,
  you vouch for what's in it. A disk that shows everything as writable by all, as some mounts do, is
  refused.
- **Lowering `--max-size` can cost a spare.** If a file that's now too large is overwritten while the next
  scan runs, that scan may still delete its spare, and the loss then has none.
- **Don't run `init` on a drive inside another.** The outer drive's scans take the inner one's spares for
  ordinary files, and may set them aside as a flood.
- **A folder that's moved back during a scan** can be taken for a flood, so that the only copies of its
  files are set aside. `keep` puts them back.
- **Deleting the newest records of the history strands files.** The spares that only they knew of stay for
  good, outside `--max-total`. What they set aside isn't listed, and `keep` doesn't put it back, so fetch
  it from `.cameback/set-aside` by hand.
- **`recover DRIVE .` can undo a restore by hand.** If a stale copy passed for an edit, copying the good
  version back counts as the overwrite. Check `list` first, and dismiss that loss.
- **A private file can be recovered into a public folder,** if its own was renamed or deleted, and a new
  one has the same name.
- **Extended attributes other than the ACL aren't recovered,** such as Samba's `security.NTACL`.
- **A loss doesn't follow a renamed folder.** It stays at the old path, and can only be recovered once a
  folder has that name again.
- **Switching git branches can look like a flood,** if a scan ran while the other branch was checked out.
- **`--max-total` counts bytes and not blocks,** so many small spares take far more of the disk. Nor can it
  free a disk that's already full, since `protect` has to save the new limit first.
- **`keep` refuses a folder that was restored over its files,** since they were never removed. Name each
  file instead.

## What's proved
These rules are proved of what the scans saw and recorded, for any command that doesn't panic. A scan
compares a file only with what earlier scans saw at its path, and knows nothing of what happened in
between. Reading the disk, including when a file arrived and whether it's the same file, is only tested.

A file is **discarded** if it was deleted or moved from its path, and no copy of it has been left there
since. It's **due** once a scan has decided to set it aside.

- **What may be set aside.** A file is only set aside if the same contents were at that path before, and
  the file was then deleted or moved. So contents that are new to a path are never set aside.
- **What has to be.** An unmarked copy of a discarded file is due if it arrived within `--gap` of a flood
  that the scan finds. That leaves out recovered files, and any that may have been moved there because
  a file with the same contents has just vanished. Nothing outside a flood becomes due. A scan that
  doesn't fail tries to move every file that's due.
- **Floods.** A scan finds a flood exactly when `--min-files` or more different, unmarked files came
  back with no pause longer than `--gap`, and one of them is new to that scan. Lock files and empty
  files don't count. The flood takes in all of its files that are still there, and no other file but
  lock files and empty files that came back within `--gap` of it. No two floods overlap in time. Which
  overwrites count as having come back is only tested. A version that no scan saw before doesn't.
- **Folders.** A flood's folder is only removed once over `--gap` has passed since the flood's last
  file. That this is measured at the scan's start, and that a folder also waits for a later flood that
  reaches it, is only tested.
- **Moving back.** A file that a scan finds moved back, from the trash or from another path, isn't due.
- **Overwrites.** If a scan finds that a copy of an older version has replaced a newer, unmarked file,
  its report gets an "overwritten" line, unless the copy is a recovered file. A version is older if a
  scan saw it at that path first. But contents that are new to the path, and dated over 2 seconds before
  the file that they replace, are its oldest from then on. Any other copy that's dated so gets the line
  too, unless it's an open loss's version, or a file that was recovered, marked or maybe moved there. A
  scan prints before it saves what it found. That the line reaches the printed text, and what it says in
  parentheses, is only tested.
- **Saving in place.** A file that's written over where it stands gets the same verdict (edited, came
  back and so on) as a fresh copy with the same contents and time of modification. That the floods and
  the rest of the report then agree is only tested.
- **Marks.** Nothing at a marked path is ever set aside, and no mark is ever taken away. If a marked
  file is moved to another path, the scan that finds it there doesn't make it due, unless it replaced an
  exact copy. `keep` saves the marks before it puts a file back. That it picks the right paths and files
  is only tested.
- **What can't be read.** If a file or a folder can't be read, nothing at or below it is recorded as
  deleted. This trusts the library's walk of the drive to name every path, or to say that it failed.
- **The date.** The past state that's chosen had the most of the flood's files. Of such states, it had
  the fewest that should have come back too, leaving out lock files and empty files. The range covers
  every state that ties with it. A copy that came as an overwrite, and that a recovered file replaced,
  is no past state, and contents that a path has only had so count toward no flood. Turning that into
  dates and an age is only tested.
- **Losses.** When an unmarked file is overwritten as above, a loss opens for what the last scan saw
  there. If the scan counted fragments of the copy, the version before them is lost too, if the copy is
  older than that in the same way, and if that opens a loss, those of the fragments are known for what
  they are. Counting the fragments is only tested. A loss only closes when a command closes it, or its
  contents are at that path again. That the losses match the "overwritten" lines, which ones a command
  closes, and that `recover` brings them back, is only tested.
- **Spares that stay.** A spare is never deleted while a loss of its contents is open. Without
  `--max-total`, nor is one within `--max-size`, if a file has its contents or had them within `--hold`.
  A scan saves what it found before it deletes any. That spares are stored, and that the others are
  deleted, is only tested. So is keeping one for an overwrite that no scan has found yet, which can fail
  just after `--max-size` is lowered.
- **Room.** The spares that are chosen fit in what `--max-total` leaves after those that have to stay,
  and none is passed over that would fit as well. Only this choice is proved, so **that the spares on
  the disk keep to the limit is only tested.** So are the sizes and the order that the choice starts
  from, which spares have to stay besides those of open losses, and that a second scan stores and
  deletes none.
- **Displacing.** `recover` only plans to displace a file for an open loss at an unmarked path, never
  for one that's known as maybe a fragment, and only if it holds what the last overwrite there left. It
  checks the file's contents before moving it, and again before taking its place. That it follows its
  plan, and that a changed file goes back, is only tested.
- **Recovered files.** A recovered file isn't due for as long as scans find its contents at that path.
  If it's moved unchanged to another path, the scan that finds it there neither makes it due nor calls
  it an overwrite. That every recovery is recorded, even after a crash, is only tested.
- **Nothing else is destroyed.** The program only deletes or replaces files that are named as its spares
  or its unfinished copies, and only writes to files that it has just created. A dry run creates, moves
  and deletes none.

## What's checked at run time
A file is read again just before it's moved and just after. If it has changed or is open for writing, it
stays, or goes back. What's copied to a spare or from one is checked against the version's SHA-256. A
file is also looked at just before and just after its spare is deleted for lack of room. If it may have
been overwritten, the spare stays, or is put back. The history's checksums are verified each time it's
loaded, after the owners and modes of it and the spares.

## What's only tested
Everything else: that files are read and compared correctly, that the history is saved and loads as it
was, that the work is finished after a crash, which files are passed over as half written, which
folders are removed and who may open those that are made again, the wording and the totals of reports,
where a recovered file goes and with which permissions, which histories are refused as untrusted, how
long commands take, the options, `keep` and `watch`.
- Generated stories of saves, old dates, renames, folders, the trash, marks, stale copies and recoveries
  are played on the whole program, on a simulated disk with times of creation. The drive, the set-aside
  and replaced files, the spares, the losses and the reports have to match a plain model
  (src/stories.tests).
- A file is saved, or opened for writing, at each step of a recovery, and overwritten at each step of
  making room.
- Scans run between the files of generated copies, and a file is written to at each step of a scan.
- Scans see generated fragments of a copy, and no less has to come back than if they hadn't.
- Owners, modes and hard links in `.cameback` are generated, and a planted one is swapped in at each step
  of a scan and a recovery.
- Six commands are timed on a file with 105,000 changes, of eight kinds (test/busy.stet).
- Floods are compared with a model at the edges of `--gap` and `--min-files`. The dating has a model
  too. Both have to come out the same with and without lock files.
- Other tests open a history from an earlier build, save a file at each step of a scan, fail each call
  of a survey, and run two commands at once. Their disk has no times of creation.
- Kills, power cuts and failing disks are tried on disks with and without times of creation.
- The scripts in test/ use a real disk, and those for ACLs and recovering need Python. Samba, NFS and
  users other than root haven't been tried.
