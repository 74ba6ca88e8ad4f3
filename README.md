# Files That Came Back

`cameback` looks after a shared drive on Linux. When somebody copies an old folder from a laptop onto
such a drive, files that were deleted or moved long ago come back, and newer work can be overwritten.

The program keeps dated inventories of the drive, so it knows what was removed. When a batch of those
files reappears, which it calls a **flood**, it sets them aside and says how old the stale copy probably
is. New and edited files stay where they are. If you turn on **spares**, which are copies of your files,
it can also bring back the work that a stale copy overwrote.

## An example
Build the program with `stet release -o out/cameback`, and put out/ on your PATH. Then type the lines
that begin with `$` in an empty folder. You'll get the same output, but with today's date and time.

A club takes the first inventory of its drive. A member copies the plans to his laptop, the club
discards them, and a scan notes that they're gone.

    $ mkdir -p club/plans
    $ for name in yard loop bridge; do echo $name > club/plans/$name; done
    $ cameback init club
    Files: 3 added.
    $ cp -r club/plans laptop
    $ rm -r club/plans
    $ cameback scan club
    Files: 3 removed.

The member draws a new plan, and copies his whole folder back. The next scan sets the three discarded
plans aside, and keeps the new one. It can't tell the copy's age from so short a history. With a longer
one, it says something like "probably 2.1 years to 2.4 years old".

    $ echo station > laptop/station
    $ cp -r laptop club/plans
    $ cameback scan club
    A stale copy brought back 3 files on 2027-01-09 at 09:00.
      It resembles the drive from 2027-01-09 or earlier until 2027-01-09 (3 of 3 match).
      The copy could be of any age.
    kept: plans/station (new)
    set aside: plans/bridge (deleted on 2027-01-09)
    set aside: plans/loop (deleted on 2027-01-09)
    set aside: plans/yard (deleted on 2027-01-09)
    Files: 1 added, 3 came back, 3 set aside.

The club wants the yard after all. `keep` puts it back, and marks it as restored on purpose.

    $ cameback keep club plans/yard
    marked: plans/yard
    put back: plans/yard
    $ cameback list club
    marked: plans/yard
    set aside: plans/bridge (in .cameback/set-aside/2027-01-09-2)
    set aside: plans/loop (in .cameback/set-aside/2027-01-09-2)

Last, the club turns on spares. A copy from 2020 then overwrites its rules, and `recover` undoes that.

    $ echo new > club/rules
    $ cameback scan club
    Files: 1 added, 1 came back.
    $ cameback protect club
    Files: 3 protected.
    $ echo old > laptop/rules && touch -d 2020-01-01 laptop/rules
    $ cp -p laptop/rules club
    $ cameback scan club
    overwritten: rules (a version dated 2020-01-01 replaced that of 2027-01-09)
    Files: 1 edited.
    $ cameback recover club .
    recovered: rules
    $ cat club/rules
    new

## Using it
Run `init` once. Then run `scan` from cron, or leave `watch` running. A deletion is only known if a scan
saw it, so scan often.

| Command | What it does |
|-|-|
| `init DRIVE` | It takes the first inventory. |
| `scan DRIVE` | It takes an inventory, and sets floods aside. With `--dry-run` it only says what it would do. |
| `watch DRIVE` | It keeps running, and scans once the drive has been quiet for a minute (`--quiet`). |
| `keep DRIVE PATHS` | It marks files as restored on purpose, and puts them back if they were set aside. |
| `protect DRIVE` | It turns on spares. |
| `recover DRIVE PATHS` | It brings back overwritten versions from their spares. |
| `dismiss DRIVE PATHS` | It gives up overwritten versions. |
| `list DRIVE` | It lists what's set aside, marked, lost or replaced. |
| `history DRIVE` | It counts the changes of each day, and lists the floods. |

- **A flood** is three or more files (`--min-files`) that came back with no pause of over 30 minutes
  (`--gap`). Fewer are taken for an intentional restore, and so are files that were moved back, as
  from the trash, and not copied. Empty files and lock files (`~$…`, `.~lock.…`) don't count, but
  they're set aside with a real flood.
- **A scan may run during a copy.** It sets files aside at once, and leaves emptied folders to a scan
  that begins over `--gap` after the flood's last file. It passes over a half-written file that's still
  open and changed in the last minute. What a stalled or broken copy leaves is taken for an edit.
- **`keep`** takes files or folders, by their paths from the top of the drive or in full. Use it
  before the scan or after it.
- **Files are set aside** in `.cameback/set-aside` on the drive, until you delete them. Only the user
  who ran `init` can open `.cameback`, so run every command as that user. Root is best: Linux tells
  other users whether a file is open for writing only if it's their own.
- **A history or spares that another user owns, or could write to, are refused,** and nothing is changed.
  If others can only read `.cameback`, it's closed to them again before anything is written there.
- **If a stale copy overwrites a newer file,** a scan tells you so. It does if scans saw both versions,
  the copy's first, or if the copy's time of modification is over 2 seconds earlier, whether the file was
  written over where it stands, as by `cp`, or replaced by a rename. Copying a lost version back isn't
  reported for its date.
- **A command exits with 1** if anything couldn't be read or done, and with 2 for a wrong command line.

With 300,000 small files, a scan that found nothing new took about a second and 280 MB, and `protect`
took 25 seconds. Checking the owners of as many spares adds about half a second to each command. A
scan also took a second after 105,000 records, whether they were of one file or of many. Setting a file
aside or recovering it took about a millisecond. NOTES.md has the finer rules.

## Spares
`protect DRIVE` stores a spare of each file of up to 50,000,000 bytes (`--max-size`), and later scans
store what's missing. A scan deletes a spare that's over that limit, or whose contents no file has had
for 30 days (`--hold`), unless an open loss needs it. `--max-total BYTES` limits the sum of their
sizes, which otherwise has no limit. Running `protect` again sets all three options anew.

- **They cost space.** Each is a full copy in `.cameback/spares`, though equal contents are stored once.
  So protected files take up twice their size, plus that of each version that a scan saw within the
  hold or that's lost. A scan also reads a new or changed file a second time to copy it.
- **Work saved since the last scan has no spare.** If it's overwritten before a scan, it's gone.
- **They're no backup.** They're on the same disk, and are lost with it.

With `--max-total`, equal contents count once, and a sum of exactly BYTES fits. `protect` and each scan
hand out the room in this order, with remaining ties by path:

1. The spares that an open loss needs, or may need because a file can't be read or has been overwritten
   since the last scan. **These stay even if they alone are over the limit.** To free their room,
   recover or dismiss the losses, and scan.
2. Contents that the last scan saw in a file, smallest first.
3. Earlier versions that still have a spare, the most recently gone first, and then the smallest.

One that doesn't fit is passed over, and its spare is deleted without waiting for `--hold`. A file gets
its spare again once there's room. Until then `protect` and `scan` end with a line such as "No room for
the spares of 2 files.", which isn't a failure and leaves out files over `--max-size`. `watch` and a dry
run don't print it.

Each "overwritten" line opens a **loss**, which `list` shows. It closes when it's recovered, when a
scan finds those contents at that path again, or by `dismiss DRIVE PATHS`.

A scan may see the **fragment** of a copy that stalled or broke off, before the whole copy arrives. So if
an overwritten version is empty, or is just the beginning of the copy that overwrote it, `list` calls it
"maybe a fragment". A loss then also opens for the last version before such fragments, if the copy would
have been reported for overwriting that one.

`recover DRIVE PATHS` brings back the open losses at or below the paths, newest version first. For a
named file with no loss, it brings back what that held before the last edit or deletion that a scan saw,
so scan first. Both commands take paths as `keep` does, and `.` is the whole drive.

- A version takes its path if that's empty. So does a lost one if the stale copy is still there,
  unchanged, closed and unmarked. That copy stays in `.cameback/replaced` until you delete it.
- Otherwise it goes beside the file, as `recovered-1-NAME`.
- What may be a fragment comes after its path's other losses, and never displaces a file.
- It has the time of modification, mode, group, ACL and, under root, owner that it was last seen with.
- If its spare is missing or damaged, or its folder is missing, that's reported and the loss stays open.
- After a crash, run it again.

## Limits
- **A copy that doesn't keep its times,** as with `cp` and no `-p`, looks like new work. If no scan saw
  that version, its overwrite is called an edit.
- **Other kinds of fragment aren't recognized,** such as one that's padded with zeros to its full size.
  Its loss is taken for your work's, and no loss opens for the version before it. The same goes for a
  fragment that an earlier build recorded, unless it's empty, though that one displaces nothing.
- **A fragment is an edit until the whole copy arrives.** So until then, the spare of the work before it
  only stays for the hold, and while `--max-total` has room for it. If it's gone by then, the loss opens
  with no spare.
- **A copy that's an overwrite only by its date keeps its place in the order of versions,** if the path
  has had its contents before. So if the work that it overwrote had itself been dated earlier, copying
  that work back by hand is still reported as "an older version". `recover` has no such trouble.
- **Overwrites of marked files** aren't reported, however much later work they replace. So they open
  no loss, and have to be recovered by name within the hold, and before `--max-total` needs the room.
- **A move that's refilled between scans** isn't noticed. If a stale copy fills the old path before a
  scan has found it empty, both copies stay.
- **`chmod -R` before a scan,** or `chown -R`, makes files seem to have arrived together. So restores
  that were hours apart can become a flood.
- **A copy that came by way of another folder** on the drive counts as moved back if a scan saw it
  there, and stays.
- **Members who can write to the top of the drive can rename `.cameback`,** unless the top is sticky
  (`chmod +t`). Commands then refuse the drive. One that's already running neither reads nor adds to the
  history of a folder that's swapped in, but until it next saves a record, it may put spares, drafts and
  set-aside files there.
- **Only today's owners and modes are known.** If you close or take over a `.cameback` that was refused,
  you vouch for what's in it. A disk that shows everything as writable by all, as some mounts do, is
  refused.
- **Lowering `--max-size` can cost a spare.** If a file that's now too large is overwritten while the next
  scan runs, that scan may still delete its spare, and the loss then has none.
- **Don't run `init` on a drive inside another.** The outer drive's scans take the inner one's spares for
  ordinary files, and may set them aside as a flood.
- **A folder that's moved back during a scan** can be taken for a flood, so that the only copies of its
  files are set aside. `keep` puts them back.
- **Deleting the newest records of the history strands files.** The spares that only they knew of stay for
  good, outside `--max-total`. What they set aside isn't listed, and `keep` doesn't put it back, so fetch
  it from `.cameback/set-aside` by hand.
- **`recover DRIVE .` can undo a restore by hand.** If a stale copy passed for an edit, copying the good
  version back counts as the overwrite. Check `list` first, and dismiss that loss.
- **A private file can be recovered into a public folder,** if its own was renamed or deleted, and a new
  one has the same name.
- **Extended attributes other than the ACL aren't recovered,** such as Samba's `security.NTACL`.
- **A loss doesn't follow a renamed folder.** It stays at the old path, and can only be recovered once a
  folder has that name again.
- **Switching git branches can look like a flood,** if a scan ran while the other branch was checked out.
- **`--max-total` counts bytes and not blocks,** so many small spares take far more of the disk. Nor can it
  free a disk that's already full, since `protect` has to save the new limit first.
- **`keep` refuses a folder that was restored over its files,** since they were never removed. Name each
  file instead.

## What's proved
The compiler proves that the program makes the decisions below, for any command that doesn't panic. The
proofs start from what the scans saw and recorded. They know nothing of what happened between two scans,
and they don't cover reading the disk. Whatever isn't in this section is only tested.

A file counts as **discarded** if it was deleted or moved from its path, and no copy of it has been left
there since.

### What's set aside
- A file is only set aside as part of a flood, and only if the same contents were at its path before and
  were then deleted or moved. So contents that are new to a path are never set aside.
- A scan finds a flood exactly when `--min-files` or more different, unmarked files came back with no
  pause longer than `--gap`, and one of them is new to that scan. Lock files, empty files and versions
  that no scan saw before don't count. No two floods overlap in time.
- A flood takes in all of its files that are still there. The only other files that it takes in are lock
  files and empty files that came back within `--gap` of it.
- A scan that doesn't fail tries to set aside every unmarked copy of a discarded file that arrived within
  `--gap` of a flood that it finds. That leaves out recovered files, and those that may have been moved
  there because a file with the same contents has just vanished.
- A flood's folder is only removed once over `--gap` has passed since the flood's last file.
- A flood is dated by the past state that had the most of its files. Of such states, it's the one with the
  fewest files that should have come back too, leaving out lock files and empty files. The range covers
  every state that ties with it.
- An overwriting copy that a recovered file replaced is no past state. Contents that a path has only had
  in such copies count toward no flood.

### What's left alone
- Nothing at a marked path is ever set aside, and no mark is ever taken away. `keep` saves its marks
  before it puts a file back.
- A scan that finds a file moved back, from the trash or from another path, leaves it out of what's to be
  set aside. The same goes for a marked file that has moved to another path, unless it replaced an exact
  copy.
- A recovered file isn't set aside for as long as scans find its contents at that path. If it's moved
  unchanged, the scan that finds it at the new path neither sets it aside nor calls it an overwrite.
- If a file or a folder can't be read, nothing at or below it is recorded as deleted. This trusts the
  library's walk of the drive to name every path, or to say that it failed.
- The program only deletes or replaces files that are named as its spares or its unfinished copies, and
  only writes to files that it has just created. A dry run creates, moves and deletes none.

### Overwrites
- If an older version has replaced an unmarked file, the scan's report gets an "overwritten" line, unless
  that version is a recovered file. A scan prints its report before it saves what it found.
- Of two versions, the older is the one that a scan saw at that path first. But contents that are new to
  the path, and dated over 2 seconds before the file that they replace, are its oldest from then on.
- Any other copy that's dated so gets the line too, unless it's an open loss's version, or a file that was
  recovered, marked or maybe moved there.
- A file that's written over where it stands gets the same verdict as a fresh copy with the same contents
  and time of modification.
- Each such overwrite opens a loss for what the last scan saw there. A loss only closes when a command
  closes it, or when its contents are at that path again.
- If the scan counted fragments of the copy, and the copy is older than the version before them, that
  version is lost too. When a copy opens a loss, its lost fragments are known as fragments.

### Spares and recovering
- A spare is never deleted while a loss of its contents is open, and a scan saves what it found before it
  deletes any.
- Without `--max-total`, a spare within `--max-size` isn't deleted if a file has its contents, or had them
  within `--hold`.
- The spares that are chosen to get room fit in what `--max-total` leaves after those that have to stay.
  None is passed over that would fit as well.
- `recover` only plans to displace a file that holds what the last overwrite left, and only for an open
  loss at an unmarked path that isn't known as maybe a fragment. It checks the file's contents before it
  moves it, and again before it takes its place.

## What's checked at run time
A file is read again just before it's moved and just after. If it has changed or is open for writing, it
stays, or goes back. What's copied to a spare or from one is checked against the version's SHA-256. A
file is also looked at just before and just after its spare is deleted for lack of room. If it may have
been overwritten, the spare stays, or is put back. The history's checksums are verified each time it's
loaded, after the owners and modes of it and the spares.

## What's only tested
- **Reading the disk is only tested.** That includes what a file holds, when it arrived, whether it's the
  same file as before, whether it's half written, and counting its fragments.
- **Saving the history is only tested.** That includes loading it as it was, refusing one that's untrusted,
  finishing the work after a crash, and recording every recovery.
- **The printed text is only tested.** That includes that an "overwritten" line reaches it, what the lines
  say in parentheses, the totals, and turning a past state into dates and an age.
- **Some details of floods are only tested.** They are which overwrites count as having come back, and
  that saving in place changes neither the floods nor the rest of the report.
- **Most of the work on folders is only tested.** That includes which are removed, that their wait is
  measured at the scan's start and extends to a later flood, and who may open those that are made again.
- **That the spares on the disk keep to `--max-total` is only tested.** So are storing them and deleting
  those that have expired, the sizes and the order by which they get room, and that a second scan stores
  and deletes none. So is keeping a spare for an overwrite that no scan has found yet.
- **That `recover` brings a version back is only tested.** So are where the file goes and with which
  permissions, that `recover` follows its plan, and that a file that changes meanwhile goes back.
- **The rest of the commands is only tested.** That includes that the losses match the "overwritten" lines,
  which losses a command closes, which files `keep` picks, `watch`, the options and how long it all takes.

Most tests run the whole program on a simulated disk, and some of those disks keep no times of creation.
- Generated stories of saves, old dates, renames, the trash, marks, stale copies and recoveries have to
  leave the drive, the spares, the losses and the reports as a plain model does. Floods and their dating
  have models too, and have to come out the same with and without lock files.
- A file is saved, opened or overwritten at each step of a scan, of a recovery and of making room.
- Scans run between the files of generated copies, and see generated fragments of them.
- Commands are killed, lose power, meet failing disks and run two at a time.
- Owners, modes and hard links in `.cameback` are generated, and a planted one is swapped in at each step
  of a scan and of a recovery.
- Histories that earlier builds saved are opened and used.

The scripts in test/ use a real disk, and some need Python. They run the example above, flood a drive of
20,000 files, and time six commands on a file with 105,000 changes. Samba, NFS and users other than root
haven't been tried.

## Working on it
`stet prove --thorough` proves the claims, and `stet test --thorough --scripts` runs every test. Start
reading at src/commands.stet. Each file begins by saying what it's for, and a scan goes through them in
this order:

1. archive.stet loads the saved records (records.stet) into a history (history.stet), which has a
   timeline for each path (timelines.stet).
2. survey.stet lists the drive, and verdicts.stet takes that listing into the history. On the way,
   arrivals.stet judges each changed file, floods.stet finds the floods and dating.stet dates them.
3. sweep.stet sets files aside, and spares.stet brings the spares up to date.

src/terms.stet defines the words that the claims use, and src/club.tests has the tests' helpers.
