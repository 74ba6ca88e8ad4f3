# Reviews
Bugs 1, 2, 5, 6 and 7 have been mended since. Bugs 3, 4, 8 and 9 are open.

## 2027-01-09, of 5512846
I read all the code, and ran the built program as root on ext4 and tmpfs. These went well: Latin-1
names, paths of over 4,096 bytes, extreme dates and options, links, a log on the drive, a record cut
short, six commands at once, `watch`, and 3,000 files with 256 descriptors. So did 3,000 random stories
of 70 steps, checked for panics, destroyed files, a dry run that differs from its scan, spares over
`--max-total`, and a second scan that changes any. I didn't try Samba, NFS, other users or power cuts.

### Bugs, worst first
**1. After an interrupted stale copy, `recover` brings back the fragment, and the real work is lost.**

    mkdir club; seq 100000 > old; touch -d 2020-01-01 old; cp -p old club/rules
    cameback init club; cameback protect club
    echo NEW WORK >> club/rules; cameback scan club   # this version gets a spare
    head -c 8192 old > club/rules                     # the laptop's copy breaks off
    cameback scan club                                # Files: 1 edited.
    cp -p old club/rules                              # he copies it again
    cameback scan club                                # overwritten: rules (an older version …)
    cameback recover club .                           # recovered: rules

- Right: I can have the version with NEW WORK back. It had a spare, a stale copy overwrote it, and I
  never closed its loss (rule 11).
- Seen: the only loss is of the 8,192-byte fragment. `recover` puts that in place of the whole file, and
  exits with 0. More rounds of `scan` and `recover club rules` only give the laptop's version. No command
  reaches NEW WORK, and its spare is deleted without a word when the hold ends.
- One copy that stalls is enough. With `watch` running on its defaults, a writer that paused for 70
  seconds with the file open, and then finished, had the same result.

**2. One file that changes often makes every command take minutes.** Take a log or a database that has
changed at each scan. A scan every five minutes gives it 105,000 versions in a year. I wrote such
histories directly, by repeating a real record with other digests, and timed a scan that found nothing.

| Records | All of one file | Spread over 1,000 paths |
|-|-|-|
| 10,000 | 0.7 s | 0.1 s |
| 25,000 | 6 s | 0.2 s |
| 50,000 | 27 s | 0.5 s |
| 105,000 | 134 s | 1.1 s |

- Right: about a second, as for the same number of records over many paths.
- Seen: over two minutes, on a drive with one tiny file. Twice the history takes four times as long.

**3. A file that's overwritten during the scan after `--max-size` was lowered loses its spare.** Put a
with "newer work" and twenty different files of 45 MB in club, wait three seconds, and run `init`,
`protect` and `protect --max-size 5`. Start a scan. After 0.3 seconds, when all 21 spares are still
there, write "old work" to a and date it 2020. Let the scan end, and scan again.

- Right: `recover club a` brings back "newer work". It had a spare when it was overwritten (rule 11), and
  NOTES.md says that a spare over the size limit stays while its file has changed.
- Seen: "lost: a (…, no spare)", and `recover` fails. It took no injected delay, and worked at the first
  try, in a scan of 0.9 seconds.

**4. A drive's scan sets aside the spares of a drive inside it.** Put three different files a, b and c in
club/sub, and run these:

    cameback init club/sub; cameback protect club/sub; cameback init club
    cameback protect club/sub --max-total 0; cameback scan club
    cameback protect club/sub; cameback scan club
    echo old > club/sub/a; touch -d 2020-01-01 club/sub/a
    cameback scan club/sub; cameback recover club/sub a

- Right: there was no stale copy, so no flood, and a comes back (rule 11). Refusing the second `init`
  would do too.
- Seen: "A stale copy brought back 3 files", three files of sub/.cameback/spares are set aside, and
  `recover` says "no spare of a". Each time that the spares are stored again, the outer scan sets aside
  another full copy of them.

### For the owner to decide
I saw each of these. They follow the written rules, but could hurt.

- **`--max-total` can't free a disk that's already full.** With writes failing for lack of space (injected
  by strace), `protect --max-total 0` says "the disk is full" and deletes no spare.
- **`--max-total` doesn't bound the space on the disk.** 10,000 files of 10 bytes fit a limit of 100,000,
  and their spares take 41 MB. The smallest go first, which makes this worse.
- **Open losses stay over `--max-total`,** against the ticket's order (the question in NOTES.md). One of
  3,893 bytes outlasted a limit of 100 and kept a 4-byte file from its spare. `protect` didn't say why.
- **With `--max-total`, an unreported overwrite can be final at once.** That's one of a marked file, or by
  an unseen version without its time. If room is short, the scan that finds it deletes the good
  version's spare, and stores the stale one's. It prints only its totals.
- **`recover` of a file that was deleted since the last scan gives the wrong version.** Scan v1 and v2,
  delete the file, and run `recover club rules`. It says "recovered: rules", and that's v1. Getting v2
  takes a scan and another `recover`, and nothing says so.
- **Editing a file that's dated in the future counts as an overwrite,** as after a copy from a laptop
  whose clock is an hour fast. `recover club .` then moves the new work to `.cameback/replaced`.
- **An overwrite isn't reported if the stale file is edited, or its folder renamed, before a scan.** No
  loss opens, so the newer version's spare lasts only for the hold.
- **A loss doesn't follow a renamed folder.** `recover` finds no loss under the new name, and says "its
  folder is missing" of the old one.
- **Switching branches in a git checkout on the drive can be a flood.** Going back to a branch with three
  more files, with a scan in between, got those set aside.
- **A copy that spells ä as a and a combining mark,** as Macs may, counts as new files, and stays.
- README.md's other limits are as it says: a move that's refilled between scans and a copy by way of
  another folder both stay, and `chmod -R` turns separate restores into a flood.

## 2027-01-09, a second look, of 7e2d508
I read all the code, and ran the built program as root on ext4, where the review above hadn't. These
went well: 29 odd names through `recover` and `keep`, a 5 GB file, a flood of 60,000 files and as many
recoveries (under 15 s each), three `watch`es under 10,000 scans of random renames and deletions, and
312 kills or disk errors, injected by strace into `scan`, `keep`, `protect`, `recover` and `dismiss`.
Running the command again gave the undisturbed result each time. In 65 minutes of `watch` on its
defaults, the hourly scan came both on a quiet drive and on one that never was. I didn't try Samba, NFS,
power cuts or running as another user. The bugs' numbers go on from those above.

### Bugs, worst first
**5. A member can plant a history, and have root's `recover` make him a set-user-ID root file.** He needs
to be able to write to the top of the drive, which isn't sticky, and to one folder there that root owns.
I took his steps as root, and gave his files to user 1000 with `chown`.

    # On his own laptop, where he's root:
    mkdir home; echo v1 > home/tool; cameback init home; cameback protect home
    echo his program > home/tool; chmod 4755 home/tool; cameback scan home
    echo v1 > home/tool; cameback scan home
    # The club's root:
    mkdir -m 777 club club/upload; mkdir -m 700 club/board; echo x > club/board/expel-meier
    cameback init club; cameback protect club
    # The member:
    mv club/.cameback club/.old; mv club/upload club/.cameback
    cp -r home/.cameback/* club/.cameback; chown -R 1000:1000 club/.cameback/*
    # The club's root:
    cameback scan club; cameback recover club .

- Right: both commands refuse. README.md says that only the user who ran `init` can open `.cameback`, and
  NOTES.md that another user's is refused. This one has mode 777, and all that's in it is the member's.
- Seen: both exit with 0. club/tool is `-rwsr-xr-x root root`, and holds "his program". The scan alone, as
  from cron, writes the name board/expel-meier to a record that everyone can read.

**6. A stale copy overwrites newer work in silence, though scans saw both and its date is years earlier.**

    mkdir club; echo old > old; touch -d 2020-01-01 old; cp -p old club/rules
    cameback init club; cameback protect club
    echo typo fixed >> club/rules; cameback scan club
    echo NEW WORK > anna; touch -d yesterday anna; cp -p anna club/rules
    cameback scan club; cameback dismiss club rules   # Anna's version is the one that we want
    cp -p old club/rules; cameback scan club          # the 2020 laptop

- Right: "overwritten: rules", and a loss of NEW WORK. README.md promises that "if scans saw both
  versions, or if the copy's time of modification is over 2 seconds earlier", and here both hold. The
  order of versions in NOTES.md allows what happened, but no owner would call 2020 the newer one.
- Seen: "Files: 1 edited.", which `watch` wouldn't print. `list` is empty, and `recover club .` finds
  nothing. The spare of NEW WORK is deleted when the hold ends, and then the work is gone.
- It also happens if `init` saw NEW, the file was deleted, and the laptop's version, new to the scans,
  filled the empty path (with a scan after each step). Recover NEW by name, move it into place and scan.
  The laptop's next `cp -p` over it is "1 edited".

**7. The second copy from a laptop that's older than `init` is "probably less than a day old".**

    mkdir club laptop; for n in a b c; do echo new $n > club/$n; echo old $n > laptop/$n; done
    touch -d 2020-01-01 laptop/*; cameback init club; cameback protect club
    cp -p laptop/* club; cameback scan club   # overwritten: a (a version dated 2020-01-01 …)
    cameback recover club .
    cp -p laptop/* club; cameback scan club

- Right: the same report as the first time, or at least no wrong age. NOTES.md says that a stale copy that
  a recovered file replaced "doesn't count as a past state when a flood is dated. So the next one gets
  the same verdict."
- Seen: "It resembles the drive from 2027-01-09 until 2027-01-09 (3 of 3 match). The copy is probably
  less than a day old." That's the date of the first copy, and points to the wrong member. And as only
  the second is a flood, it also set aside a single file that I had restored just before it.

**8. A folder that's moved back during a scan is taken for a flood, and the only copies are set aside.**

    mkdir -p club/track/plans club/archive
    for n in a b c; do echo $n > club/track/plans/$n; done; cameback init club
    cp -r club/track/plans club/archive; rm -r club/track/plans; cameback scan club
    truncate -s 1G club/film   # a new file, which takes the scan about a second
    cameback scan club & sleep 0.3; mv club/archive/plans club/track; wait

- Right: "kept: … (moved back, and not copied)", as README.md says, and as it is for a move just before
  a scan. Nobody copied anything back.
- Seen: "A stale copy brought back 3 files", and "set aside: track/plans/a (moved to archive/plans/a …)".
  They aren't in archive either, and the next scan only says "3 removed". It took no injected delay.

**9. Once the newest records are deleted, their spares stay for good, outside `--max-total`.** NOTES.md
allows deleting them, and without a backup it's the only way to go on after one is damaged.

    mkdir club; seq 1000 > club/a; cameback init club; cameback protect club --max-total 4000
    seq 2 1001 > club/a; cameback scan club; rm club/.cameback/history/00000002
    seq 3 1002 > club/a; cameback scan club

- Right: the spares take at most 4,000 bytes (rule 14, and the ticket's first must-hold).
- Seen: the last scan stores one that takes them to 7,795. After `protect --max-total 0 --hold 0s` and
  a scan, 3,896 bytes are still there. Files that the deleted records set aside are stranded too: `list`
  leaves them out, and `keep` says "marked", exits with 0 and doesn't put them back (rule 4).

### For the owner to decide
I saw each of these. They follow the written rules, but could hurt.

- **`recover club .` can put the stale version back over the good one.** A `cp` without `-p` of an unseen
  version is an edit. Copying the good one back by hand is then the "overwrite" that gets undone.
- **A file that flips between two contents joins separate restores into a flood,** as a status file
  might. With `--gap 3s` and a flip each second, two restores that were 6 seconds apart were set aside.
- **`keep` refuses a folder that was restored over its ruined files,** before the scan and after it. It
  says that no files came back there, while the scan says "3 came back". Each file has to be named.
- **A stale folder that replaces the whole of a newer one opens no loss for the files that it lacks,** as
  with `rm -r` and then `cp`. The scan says "1 removed", and no command gives that file's name.
- **`recover club .` brings back junk:** a lock file that has since been deleted, and the empty
  placeholders of a copy, if a scan saw them before they were filled and set aside.
- **A private file can be recovered into a public folder.** I renamed board (mode 700), and made a new
  board that's another user's. The lost version went there, readable by all.
- **A recovered file loses its extended attributes,** such as Samba's `security.NTACL`.
- **A stale copy of the whole drive writes into `.cameback` too,** if it's made as the user who ran `init`.
  `cp -a` from a copy that everyone could read left it with mode 755, and scans went on without a word.
  With an old record cut short, as by a copy that breaks off, `scan` and `init` both refuse the drive.
- **With `watch --quiet 5s`, a save to a file that stays open isn't scanned again** after it's passed over as
  half written. It was still unrecorded after 80 seconds, so it had no spare.
- **`--gap 0s --min-files 1` is slow on a large flood:** 160 s for a dry run on 60,000 files, against 1 s.
- **`keep` refuses a full path with `..` in it,** even if it begins just as the drive was named.
