# Reviews

## 2027-01-09, of 5512846
I read all the code, and ran the built program as root on ext4 and tmpfs. These went well: Latin-1
names, paths of over 4,096 bytes, extreme dates and options, links, a log on the drive, a record cut
short, six commands at once, `watch`, and 3,000 files with 256 descriptors. So did 3,000 random stories
of 70 steps, checked for panics, destroyed files, a dry run that differs from its scan, spares over
`--max-total`, and a second scan that changes any. I didn't try Samba, NFS, other users or power cuts.

### Bugs, worst first
**1. After an interrupted stale copy, `recover` brings back the fragment, and the real work is lost.**

    mkdir club; seq 100000 > old; touch -d 2020-01-01 old; cp -p old club/rules
    cameback init club; cameback protect club
    echo NEW WORK >> club/rules; cameback scan club   # this version gets a spare
    head -c 8192 old > club/rules                     # the laptop's copy breaks off
    cameback scan club                                # Files: 1 edited.
    cp -p old club/rules                              # he copies it again
    cameback scan club                                # overwritten: rules (an older version …)
    cameback recover club .                           # recovered: rules

- Right: I can have the version with NEW WORK back. It had a spare, a stale copy overwrote it, and I
  never closed its loss (rule 11).
- Seen: the only loss is of the 8,192-byte fragment. `recover` puts that in place of the whole file, and
  exits with 0. More rounds of `scan` and `recover club rules` only give the laptop's version. No command
  reaches NEW WORK, and its spare is deleted without a word when the hold ends.
- One copy that stalls is enough. With `watch` running on its defaults, a writer that paused for 70
  seconds with the file open, and then finished, had the same result.

**2. One file that changes often makes every command take minutes.** Take a log or a database that has
changed at each scan. A scan every five minutes gives it 105,000 versions in a year. I wrote such
histories directly, by repeating a real record with other digests, and timed a scan that found nothing.

| Records | All of one file | Spread over 1,000 paths |
|-|-|-|
| 10,000 | 0.7 s | 0.1 s |
| 25,000 | 6 s | 0.2 s |
| 50,000 | 27 s | 0.5 s |
| 105,000 | 134 s | 1.1 s |

- Right: about a second, as for the same number of records over many paths.
- Seen: over two minutes, on a drive with one tiny file. Twice the history takes four times as long.

**3. A file that's overwritten during the scan after `--max-size` was lowered loses its spare.** Put a
with "newer work" and twenty different files of 45 MB in club, wait three seconds, and run `init`,
`protect` and `protect --max-size 5`. Start a scan. After 0.3 seconds, when all 21 spares are still
there, write "old work" to a and date it 2020. Let the scan end, and scan again.

- Right: `recover club a` brings back "newer work". It had a spare when it was overwritten (rule 11), and
  NOTES.md says that a spare over the size limit stays while its file has changed.
- Seen: "lost: a (…, no spare)", and `recover` fails. It took no injected delay, and worked at the first
  try, in a scan of 0.9 seconds.

**4. A drive's scan sets aside the spares of a drive inside it.** Put three different files a, b and c in
club/sub, and run these:

    cameback init club/sub; cameback protect club/sub; cameback init club
    cameback protect club/sub --max-total 0; cameback scan club
    cameback protect club/sub; cameback scan club
    echo old > club/sub/a; touch -d 2020-01-01 club/sub/a
    cameback scan club/sub; cameback recover club/sub a

- Right: there was no stale copy, so no flood, and a comes back (rule 11). Refusing the second `init`
  would do too.
- Seen: "A stale copy brought back 3 files", three files of sub/.cameback/spares are set aside, and
  `recover` says "no spare of a". Each time that the spares are stored again, the outer scan sets aside
  another full copy of them.

### For the owner to decide
I saw each of these. They follow the written rules, but could hurt.

- **`--max-total` can't free a disk that's already full.** With writes failing for lack of space (injected
  by strace), `protect --max-total 0` says "the disk is full" and deletes no spare.
- **`--max-total` doesn't bound the space on the disk.** 10,000 files of 10 bytes fit a limit of 100,000,
  and their spares take 41 MB. The smallest go first, which makes this worse.
- **Open losses stay over `--max-total`,** against the ticket's order (the question in NOTES.md). One of
  3,893 bytes outlasted a limit of 100 and kept a 4-byte file from its spare. `protect` didn't say why.
- **With `--max-total`, an unreported overwrite can be final at once.** That's one of a marked file, or by
  an unseen version without its time. If room is short, the scan that finds it deletes the good
  version's spare, and stores the stale one's. It prints only its totals.
- **`recover` of a file that was deleted since the last scan gives the wrong version.** Scan v1 and v2,
  delete the file, and run `recover club rules`. It says "recovered: rules", and that's v1. Getting v2
  takes a scan and another `recover`, and nothing says so.
- **Editing a file that's dated in the future counts as an overwrite,** as after a copy from a laptop
  whose clock is an hour fast. `recover club .` then moves the new work to `.cameback/replaced`.
- **An overwrite isn't reported if the stale file is edited, or its folder renamed, before a scan.** No
  loss opens, so the newer version's spare lasts only for the hold.
- **A loss doesn't follow a renamed folder.** `recover` finds no loss under the new name, and says "its
  folder is missing" of the old one.
- **Switching branches in a git checkout on the drive can be a flood.** Going back to a branch with three
  more files, with a scan in between, got those set aside.
- **A copy that spells ä as a and a combining mark,** as Macs may, counts as new files, and stays.
- README.md's other limits are as it says: a move that's refilled between scans and a copy by way of
  another folder both stay, and `chmod -R` turns separate restores into a flood.
