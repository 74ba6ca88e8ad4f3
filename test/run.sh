#!/bin/sh
# Tries the built program, $PROGRAM, on a real file system. It runs in an empty folder.
set -eu

# Runs the program, and checks that it succeeds and prints a line that contains $1.
expect_line() {
  expected=$1
  shift
  "$PROGRAM" "$@" > out
  grep -qF -- "$expected" out || { echo "$*: expected '$expected', but got:"; cat out; exit 1; }
}

# Links and pipes are left out, and a pipe doesn't hang the scan.
mkdir -p club/plans
for name in yard loop bridge; do echo "$name" > "club/plans/$name"; done
mkfifo club/pipe
ln -s / club/root
expect_line 'Files: 3 added.' init club
test "$(stat -c %a club/.cameback)" = 700

# A folder that's moved away and back keeps its files' identities, where the disk has birth times.
mv club/plans trash
expect_line 'Files: 3 removed.' scan club
mv trash club/plans
if [ "$(stat -c %W club/plans/yard)" != 0 ]; then
  expect_line 'kept: plans/yard (moved back, and not copied)' scan club
fi

# The laptop has the whole drive, with the program's own folder, and names that aren't UTF-8 or
# have a line break.
latin1=$(printf 'Br\374cke')
echo old > "club/plans/$latin1"
echo old > "club/plans/two
lines"
rm club/pipe club/root
expect_line '2 added' scan club
cp -a club laptop
rm -r club/plans
expect_line 'Files: 5 removed.' scan club

# A file that's open for writing waits, and what's written to it isn't lost.
echo new > laptop/plans/station
cp -a laptop/. club
exec 3>> club/plans/loop
expect_line 'waiting: plans/loop' scan club 3>&-
grep -qF '(5 of 5 match)' out
test "$(grep -c '^set aside: ' out)" = 4
echo more >&3
exec 3>&-
expect_line 'Files: 1 edited.' scan club
test "$(ls club/plans | xargs)" = 'loop station'

expect_line 'put back: plans/Br' keep club "$PWD/club/plans/$latin1"
cmp "laptop/plans/$latin1" "club/plans/$latin1"

# The drive may be reached through a link, and a full path may be spelled either way.
ln -s club link
for top in club link; do
  expect_line 'marked: plans/station' keep "$PWD/link" "$PWD/$top/plans/station"
done

# A link in place of a folder can't lead a file off the drive.
mkdir outside
mv club/plans club/current
ln -s ../outside club/plans
if "$PROGRAM" keep club plans/yard 2> err; then echo 'keep followed a link'; exit 1; fi
test -z "$(ls outside)"
rm club/plans

# The watch finds a flood by itself.
expect_line 'removed' scan club
timeout 60 "$PROGRAM" watch club --quiet 500ms > log &
watcher=$!
trap 'kill "$watcher"' EXIT
sleep 1
cp -r laptop/plans club
for _ in $(seq 200); do
  if grep -qF 'set aside: plans/yard' log; then break; fi
  sleep 0.2
done
test ! -e club/plans/yard
test -e "club/plans/$latin1"
