#!/bin/sh
# Tries the built program, $PROGRAM, on a real file system. It runs in an empty folder.
set -eu

# Runs the program, and checks that it succeeds and prints a line that contains $1.
expect_line() {
  expected=$1
  shift
  "$PROGRAM" "$@" > out
  grep -qF -- "$expected" out || { echo "$*: expected '$expected', but got:"; cat out; exit 1; }
}

# Links and pipes are left out, and a pipe doesn't hang the scan.
mkdir -p club/plans
for name in yard loop bridge; do echo "$name" > "club/plans/$name"; done
mkfifo club/pipe
ln -s / club/root
expect_line 'Files: 3 added.' init club
test "$(stat -c %a club/.cameback)" = 700

rm -r club/plans
expect_line 'Files: 3 removed.' scan club
