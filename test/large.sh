#!/bin/sh
# Floods a drive of 20,000 files with 1,000 discarded ones, and then takes them all back. Then
# a stale copy is written over 500 newer files, which are recovered, and the spares' room is
# halved. Last, 19,000 deleted files are marked by name.
set -eu

fill() {
  for folder in $(seq "$2"); do
    mkdir -p "$1/$folder"
    for file in $(seq 100); do echo "$1 $folder $file" > "$1/$folder/$file"; done
  done
}

fill club/current 190
fill club/old 10
"$PROGRAM" init club | grep -qF 'Files: 20000 added.'
cp -a club/old laptop
rm -r club/old
"$PROGRAM" scan club | grep -qF 'Files: 1000 removed.'

cp -a laptop club/old
"$PROGRAM" scan club > out
grep -qF 'Files: 1000 came back, 1000 set aside.' out
test -d club/old/1
"$PROGRAM" scan club --gap 0s | grep -qF 'No files have changed.'
test ! -e club/old

"$PROGRAM" keep club old > out
"$PROGRAM" scan club > out
diff -r laptop club/old

"$PROGRAM" protect club | grep -qF 'Files: 20000 protected.'
mkdir stale
cp -r club/current/[1-5] stale
for file in club/current/[1-5]/*; do echo newer > "$file"; done
"$PROGRAM" scan club | grep -qF 'Files: 500 edited.'
cp -r stale/. club/current
"$PROGRAM" scan club > out
grep -qF '(500 of 500 match)' out
test "$(grep -c '^overwritten: ' out)" = 500
"$PROGRAM" recover club . > out
test "$(grep -c '^recovered: [^ ]*$' out)" = 500
test "$(cat club/current/[1-5]/* | grep -c '^newer$')" = 500
"$PROGRAM" scan club | grep -qF 'Files: 500 edited.'

spares_size() { ls -ln club/.cameback/spares | awk '{ sum += $5 } END { print sum }'; }
limit=$(($(spares_size) / 2))
"$PROGRAM" protect club --max-total "$limit" | tail -n 1 > no_room
grep -q '^No room for the spares of [0-9]\{4,\} files\.$' no_room
test "$(spares_size)" -le "$limit"
test "$(spares_size)" -gt $((limit - 30))
ls -i club/.cameback/spares > before
"$PROGRAM" scan club | tail -n 1 | cmp - no_room
ls -i club/.cameback/spares | cmp - before

# The time mustn't grow with the number of paths times the size of the drive.
mv club/current current
"$PROGRAM" scan club > out
(ulimit -t 5; "$PROGRAM" keep club current/*/* > out)
test "$(grep -c '^marked: ' out)" = 19000
