#!/bin/sh
# Floods a drive of 20,000 files with 1,000 discarded ones, and then takes them all back.
set -eu

fill() {
  for folder in $(seq "$2"); do
    mkdir -p "$1/$folder"
    for file in $(seq 100); do echo "$1 $folder $file" > "$1/$folder/$file"; done
  done
}

fill club/current 190
fill club/old 10
"$PROGRAM" init club | grep -qF 'Files: 20000 added.'
cp -a club/old laptop
rm -r club/old
"$PROGRAM" scan club | grep -qF 'Files: 1000 removed.'

cp -a laptop club/old
"$PROGRAM" scan club > out
grep -qF 'Files: 1000 came back, 1000 set aside.' out
test ! -e club/old

"$PROGRAM" keep club old > out
"$PROGRAM" scan club > out
diff -r laptop club/old
