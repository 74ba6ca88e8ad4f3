#!/bin/sh
# Saves files over others on a real disk, since the simulated one can't tell one file from another.
set -eu

# Runs the program, and checks all that it prints against standard input, apart from dates.
expect_output() {
  "$PROGRAM" "$@" > out < /dev/null
  sed -E 's/[0-9]{4}-[0-9]{2}-[0-9]{2}( at [0-9:]{5})?/DATE/g' out > undated
  diff -u - undated || { echo "$PWD: $*: wrong output"; exit 1; }
}

# The two ways to save the text $1 as the file $2.
in_place() { echo "$1" > "$2"; }
by_rename() { echo "$1" > fresh; mv fresh "$2"; }

stale_copy_of_the_drive() {
  mkdir club/plans
  for name in yard loop; do echo "$name" > "club/plans/$name"; done
  echo v1 > club/rules
  echo 'Files: 3 added.' | expect_output init club
  mkdir laptop
  cp -r club/plans club/rules laptop
  rm -r club/plans
  "$save_newer" v2 club/rules
  echo 'Files: 1 edited, 2 removed.' | expect_output scan club

  cp -r laptop/plans club
  "$save_older" v1 club/rules
  expect_output scan club <<END
A stale copy brought back 3 files on DATE.
  It resembles the drive from DATE or earlier until DATE (3 of 3 match).
  The copy could be of any age.
overwritten: rules (an older version replaced that of DATE)
set aside: plans/loop (deleted on DATE)
set aside: plans/yard (deleted on DATE)
Files: 3 came back, 2 set aside.
END
  echo 'No files have changed.' | expect_output scan club --gap 0s
  test "$(ls club)" = rules
  test "$(cat club/rules)" = v1
}

# Leaves the drive with rules that went from v1 to v2.
revise_rules() {
  echo v1 > club/rules
  echo 'Files: 1 added.' | expect_output init club
  "$save_newer" v2 club/rules
  echo 'Files: 1 edited.' | expect_output scan club
}

lost_work_is_fetched_from_a_backup() {
  revise_rules
  cp club/rules backup
  "$save_older" v1 club/rules
  expect_output scan club <<END
overwritten: rules (an older version replaced that of DATE)
Files: 1 came back.
END
  cp backup club/rules
  echo 'Files: 1 edited.' | expect_output scan club
}

version_that_no_scan_saw() {
  echo today > club/rules
  echo 'Files: 1 added.' | expect_output init club
  "$save_older" 2019 club/rules
  touch -d '2019-05-01 12:00' club/rules
  expect_output scan club <<END
overwritten: rules (a version dated DATE replaced that of DATE)
Files: 1 edited.
END
  grep -qF 'dated 2019-05-01' out
  "$save_newer" today club/rules
  echo 'Files: 1 edited.' | expect_output scan club
}

# The old contents leave one path as they reach another, which looks like a move.
archived_version_goes_at_the_same_time() {
  echo v1 > club/rules-2026
  echo v1 > club/rules
  echo 'Files: 2 added.' | expect_output init club
  "$save_newer" v2 club/rules
  echo 'Files: 1 edited.' | expect_output scan club

  rm club/rules-2026
  "$save_older" v1 club/rules
  expect_output scan club <<END
kept: rules (moved back, and not copied)
overwritten: rules (an older version replaced that of DATE)
Files: 1 removed, 1 came back.
END
}

report_that_cant_be_written_is_repeated() {
  revise_rules
  "$save_older" v1 club/rules
  if "$PROGRAM" scan club > /dev/full 2> err; then echo 'the failure was hidden'; exit 1; fi
  expect_output scan club <<END
overwritten: rules (an older version replaced that of DATE)
Files: 1 came back.
END
}

marked_file_is_not_questioned() {
  revise_rules
  echo 'marked: rules' | expect_output keep club rules
  "$save_older" v1 club/rules
  echo 'Files: 1 came back.' | expect_output scan club
  "$save_newer" v2 club/rules
  echo 'Files: 1 edited.' | expect_output scan club
}

half_written_file_is_passed_over() {
  echo 'first second' > club/rules
  echo 'Files: 1 added.' | expect_output init club
  exec 3> club/rules
  printf 'first ' >&3
  echo 'No files have changed.' | expect_output scan club 3>&-
  echo second >&3
  exec 3>&-
  echo 'No files have changed.' | expect_output scan club
}

files_are_moved_back_from_the_trash() {
  for name in a b c; do echo "$name" > "club/$name"; done
  if [ "$(stat -c %W club/a)" = 0 ]; then return; fi  # This disk keeps no birth times.
  echo 'Files: 3 added.' | expect_output init club
  mkdir trash
  mv club/a club/b club/c trash
  echo 'Files: 3 removed.' | expect_output scan club
  echo other > club/a
  echo 'Files: 1 added.' | expect_output scan club

  mv trash/* club
  expect_output scan club <<END
kept: a (moved back, and not copied)
kept: b (moved back, and not copied)
kept: c (moved back, and not copied)
Files: 3 came back.
END
  test "$(cat club/a club/b club/c | xargs)" = 'a b c'
}

# Runs the story $1 in a new folder that has an empty drive.
play() {
  folder=$(echo "$*" | tr ' ' -)
  mkdir -p "$folder/club"
  (cd "$folder"; "$1")
}

play half_written_file_is_passed_over
play files_are_moved_back_from_the_trash
for save_newer in by_rename in_place; do
  for save_older in by_rename in_place; do
    play stale_copy_of_the_drive "$save_newer" "$save_older"
    play lost_work_is_fetched_from_a_backup "$save_newer" "$save_older"
    play version_that_no_scan_saw "$save_newer" "$save_older"
    play archived_version_goes_at_the_same_time "$save_newer" "$save_older"
    play report_that_cant_be_written_is_repeated "$save_newer" "$save_older"
    play marked_file_is_not_questioned "$save_newer" "$save_older"
  done
done
