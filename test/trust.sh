#!/bin/sh
# Tampers with .cameback on a real disk. Only root can give files to a member, so under any other
# user the planted history is just open to everyone.
set -eu

snapshot() { ls -lRAni --time-style=full-iso club; }

expect_refusal() {
  snapshot > before
  code=0
  "$PROGRAM" "$@" > out 2> err || code=$?
  test "$code" = 1 || { echo "$PWD: $*: exit code $code"; exit 1; }
  grep -qF .cameback err
  snapshot | diff before -
}

edit_is_scanned() {
  echo "$1" >> club/rules
  test "$("$PROGRAM" scan club)" = 'Files: 1 edited.'
  test "$(stat -c %a club/.cameback)" = 700
}

start() {
  echo v1 > club/rules
  "$PROGRAM" init club > out
  "$PROGRAM" protect club > out
}

planted_history() {
  mkdir home
  echo v1 > home/tool
  "$PROGRAM" init home > out
  "$PROGRAM" protect home > out
  echo his program > home/tool
  chmod 4755 home/tool
  "$PROGRAM" scan home > out
  echo v1 > home/tool
  "$PROGRAM" scan home > out

  mkdir -m 777 club/upload
  mkdir -m 700 club/board
  echo x > club/board/minutes
  start
  mv club/.cameback club/.old
  mv club/upload club/.cameback
  cp -r home/.cameback/* club/.cameback
  expect_refusal scan club
  expect_refusal recover club .
  if [ "$(id -u)" != 0 ]; then return; fi

  chown -R 1000:1000 club/.cameback/*
  chmod 700 club/.cameback
  expect_refusal scan club
  expect_refusal recover club .
}

readable_folder_is_closed() {
  start
  chmod 755 club/.cameback
  edit_is_scanned more
}

umask_0_works_while_nobody_can_get_in() {
  umask 0
  start
  edit_is_scanned more
  chmod 755 club/.cameback
  expect_refusal scan club
}

umask 022
for story in planted_history readable_folder_is_closed umask_0_works_while_nobody_can_get_in; do
  mkdir -p "$story/club"
  (cd "$story"; "$story")
done
