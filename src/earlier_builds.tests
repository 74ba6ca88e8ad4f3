// These tests run the real main on histories that earlier builds saved.
import codec
import server/scenarios { start_command, wait, write_file }
import ./club { on_drive, output, save, scan_after, with_machine }

// Puts these records on the drive, or the first `count` of them. They're in base64, with a blank
// line between two.
fn plant_history(records: Str, count: Size? = none) {
  for number, record in records.split_text("\n\n").list() {
    if number == count { break }
    saved = codec.from_base64(record) else panic("it's base64")
    write_file("club/.cameback/history/{number.zero_pad(8)}", saved)
  }
}

// The records, in base64, that an earlier build saved on a real disk. a and b were deleted, came
// back and were set aside. Meanwhile rules was written over in place with 2, 1 and 2, and that
// build took the last two for moves.
const flood_history = """
  370oABOd/YM1WZqDmE7x1so4HAhqpY99z2l6UXsYuaODKwhj7KjwHjOfjE6JZAajAq8uscnBYB+Exg3Rc+2C3p3g
  HrKCjE6JZAbCqf1YIMqXgRLKG73K+sIxs5oj3E2nhu/4FHxOcrmAd4Wv7ki7AYIFB1ZFGhFBmB/lh97UWrj4GEFh
  wWAfhMYN0XPtgt6d4B6ygoxOiWQGwqn9WCA+I+gWADlZSjOJT2Vk4bE0i716AIjULErLc+6u1ZwAnQGCBQdWRRoh
  QZgf5Yfe1Fq4+BhBYsFgH4TGDdFz7YLeneAesoKMTolkBsKp/Vgga4ayc/80/OGda4BO/1o/V0etpOqiLx1JwB5S
  3beHW0sBggUHVkUaAUGYH+WH3tRauPgYRXJ1bGVzYA==

  UAIR5e3mSy9JpaORiifTtQ+WDixDpVwklA8hajTx30yDKwhj7KjwHoesjE6JZAajAq8uscnBYB+Exg3Rc+2C3p3g
  HhGijE6JZAbCqf1YINRzXjomXhbu4D9ZcYubXQMBnAfYtsUfkNo6Zm7sE6s1AYIFB1ZFGgFBmB/lh97UWrj4GEVy
  dWxlc8AswEFhwCzAQWJg

  nQt9YzaqrdSyXL9lwhR431UsxUMluDxFghuPVQ/gbsKDKwhj7KjwHje1jE6JZAajAq8uscnBYB+Exg3Rc+2C3p3g
  HoytjE6JZAbCqf1YIMqXgRLKG73K+sIxs5oj3E2nhu/4FHxOcrmAd4Wv7ki7AYIFB1ZFGuRAmB+D64XVWrj4GEFh
  wWAfhMYN0XPtgt6d4B6MrYxOiWQGwqn9WCA+I+gWADlZSjOJT2Vk4bE0i716AIjULErLc+6u1ZwAnQGCBQdWRRoR
  QZgfg+uF1Vq4+BhBYsFgH4TGDdFz7YLeneAejK2MTolkBsKp/Vgga4ayc/80/OGda4BO/1o/V0etpOqiLx1JwB5S
  3beHW0sBggUHVkUaAUGYH+WH3tRauPgYRXJ1bGVzoQRhRudqg20LpWJBYUFiHoytjE6JZAaEwJAtlvi74/EAAgAC
  HoytjE6JZAY=

  YBvT/YhP762j80mRn0InSz/axBr/ehXMAi1G4Sab7hWDKwhj7KjwHli+jE6JZAaiAq8uscnAfAhBYcB8CEFiYA==

  vX1T7uJCoFalKwhIDbwd2BCCgrh7N8ebDOROv6PyPHaDKwhj7KjwHnXIjE6JZAahAq8uscnBYB+Exg3Rc+2C3p3g
  Hvi+jE6JZAbCqf1YINRzXjomXhbu4D9ZcYubXQMBnAfYtsUfkNo6Zm7sE6s1AYIFB1ZFGgFBmB/lh97UWrj4GEVy
  dWxlc2A=
  """

test "every command works on a history that an earlier build saved" with scenarios {
  with_machine(:no_identities, () => {
    save("rules=2 .cameback/set-aside/2027-01-08-2/a=a")
    plant_history(flood_history)
    expect output("history club").starts_with(
      "2027-01-08  3 added, 2 edited, 2 removed, 3 came back, 2 set aside\nA stale copy"
    )
    expect output("list club") == "set aside: a (in .cameback/set-aside/2027-01-08-2)\n"
    expect output("keep club a") == "marked: a\nput back: a\n"

    save("rules=1", :in_place)
    told = "overwritten: rules (an older version replaced that of 2027-01-08)\n"
    expect output("scan club --dry-run") == told + "Files: 2 came back.\n"
    watcher = start_command("watch club")
    wait(1s)
    expect watcher.stdout() == told
    expect scan_after(0) == "No files have changed.\n" and on_drive() == "a rules=1"
  })
}

test "an overwrite that an earlier build recorded is a loss" with scenarios {
  with_machine(:no_identities, () => {
    plant_history(flood_history, count: 4)
    expect output("list club") == "lost: rules (the version of 2027-01-08, no spare)\n"

    // The lost contents turn up elsewhere, so it gets a spare. Its permissions aren't known.
    save("rules=1 backup=2")
    _ = scan_after(0)
    _ = output("protect club")
    expect output("recover club .") == "recovered: rules\n" and on_drive() == "backup=2 rules=2"
    expect club.metadata("rules").mode == 0o600
  })
}

// The records, in base64, that an earlier build saved of a file, a fragment of it and the file
// again.
const fragment_history = """
  ABWnCvYtcPbQHO+u1bcNn1L4l3UTDlCDxLROaMYarguDKwhj7KjwHtmclkybZAahAq8uscnBYB+Gxg3Rc+2C3p3N
  23fe4B4SbpZMm2QGwqn9WCD/jIHmHKJ2pPeZCviwlm7YXIunkb0LWWuId4EUb44Btw2CBQdWRRqrQJgf1PmdK6P+
  +BiEfAyKPjVBaWcZpAEAAEBiG/uzQWsb1OubNUVydWxlc2A=

  NlrXpH52OHb/IrvASYRGiqzY/CEEgL6eGPkJlIhFKk2DKwhj7KjwHtqylkybZAahAq8uscnBYB+Gxg3Rc+2C3p3N
  23fe4B7UoJZMm2QGwqn9WCCN4WwQbDboL/wOq++C3U2AQYltVx5TEUHsjdTzHJ537QWCBQdWRRqrQJgf1PmdK6P+
  +BiEfAyKPjVBaWcZpAEAAEBiG/uzQWsb6C5iNkVydWxlc2A=

  nHDbnAeu0276KLdM0l7RN6F1Xpr8Z8qids5zfbDFtsGDKwhj7KjwHnjHlkybZAahAq8uscnBYB+Gxg3Rc+2C3p3N
  23fe4B7Kt5ZMm2QGwqn9WCD/jIHmHKJ2pPeZCviwlm7YXIunkb0LWWuId4EUb44Btw2CBQdWRRqrQJgf1PmdK6P+
  +BiEfAyKPjVBaWcZpAEAAEBiG/uzQWsbEuK7NkVydWxlc2A=
  """

test "a fragment that an earlier build recorded displaces nothing" with scenarios {
  with_machine(:identities, () => {
    plant_history(fragment_history)
    save("rules=one,two,three {club.spare_of("one,t")}=one,t")
    expect output("recover club .") == "recovered: rules (as recovered-1-rules)\n"
  })
}
