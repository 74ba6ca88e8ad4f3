test "a path may be spelled loosely, or in full" {
  expect path_on_drive(each("p/a", "./p//a/", "/srv/club/p/a"), "/srv/club") == "p/a"
  expect path_on_drive(each(".", "/srv/club/"), "/srv/club") == ""
  expect path_on_drive("/p/a", "/") == "p/a"
}

test "a path can't lead off the drive" {
  expect path_on_drive(each("", "../a", "p/../a", "/srv", "/srv/club2/a"), "/srv/club") is none
  expect path_on_drive("/club/a", "club") is none
}
