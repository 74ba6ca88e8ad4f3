test "a path may be spelled loosely, or in full" {
  expect path_on_drive(each("p/a", "./p//a/", "/srv/club/p/a"), "/srv/club") == "p/a"
  expect path_on_drive(each(".", "/srv/club/"), "/srv/club") == ""
  expect path_on_drive("/p/a", "/") == "p/a"
}

test "a path can't lead off the drive" {
  expect path_on_drive(each("", "../a", "p/../a", "/srv", "/srv/club2/a"), "/srv/club") is none
  expect path_on_drive("/club/a", "club") is none
}

test last_name {
  "rules"         => "rules"
  "plans/old/a.b" => "a.b"
}

fn below(top: Str) -> Text {
  sorted: List<Text> = ["o", "p", "p-1", "p/a", "p/q/b", "p2", "q"]
  at_or_below(sorted, top, path => path).join(" ")
}

test below {
  "p"   => "p p/a p/q/b"
  "p/q" => "p/q/b"
  "p/"  => ""
  "r"   => ""
  ""    => "o p p-1 p/a p/q/b p2 q"
}
