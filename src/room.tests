import sha256
import ./samples { daily }

fn digests(texts: Str) -> Set<Digest> { Set.of(texts.words().map(text => sha256.sha256(text))) }

// Returns the contents in the queue of a drive that had these files on successive days.
fn order(states: [Str], present: Str, max_size: Int = 9) -> Text {
  texts = states.flat_map(files => files.words().filter_map(word => copy try word.cut('=').1))
  names = Map.of(texts, text => (sha256.sha256(text), text))
  candidates = queue(daily(states), Protection { max_size, hold: 24h }, digests(present))
  candidates.map(candidate => names[candidate.digest]).join(" ")
}

test "files get room first, by size and then by path, and equal contents once" {
  expect order(["d=y c=x b=long e=zz f=y"], "") == "x y zz long"
  expect order(["d=y c=x a=y"], "x") == "y x"
  expect order(["a=x", "a=long"], "x") == "long x"
}

test "earlier versions need a spare, and go by when they left, by size and by path" {
  states: List<Str> = ["a=1 b=22 d=3 c=4 e=555", "b=22 d=3 c=4 e=555", "e=555", ""]
  expect order(states, "1 22 3 4 555") == "555 4 3 22 1"
  expect order(states, "1 22") == "22 1"
}

test "contents count from the last path that had them" {
  expect order(["a=x b=y c=x", "b=y c=x", "c=x", ""], "x y") == "x y"
  expect order(["a=x b=y c=x", "b=y c=x"], "x y") == "y x"
  expect order(["a=x b=y c=x", "b=y c=x", ""], "x y") == "y x"
}

test "what's too large gets room last, and only if it has a spare" {
  expect order(["a=x b=long c=longer", "b=long c=longer"], "x long", max_size: 3) == "x long"
}

// Hands out room to these contents, and returns those that get it.
fn fitting(texts: Str, fixed: Str, max_total: Int) -> Text {
  candidates = texts.words().map(text => Candidate { digest: sha256.sha256(text), size: text.size })
  passed = passed_over(candidates, digests(fixed), max_total)
  texts.words().filter(text => not passed.has(sha256.sha256(text))).join(" ")
}

test fitting {
  "1 22 333", "", 6       => "1 22 333"
  "1 22 333", "", 5       => "1 22"
  "22 4444 1", "", 4      => "22 1"
  "1 22 333", "333", 5    => "1 333"
  "1 22 333", "22 333", 4 => "22 333"
  "1", "", 0              => ""
  "", "", 0               => ""
}

test "an empty file always fits" {
  (empty, lost) = (sha256.sha256(""), sha256.sha256("lost"))
  candidates = [Candidate { digest: empty, size: 0 }, Candidate { digest: lost, size: 4 }]
  expect passed_over(candidates, digests("lost"), each(0..6)).is_empty()
}
