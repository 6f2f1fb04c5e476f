import ./helpers { compared, folders }

fn paired(left: Str, right: Str, rejected: [Guess] = []) -> List<Text> {
  compared(folders(left, right), rejected).pairs
    .map(pair => { "{pair.left?.path else "-"} {pair.right?.path else "-"}" })
}

fn moved(left: Str, right: Str) -> List<Text> {
  compared(folders(left, right)).twins.left.map((from, to) => "{from} {to}")
}

test "each kind of difference is told apart" {
  files =
    folders("same=1 edit=2@1 new=3 x/m=4 y/both=5@1 l=6", "same=1 edit=2 old=3 m=4 both=5 r=7")
  found = compared(files).pairs
  expect found.map(pair => pair.kind())
    == [:identical, :edited, :renamed, :moved, :moved_and_edited, :only(:left), :only(:right)]
  expect found[..3].map(pair => pair.newer_side()) == [none, :left, none]
}

test "swapped names are two renames, and not two edits" {
  expect paired("a=1 b=2", "a=2 b=1") == ["a b", "b a"]
}

test "a copy of an unchanged file isn't a rename" {
  expect paired("copy=1 a=1", "a=1") == ["copy -", "a a"]
}

test "a tie is broken by the name, or else not at all" {
  expect paired("x/a=1 b=1", "a=1") == ["x/a a", "b -"]
  expect paired("b=1 c=1", "a=1") == ["b -", "c -", "- a"]
}

test "empty files only move with their folder" {
  expect paired("a=0", "b=0") == ["a -", "- b"]
  expect paired("x/a=0 x/b=1 x/c=2", "y/a=0 y/b=1 y/c=2")[0] == "x/a y/a"
}

test "a moved folder carries its edited files along" {
  (left, right) = ("art/x/a=1 art/x/b=2 art/x/c=3", "x/a=1 x/b=2 x/c=9@1")
  expect moved(left, right) == ["art/x/ x/"]
  expect paired(left, right)[2] == "art/x/c x/c"
}

test "a folder hasn't moved if a file stayed, or if only a few left" {
  expect moved("y/a=1 y/b=2 x/c=3", "x/a=1 x/b=2 x/c=3").is_empty()
  expect moved("y/a=1 y/b=2", "x/a=1 x/b=2 x/c=3 x/d=4 x/e=5").is_empty()
  expect moved("y/a=1 y/b=2", "x/a=1 x/b=3").is_empty()
}

test "folders can swap names" {
  expect moved("x/a=1 y/a=2", "x/a=2 y/a=1") == ["x/ y/", "y/ x/"]
}

test "a rejected guess isn't made again on other evidence" {
  found = paired("x/a=1 x/b=2 x/c=3", "y/a=1 y/b=2 y/c=3", [("x/a", "y/a")])
  expect found == ["x/a -", "x/b y/b", "x/c y/c", "- y/a"]
}
