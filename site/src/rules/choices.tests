import ./helpers { as_on_left, as_on_right, choose, folders, left_wins, right_wins }

// The ruling on a file that's at these paths.
fn ruling(left: Str, right: Str, made: [(Str, Choice)]) -> Ruling {
  found = helpers.compared(folders("{left}=1", "{right}=1@1")).pairs
  choose(found, made).ruling(found[0])
}

test "the nearest folder that has a choice decides" {
  made = [("a/b/", right_wins), ("a/", Choice.both), ("", left_wins)]
  expect ruling("a/b/c/f", "a/b/c/f", made) == :inherited(right_wins, "a/b/")
  expect ruling("a/bc/f", "a/bc/f", made) == :inherited(:both, "a/")
  expect ruling("f", "f", made) == :inherited(left_wins, "")
  expect ruling("f", "f", made[..2]) == :undecided
}

test "a file's choice outlasts a later one on its folder" {
  expect ruling("a/f", "a/f", [("a/f", right_wins), ("a/", left_wins)]) == :own(right_wins)
}

test "a moved file follows either of its folders, unless they disagree" {
  expect ruling("a/f", "b/f", [("b/", right_wins)]).choice() == right_wins
  expect ruling("a/f", "b/f", [("", left_wins), (each("a/", "b/"), right_wins)]).choice()
    == right_wins
  expect ruling("a/f", "b/f", [("a/", left_wins), ("b/", left_wins)]).choice() == left_wins
  expect ruling("a/f", "b/f", [("a/", left_wins), ("b/", right_wins)]) == :disputed
}

test "two merges disagree if their layouts do" {
  expect ruling("a/f", "b/f", [("a/", as_on_left), ("b/", as_on_left)]).choice() == as_on_left
  expect ruling("a/f", "b/f", [("a/", as_on_left), ("b/", each(as_on_right, left_wins))])
    == :disputed
}

test "two files that she chose to keep aren't settled by being paired later" {
  files = folders("a/f=1", "b/f=1@1")
  apart = helpers.compared(files, [("a/f", "b/f")]).pairs
  made = choose(apart, [("", left_wins), ("a/f", left_wins), ("b/f", right_wins)])
  expect made.ruling(helpers.compared(files).pairs[0]) == :changed
}

test "a folder governs a file unless she chose for it further down, or where it moved to" {
  found = helpers.compared(folders("a/b/f=1", "c/f=1@1")).pairs
  expect choose(found, [(each("", "a/"), left_wins)]).governed_by(["a/"], found) == found
  made = choose(found, [(each("a/b/", "a/b/f", "c/"), Choice.both)])
  expect made.governed_by(["a/"], found).is_empty()
}
