import ./helpers { as_on_left, as_on_right, folders, left_wins, right_wins, settled }

fn outcome(left: Str, right: Str, made: [(Str, Choice)], casing: Casing = :ignored) -> List<Text> {
  result = settled(folders(left, right), made, casing: casing)
  result.kept.map(it => "{it.path}={it.file.stamp.size}")
    + result.dropped.map(it => "no {it.file.path}")
}

test "the winner gives a file its name and its contents, or its absence" {
  (left, right) = ("same=1 edit=2 new=4 l=5", "same=1 edit=3 old=4 r=6")
  expect outcome(left, right, [("", left_wins)]) == ["edit=2", "new=4", "l=5", "no r"]
  expect outcome(left, right, [("", right_wins)]) == ["edit=3", "old=4", "r=6", "no l"]
  expect outcome(left, right, []).is_empty()
}

test "when both are kept, the newer one keeps the name" {
  expect outcome("a.txt=1", "a.txt=2@1", [("", :both)]) == ["a (L).txt=1", "a.txt=2"]
  expect outcome("a.txt=1", "a.txt=2", [("", :both)]) == ["a.txt=1", "a (R).txt=2"]
}

test "a file gives way to a folder, however new it is" {
  expect outcome("x=1@9", "x/a=2", [("", :both)]) == ["x (L)=1", "x/a=2"]
}

test "names that differ in capitals only stay if the disks can tell them apart" {
  expect outcome("A=1", "a=2", [("", :both)]) == ["A=1", "a (R)=2"]
  expect outcome("A=1", "a=2", [("", :both)], casing: :respected) == ["A=1", "a=2"]
}

test "an undecided file never loses its name" {
  expect outcome("a=1 b=2", "a=2 b=1", [("a", left_wins)]) == ["a (L)=1"]
  expect outcome("x/a=1", "x=2", [("x/", left_wins)]) == ["x (L)/a=1"]
}

test "a merge keeps the newer or only version of each file, in one side's layout" {
  (left, right) = ("n/a=1 n/b=2 n/c=3@1 l=4", "o/a=1 o/b=2@1 o/c=3 o/d=5 r=6")
  expect outcome(left, right, [("", as_on_left)])
    == ["n/a=1", "n/b=2", "n/c=3", "l=4", "n/d=5", "r=6"]
  expect outcome(left, right, [("", as_on_right)])
    == ["o/a=1", "o/b=2", "o/c=3", "l=4", "o/d=5", "r=6"]
  expect outcome("a=1@1 b=2", "a=3 b=4@1", [("", each(as_on_left, as_on_right))]) == ["a=1", "b=4"]
}

test "a merge leaves a tie where it is, though its folder moves" {
  expect outcome("n/a=1 n/b=2 n/c=3", "o/a=1 o/b=2 o/c=4", [("", as_on_left)]) == ["n/a=1", "n/b=2"]
}

test "a file follows the folder that it's listed in, and not the one that it's going to" {
  made = [("o/", as_on_left), ("n/sub/", left_wins)]
  expect outcome("n/a=1 n/b=2", "o/a=1 o/b=2 o/sub/c=3", made) == ["n/a=1", "n/b=2", "n/sub/c=3"]
}

test "clashes go by the path that a merge gives a file" {
  merged = [("", as_on_left)]
  expect outcome("n/a=1 n/b=2 n/F=3", "o/a=1 o/b=2 o/f=4@1", merged)[2..] == ["n/F (L)=3", "n/f=4"]
  expect outcome("n/a=1 n/b=2 n/f/x=3", "o/a=1 o/b=2 o/f=4@1", merged)[2..]
    == ["n/f/x=3", "n/f (R)=4"]

  // The file was listed further down than the one in the folder that it gives way to.
  expect outcome("n/a=1 n/b=2 n/f/x=3", "o/p/q/a=1 o/p/q/b=2 o/p/q/f=4@1", merged)[2..]
    == ["n/f/x=3", "n/f (R)=4"]

  // The right's version is the one that's kept, and an undecided file is in its way.
  expect outcome("n/a=1 n/b=2 n/c=3", "o/a=1 o/b=2 o/c=4@1 N/C=5", [("o/", as_on_left)])[2..]
    == ["n/c (R)=4"]
}
