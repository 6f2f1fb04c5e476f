import ./helpers { folders, left_wins, right_wins, settled }

fn outcome(left: Str, right: Str, made: [(Str, Choice)], casing: Casing = :ignored) -> List<Text> {
  result = settled(folders(left, right), made, casing: casing)
  result.kept.map(it => "{it.path}={it.file.stamp.size}")
    + result.dropped.map(it => "no {it.file.path}")
}

test "the winner gives a file its name and its contents, or its absence" {
  (left, right) = ("same=1 edit=2 new=4 l=5", "same=1 edit=3 old=4 r=6")
  expect outcome(left, right, [("", left_wins)]) == ["edit=2", "new=4", "l=5", "no r"]
  expect outcome(left, right, [("", right_wins)]) == ["edit=3", "old=4", "r=6", "no l"]
  expect outcome(left, right, []).is_empty()
}

test "when both are kept, the newer one keeps the name" {
  expect outcome("a.txt=1", "a.txt=2@1", [("", :both)]) == ["a (L).txt=1", "a.txt=2"]
  expect outcome("a.txt=1", "a.txt=2", [("", :both)]) == ["a.txt=1", "a (R).txt=2"]
}

test "a file gives way to a folder, however new it is" {
  expect outcome("x=1@9", "x/a=2", [("", :both)]) == ["x (L)=1", "x/a=2"]
}

test "names that differ in capitals only stay if the disks can tell them apart" {
  expect outcome("A=1", "a=2", [("", :both)]) == ["A=1", "a (R)=2"]
  expect outcome("A=1", "a=2", [("", :both)], casing: :respected) == ["A=1", "a=2"]
}

test "an undecided file never loses its name" {
  expect outcome("a=1 b=2", "a=2 b=1", [("a", left_wins)]) == ["a (L)=1"]
  expect outcome("x/a=1", "x=2", [("x/", left_wins)]) == ["x (L)/a=1"]
}
