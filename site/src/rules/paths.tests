test "a path splits into its folder and its name" {
  expect (parent("art/logos/é.svg"), name("art/logos/é.svg")) == ("art/logos/", "é.svg")
  expect (parent("art/logos/"), name("art/logos/")) == ("art/", "logos")
  expect (parent("art/"), name("notes")) == (top, "notes")
}

test "a folder isn't above itself" {
  expect folders_above("a/b/c.txt") == ["a/", "a/b/"]
  expect folders_above("a/b/") == ["a/"]
  expect folders_above("c.txt").is_empty() and folders_above(top).is_empty()
}

test "a folder counts its files at every depth" {
  expect count_by_folder(["a/x", "a/b/y", "z"]).into_list() == [("a/", 2), ("a/b/", 1)]
}

test "a folder move keeps whole names, and never involves the top" {
  expect folder_moves_between("a/x/f", "b/x/f") == [("a/", "b/"), ("a/x/", "b/x/")]
  expect folder_moves_between("x/f", "b/x/f") == [("x/", "b/x/")]
  expect folder_moves_between("a/f", "b/of").is_empty()
  expect folder_moves_between("a/f", "a/f").is_empty()
}
