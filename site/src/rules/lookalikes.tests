test "files and folders whose names differ only in capitals are grouped" {
  found = groups(["README.md", "Readme.md", "Docs/a", "docs/a", "x/É", "x/é"])
  expect found.values() == [["Docs/", "docs/"], ["README.md", "Readme.md"], ["x/É", "x/é"]]
}

test "a file can collide with a folder" {
  expect groups(["BUILD", "build/a"]).values() == [["BUILD", "build/"]]
}

test "the same name twice, or in another folder, isn't flagged" {
  expect groups(["a", "a", "x/A"]).is_empty()
}
