test "files and folders whose names differ only in capitals are grouped" {
  found = groups(["README.md", "Readme.md", "Docs/a", "docs/a", "x/É", "x/é"])
  expect found.values() == [["Docs/", "docs/"], ["README.md", "Readme.md"], ["x/É", "x/é"]]
}

test "a file can collide with a folder" {
  expect groups(["BUILD", "build/a"]).values() == [["BUILD", "build/"]]
}

test "the same name twice, or in another folder, isn't flagged" {
  expect groups(["a", "a", "x/A"]).is_empty()
}

// Each row is one name in other capitals, or with its accent as a character of its own.
const spellings: List<List<Text>> = [["a", "A"], ["ab", "aB"], ["é", "É", "e\u{301}"], ["e"]]

type Row = Int where 0 <= it < 4
type Column = Int where 0 <= it < 3
type Part = (Row, Column)
type Parts = List<Part> where 1 <= it.size <= 3
type Tree = List<Parts> where it.size <= 8

fn spelled(parts: [Part]) -> Text {
  parts.map(((row, column)) => spellings[row][column % spellings[row].size]).join("/")
}

// The claims take `key` and `paths.name` on trust, so this uses neither.
test "just those names are flagged that another in the tree spells differently" (files: Tree) {
  var entries = Map<Text, List<Part>>()
  for file in files {
    entries[spelled(file)] = file
    for depth in 1..file.size { entries["{spelled(file[..depth])}/"] = file[..depth] }
  }

  expected = entries.filter((_, one) => entries.any((_, other) => {
    one.map(part => part.0) == other.map(part => part.0)
      and spelled(one.last_items(1)) != spelled(other.last_items(1))
  }))

  found = groups(files.map(file => spelled(file)))
  expect found.values().flatten().sorted() == expected.keys().sorted()
}
