// Finds the names that differ only in capitals.
import ./names { Casing }
import ./paths

// The key is the whole path without its capitals, and the name is its last part as it's written.
data Spelling { path: Text, key: Text, name: Text }

pub fn key(path: Str) -> Text { Casing.ignored.key(path.trim_suffix("/")) }

// The files, and the folders above them, whose names could collide, by the key that they share.
// For Docs/a and docs/a, it's the folders that are flagged.
pub fn groups(files: [Text]) -> Map<Text, List<Text>> {
  all = Set.of(paths.count_by_folder(files).keys() + files).keys()
  spellings = all.map(path => Spelling { path, key: key(path), name: paths.name(path) })
  flagged(spellings).map(spelling => spelling.path).sorted().group_by(path => key(path))
}

fn flagged(all: [Spelling]) -> List<Spelling> {
  claim every one in all {
    result.has(one) == any other in all { other.key == one.key and other.name != one.name }
  }

  // A key has several spellings if any of them differs from its first.
  var first = Map<Text, Int>(), mixed = Set<Text>()
  for at, one in all {
    invariant every seen, index in first { 0 <= index < at and all[index].key == seen }
    invariant every i in 0..at {
      first.has(all[i].key)
        and (mixed.has(all[i].key) or all[first[all[i].key]].name == all[i].name)
    }

    invariant every seen in mixed {
      first.has(seen)
        and any i in 0..at { all[i].key == seen and all[i].name != all[first[seen]].name }
    }

    if not first.has(one.key) { first[one.key] = at }
    if all[first[one.key]].name != one.name { mixed.add(one.key) }
  }

  all.filter(one => mixed.has(one.key))
}
