// Finds the names that differ only in capitals.
import ./names { Casing }
import ./paths

// The key is the whole path without its capitals, and the name is its last part as it's written.
data Spelling { path: Text, key: Text, name: Text }

pub fn key(path: Str) -> Text { Casing.ignored.key(path.trim_suffix("/")) }

// The files, and the folders above them, whose names could collide, by the key that they share.
// For Docs/a and docs/a, it's the folders that are flagged.
pub fn groups(files: [Text]) -> Map<Text, List<Text>> {
  claim every path: Text {
    if has_lookalike(path, files) { result.get(key(path)) is some(group) and group.has(path) }
  }

  claim every shared, group in result {
    every path in group { key(path) == shared and has_lookalike(path, files) }
  }

  by_key(lookalikes(files).sorted())
}

// The same among both lists, without the groups that only the left-out files have a part in.
pub fn groups_touching(files: [Text], left_out: [Text]) -> Map<Text, List<Text>> {
  all = groups(files + left_out)
  if all.is_empty() or left_out.is_empty() { return all }
  shown = Set.of(paths.count_by_folder(files).keys() + files)
  all.filter((_, group) => group.any(path => shown.has(path)))
}

fn by_key(all: [Text]) -> Map<Text, List<Text>> {
  claim every path in all { result.get(key(path)) is some(group) and group.has(path) }
  claim every shared, group in result {
    every path in group { key(path) == shared and all.has(path) }
  }

  var grouped = Map<Text, List<Text>>()
  for path in all { grouped.get_or_insert(key(path), []).push(path) }
  grouped
}

fn lookalikes(files: [Text]) -> List<Text> {
  claim every path in result { has_lookalike(path, files) }
  claim every path: Text {
    if has_lookalike(path, files) { result.has(path) }
  }

  all = Set.of(paths.count_by_folder(files).keys() + files).keys()
  prove every path: Text { all.has(path) == is_in_tree(path, files) }
  spellings = all.map(path => Spelling { path, key: key(path), name: paths.name(path) })
  found = flagged(spellings)
  prove every i, path in all { found.has(spellings[i]) == has_lookalike(path, files) }
  found_paths = found.map(spelling => spelling.path)
  prove every spelling in found { found_paths.has(spelling.path) }
  prove every path in all {
    if has_lookalike(path, files) { found_paths.has(path) }
  }

  found_paths
}

spec fn has_lookalike(path: Text, files: [Text]) -> Bool {
  is_in_tree(path, files) and any other: Text {
    is_in_tree(other, files) and key(other) == key(path) and paths.name(other) != paths.name(path)
  }
}

spec fn is_in_tree(path: Text, files: [Text]) -> Bool {
  files.has(path) or (path != paths.top and any file in files { paths.holds(path, file) })
}

fn flagged(all: [Spelling]) -> List<Spelling> {
  claim every one in result { all.has(one) }
  claim every one in all {
    result.has(one) == any other in all { other.key == one.key and other.name != one.name }
  }

  // A key has several spellings if any of them differs from its first.
  var first = Map<Text, Int>(), mixed = Set<Text>()
  for at, one in all {
    invariant every seen, index in first { 0 <= index < at and all[index].key == seen }
    invariant every i in 0..at {
      first.has(all[i].key)
        and (mixed.has(all[i].key) or all[first[all[i].key]].name == all[i].name)
    }

    invariant every seen in mixed {
      first.has(seen)
        and any i in 0..at { all[i].key == seen and all[i].name != all[first[seen]].name }
    }

    if not first.has(one.key) { first[one.key] = at }
    if all[first[one.key]].name != one.name { mixed.add(one.key) }
  }

  all.filter(one => mixed.has(one.key))
}
