// Paths are relative to the top of a listing, and use forward slashes. A folder's path ends with a
// slash, as in "art/logos/", except for the top's, which is empty.

pub const top = ""

pub fn is_folder(path: Str) -> Bool { path == top or path.ends_with("/") }

// The last part of a path, with no slash.
pub fn name(path: Str) -> Str {
  (before, after) = path.trim_suffix("/").cut_last('/')
  after else before
}

pub fn parent(path: Str) -> Text {
  (before, after) = path.trim_suffix("/").cut_last('/')
  if after is none { top } else { "{before}/" }
}

// Whether the path is in the folder, at any depth.
pub spec fn holds(folder: Str, path: Str) -> Bool {
  folder == top or (folder.ends_with("/") and path.starts_with(folder) and folder.size < path.size)
}

// The folders that hold a path, outermost first, without the top.
pub fn folders_above(path: Str) -> List<Text> {
  claim every folder: Text {
    result.has(folder) == (folder != top and holds(folder, path))
  }

  claim every inner in 0..result.size {
    every outer in 0..inner { result[outer].size < result[inner].size }
  }

  var folders = List<Text>()
  for end in 1..path.size {
    if path[end - 1] == '/' { folders.push(path.first_bytes(end)) }
  }

  folders
}

// How many of the files each folder holds, at any depth.
pub fn count_by_folder(files: [Text]) -> Map<Text, Int> {
  claim every folder: Text {
    result.has(folder) == (folder != top and any file in files { holds(folder, file) })
  }

  var counts = Map<Text, Int>()
  for file in files {
    for folder in folders_above(file) { counts.increment(folder) }
  }

  counts
}

// The folder moves that would turn one path into the other, outermost first.
pub fn folder_moves_between(from: Str, to: Str) -> List<(Text, Text)> {
  var moves = List<(Text, Text)>()
  for folder in folders_above(from) {
    target = to.strip_suffix(from.trim_prefix(folder)) else continue
    if target.ends_with("/") and target != folder { moves.push((folder, target)) }
  }

  moves
}
