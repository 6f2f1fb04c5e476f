// The "Leave out" list, and the files that it leaves out.
import ./sides { Sided }

// `unusable` has the numbers of the lines that match nothing, because of a slash.
pub data Exclusions { patterns: List<Text>, unusable: List<Size> }

// The path of each file that's left out, with the pattern that it's left out by.
pub type LeftOut = Map<Text, Text>

pub const nothing = Sided { left: LeftOut(), right: LeftOut() }

pub fn paths_in(both: Sided<LeftOut>) -> List<Text> { both.left.keys() + both.right.keys() }

pub fn read(text: Str) -> Exclusions {
  claim if text == "" { result.patterns.is_empty() }

  var patterns = List<Text>(), unusable = List<Size>()
  for index, line in text.lines() {
    pattern = line.trim().trim_suffix("/")
    if pattern.has('/') {
      unusable.push(index + 1)
    } else if pattern != "" {
      patterns.push(pattern)
    }
  }

  Exclusions { patterns, unusable }
}

// The paths start below the top folder, so its own name, and those above it, never match.
pub fn Exclusions.among(self, files: [Text]) -> LeftOut {
  claim every path: Text { result.has(path) == (files.has(path) and @covers(path)) }

  var found = LeftOut()
  for path in files {
    if @pattern_for(path) is some(pattern) { found[path] = pattern }
  }

  found
}

// A line matches the file's name, or that of a folder that holds it.
pub spec fn Exclusions.covers(self, path: Str) -> Bool {
  any pattern in @patterns {
    any name in path.split_text("/") { matches(pattern, name) }
  }
}

fn Exclusions.pattern_for(self, path: Str) -> Text? {
  claim (result is not none) == @covers(path)

  names = path.split_text("/")
  try @patterns.first_where(pattern => names.any(name => matches(pattern, name)))
}

// What's between two stars is taken at its first place, which leaves the most for the rest.
fn matches(pattern: Str, name: Str) -> Bool {
  (start, some(after_star)) = pattern.cut('*') else return pattern == name
  var rest = name.strip_prefix(start) else return false
  var wanted = after_star
  while wanted.cut('*') is (piece, some(later)) {
    if piece != "" { rest = rest.cut_text(piece).1 else return false }
    wanted = later
  }

  rest.ends_with(wanted)
}
