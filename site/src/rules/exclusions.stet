// The "Leave out" list, and the files that it leaves out.
import unicode
import ./sides { Sided }

// `unusable` has the numbers of the lines that match nothing, because of a slash.
pub data Exclusions { patterns: List<Text>, unusable: List<Size> }

// The path of each file that's left out, with the pattern that it's left out by.
pub type LeftOut = Map<Text, Text>

pub const nothing = Sided { left: LeftOut(), right: LeftOut() }

pub fn paths_in(both: Sided<LeftOut>) -> List<Text> { both.left.keys() + both.right.keys() }

pub fn read(text: Str) -> Exclusions {
  claim if text == "" { result.patterns.is_empty() }

  var patterns = List<Text>(), unusable = List<Size>()
  for index, line in text.lines() {
    pattern = line.trim().trim_suffix("/")
    if pattern.has('/') {
      unusable.push(index + 1)
    } else if pattern != "" {
      patterns.push(pattern)
    }
  }

  Exclusions { patterns, unusable }
}

// The paths start below the top folder, so its own name, and those above it, never match.
pub fn Exclusions.among(self, files: [Text]) -> LeftOut {
  claim every path: Text { result.has(path) == (files.has(path) and @covers(path)) }

  composed = @patterns.map(pattern => unicode.nfc(pattern))
  var found = LeftOut()
  for path in files {
    if first_match(composed, unicode.nfc(path)) is some(at) { found[path] = @patterns[at] }
  }

  found
}

// A line matches the file's name, or that of a folder that holds it. Both are taken in NFC, which
// has one spelling for each accented letter.
pub spec fn Exclusions.covers(self, path: Str) -> Bool {
  any pattern in @patterns { matches_any_name(unicode.nfc(pattern), unicode.nfc(path)) }
}

spec fn matches_any_name(pattern: Str, path: Str) -> Bool {
  any name in path.split_text("/") { matches(pattern, name) }
}

fn first_match(patterns: [Text], path: Str) -> Size? {
  claim (result is not none) == any pattern in patterns { matches_any_name(pattern, path) }

  names = path.split_text("/")
  patterns.find_where(pattern => names.any(name => matches(pattern, name)))
}

// What's between two stars is taken at its first place, which leaves the most for the rest.
fn matches(pattern: Str, name: Str) -> Bool {
  (start, some(after_star)) = pattern.cut('*') else return pattern == name
  if not has_at(name, 0, start) { return false }
  var at = start.size, wanted = after_star
  while wanted.cut('*') is (piece, some(later)) {
    while not has_at(name, at, piece) {
      if at >= name.size { return false }
      at += 1
    }

    at += piece.size
    wanted = later
  }

  at <= name.size - wanted.size and has_at(name, name.size - wanted.size, wanted)
}

// Whether the name has this piece at that byte, as whole letters.
fn has_at(name: Str, at: Size, piece: Str) -> Bool {
  name.bytes[at..].starts_with(piece)
    and not splits_a_letter(name, at)
    and not splits_a_letter(name, at + piece.size)
}

// Even in NFC, an accent stands after its letter if Unicode has no one character for the two.
fn splits_a_letter(name: Str, at: Size) -> Bool {
  if at == 0 or at == name.size or name[at] < 128 { return false }
  next = name[at..].chars.first() else return false
  unicode.mark_category(next) is not none and not unicode.is_default_ignorable(next)
}
