import random

fn left_out(list: Str, files: Str) -> Text {
  read(list).among(files.split_text(" ").map(it => "{it}")).keys().join(" ")
}

test "a line matches the whole name of a file, or of any folder that holds it" {
  expect left_out(".git", ".git/index .gitignore a/.git a/.git/b/c a.git .GIT/index")
    == ".git/index a/.git a/.git/b/c"
}

test "a star stands for any characters of one name, or none" {
  expect left_out("*.tmp", "x.tmp .tmp x.tmp.txt Y.TMP é.tmp/a") == "x.tmp .tmp é.tmp/a"
  expect left_out("a*a", "a aa a/a aba") == "aa aba"
}

test "the invisible mark after an emoji isn't an accent" {
  expect left_out("❤*", "❤\u{fe0f}notes") == "❤\u{fe0f}notes"
}

test "nothing else is special" {
  name = each("b.m?", "[b].md", "!b.md", "#b", `b\.md`, "\{a,b}.md")
  expect left_out(name, "b.md a.md bxmd {name}") == name
}

test "blank lines, spaces at the ends and one final slash are ignored" {
  expect read("*.tmp\r\n\n  \n ~$* \nnode_modules/ \n/\nmy notes")
    == Exclusions { patterns: ["*.tmp", "~$*", "node_modules", "my notes"], unusable: [] }
}

test "a line with any other slash is unusable" {
  line = each("img/a", "/img", "img//", "./img", "*/a", "//")
  expect read("\n{line}") == Exclusions { patterns: [], unusable: [2] }
}

// Tries every way of sharing the name out among the stars.
fn matches_slowly(pattern: [Char], name: [Char]) -> Bool {
  first = pattern.first() else return name.is_empty()
  if first != '*' {
    return name.first() == first and matches_slowly(pattern[1..], name[1..])
  }

  matches_slowly(pattern[1..], name) or (not name.is_empty() and matches_slowly(pattern, name[1..]))
}

fn random_text(edit rng: random.Rng) -> Text {
  List.filled_by(rng.below(7), _ => ["a", "a", "A", "é", "*", "*"][rng.below(6)]).join("")
}

test "matching agrees with a slow model" (seed: u32) {
  var rng = random.new(seed)
  for _ in 0..100 {
    (pattern, name) = (random_text(edit rng), random_text(edit rng))
    expect matches(pattern, name) == matches_slowly(pattern.char_list(), name.char_list())
  }
}

test "many stars don't make matching slow" {
  expect not matches("*a".repeat(100) + "*b", "a".repeat(255))
}

// The model has one character for each letter, and these are its spellings on a disk. Unicode has
// no single character for the ones that the model calls "1" and "2".
table spellings(letter: Char) -> List<Text> {
  'é'  => ["\u{e9}", "e\u{301}"]
  'ẹ'  => ["\u{1eb9}", "e\u{323}"]
  '1'  => ["\u{1eb9}\u{301}", "\u{e9}\u{323}", "e\u{323}\u{301}", "e\u{301}\u{323}"]
  '2'  => ["q\u{301}", "q\u{341}"]
  '가' => ["\u{ac00}", "\u{1100}\u{1161}"]
  '각' => ["\u{ac01}", "\u{ac00}\u{11a8}", "\u{1100}\u{1161}\u{11a8}"]
  else => ["{letter}"]
}

fn spelled(edit rng: random.Rng, letters: [Char]) -> Text {
  letters.map(it => spellings(it)[rng.below(spellings(it).size)]).join("")
}

test "a line matches letter for letter, however either one's accents are stored" (seed: u32) {
  var rng = random.new(seed)
  alphabet = each("**eéẹ1", "**q2", "**가각").char_list()
  for _ in 0..30 {
    words = List.filled_by(
      2,
      _ => List.filled_by(1 + rng.below(4), _ => alphabet[rng.below(alphabet.size)]),
    )
    (line, name) = (spelled(edit rng, words[0]), spelled(edit rng, words[1]))
    expect (left_out(line, name) == name) == matches_slowly(words[0], words[1])
  }
}
