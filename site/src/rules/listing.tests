import random
import time
import ./helpers

fn summary(text: Str) -> List<Text> {
  listing = read(text)
  listing.files.map((path, stamp) => "{path}={stamp.size}")
    + listing.problems.map(problem => "{problem.line}: {problem.fault.name}")
}

test "the usual layouts all read alike" {
  listing = read(
    each(
      "art/a, b 2.png\t1204\t2026-03-04 09:05",
      "./art/a, b 2.png   1,204   2026-03-04 10:05 +0100",
      "art/a, b 2.png | 2026-03-04T09:05Z | 1204",
      "  1204 2026-03-04 09:05 art/a, b 2.png",
      "2026-03-04 09:05;1204;art/a, b 2.png",
      "\u{feff}Path,Length,Date\r\n\"art\\a, b 2.png\",\"1204\",\"2026-03-04 09:05\"\r\n",
    )
  )

  expect listing.is_ready() and listing.files.keys() == ["art/a, b 2.png"]
  stamp = listing.files.value_at(0)
  expect stamp.size == 1204 and "{stamp.modified}".starts_with("2026-03-04T09:05:00")
}

test "a name that looks like a size is still a name" {
  expect summary("7 2026-01-01 2024\n8 2026-01-01 notes") == ["2024=7", "notes=8"]
}

test "between tabs, a name keeps its spaces" {
  expect summary(" a \t1\t2026-01-01\na\t2\t2026-01-01") == [" a =1", "a=2"]
}

test "full paths lose the folder that they share" {
  text = "Z:\\work\\art\\a 1 2026-01-01\nZ:\\work\\article 2 2026-01-01"
  expect summary(text) == ["art/a=1", "article=2"] and read(text).root == "Z:/work/"
}

test "blank lines and folders are passed over" {
  expect summary("\nart/ 4096 2026-01-01\n\nart/a 1 2026-01-01\n") == ["art/a=1"]
  expect not read(" \n").is_ready()
}

test "every other line is a file or a problem" {
  text = """
    art 4096 2026-01-01
    art/a 1 2026-01-01
    art//a 2 2026-01-01
    ../secret 1 2026-01-01
    /etc/hosts 1 2026-01-01
    sizes.txt
    big 1.2K 2026-01-01
    """
  expect summary(text) == [
    "art/a=1", "1: also_folder", "3: repeated", "4: unsafe_path", "5: unsafe_path",
    "6: unreadable", "7: unreadable",
  ]
  expect not read(text).is_ready()
}

test "no path that's read leads outside the folder" (first: Text, second: Text) {
  for path, _ in read("{first}\t1\t2026-01-01\n{second} 1 2026-01-01").files {
    expect path.split('/').all(part => part is not ("" | "." | ".."))
  }
}

test "a first line isn't a header just because it mentions a size" {
  first = each("find: './resized': Permission denied", "sizes.txt", "size", "file/size/date")
  expect summary("{first}\n./a\t1\t2026-01-01") == ["a=1", "1: unreadable"]
}

test "a header is passed over, but only at the top" {
  header = each(
    `"FullName","Length","LastWriteTimeUtc"`,
    "File name | Size (bytes) | Date modified",
    "mtime\tsize_in_bytes\trelative-path",
  )

  expect summary("\n{header}\na 1 2026-01-01") == ["a=1"]
  expect summary("{header}\n{header}\na 1 2026-01-01\n{header}")
    == ["a=1", "2: unreadable", "4: unreadable"]
}

test "a line is refused sooner than read as another path" {
  expect summary(".\\art\\a|1|2026-01-01\nart/b|2|2026-01-01") == ["art/b=2", "1: mixed_slashes"]
  expect summary("a, 1, 2026-01-01\nb 2 2026-01-01") == ["a=1", "2: unreadable"]
  expect summary(`"art","a","1","2026-01-01"`) == ["1: unreadable"]
  expect summary(each("a,1,204,2026-01-01", "2026-01-01,1,204,a")) == ["1: ambiguous"]
  expect summary("0001\t2026-01-01\t512") == ["1: ambiguous"]
  expect summary("1 2026-01-01 09:05 a\n2 2026-01-01 09:05 Z report") == ["a=1", "2: ambiguous"]
  expect summary("1 2026-01-01 10:30 meeting\n2 2026-01-01 b") == ["b=2", "1: ambiguous"]
}

test "a line reads once it's mended as its message says" {
  expect summary(`"./a,1",204,2026-01-01`) == ["a,1=204"]
  expect summary("\"./0001\"\t2026-01-01\t512") == ["0001=512"]
  expect summary("1 2026-01-01 09:05 a\n2 2026-01-01 09:05 \"./Z report\"") == ["a=1", "Z report=2"]
  expect summary("art/ 0 2026-01-01\nart\\a 1 2026-01-01") == ["art/a=1"]
}

test "a size in quotes may have commas, even between commas" {
  expect summary(each(`a,"1,204",2026-01-01`, `"1,204", "2026-01-01", "a"`)) == ["a=1204"]
}

// Each of these could be taken for a size, a date, a header or a separator.
const awkward_words: List<Text> = [
  "a",
  "é.txt",
  "1",
  "204",
  "2026-01-01",
  "09:05",
  "Z",
  "+0100",
  "size",
  "path,size,date",
  `"q"`,
]

const joints: List<Text> = [" ", "  ", ",", ", ", ";", "|", "/", "/"]

fn one_of(edit rng: random.Rng, all: [Text]) -> Text { all[rng.below(all.size)] }

fn random_files(edit rng: random.Rng) -> Files {
  var files = Files()
  for _ in 0..1 + rng.below(5) {
    var path = one_of(edit rng, awkward_words)
    for _ in 0..rng.below(3) {
      path += one_of(edit rng, joints) + one_of(edit rng, awkward_words)
    }

    if not files.any((other, _) => other.starts_with("{path}/") or path.starts_with("{other}/")) {
      files[path] = helpers.stamp([0, 7, 204, 1204, 1_204_000][rng.below(5)], day: rng.below(3))
    }
  }

  // A listing has to have one plain line to show how it's laid out.
  files["plain"] = helpers.stamp(5)
  files
}

// One of the ways in which a program or a person might write a listing.
data Writer {
  separator: Text,
  order: lines.Order,
  time: Text,
  start: Text,
  uses_backslashes: Bool,
  groups_digits: Bool,
  quotes: Bool,
}

fn random_writer(edit rng: random.Rng) -> Writer {
  Writer {
    separator: one_of(edit rng, ["\t", ",", ", ", ";", "|", " | ", " ", "   "]),
    order: lines.Order.all[rng.below(4)],
    time: one_of(edit rng, ["", " 00:00", "T00:00:00Z", " 01:00:00 +0100", "+00:00:00.50Z"]),
    start: one_of(edit rng, ["", "", "./", "C:/work/"]),
    uses_backslashes: rng.below(3) == 0,
    groups_digits: rng.below(3) == 0,
    quotes: rng.below(3) == 0,
  }
}

fn Writer.cell(self, text: Str) -> Text {
  if @quotes or text.starts_with(`"`) { `"` + text.replace(`"`, `""`) + `"` } else { text }
}

fn Writer.line(self, file: Str, stamp: Stamp) -> Text {
  path = @cell((@start + file).replace("/", if @uses_backslashes { `\` } else { "/" }))
  size = @cell(if @groups_digits { stamp.size.with_commas() } else { "{stamp.size}" })
  date = @cell("{time.date(stamp.modified)}{@time}")
  cells = match @order {
    :path_size_date => [path, size, date]
    :size_date_path => [size, date, path]
    :date_size_path => [date, size, path]
    :path_date_size => [path, date, size]
  }

  cells.join(@separator)
}

test "a listing is read as it was written, or else refused" (seed: u32) {
  var rng = random.new(seed)
  (files, writer) = (random_files(edit rng), random_writer(edit rng))
  text =
    files.map((path, stamp) => writer.line(path, stamp)).join(one_of(edit rng, ["\n", "\r\n\n"]))
  listing = read(text)

  // Quotes or tabs leave no doubt about where a path ends.
  if listing.is_ready() or writer.quotes or writer.separator == "\t" {
    expect (text, listing.files, listing.problems) == (text, files, [])
  }
}

test "a line that has lost its size or its date is reported, wherever it is" (seed: u32) {
  var rng = random.new(seed)
  (files, writer) = (random_files(edit rng), random_writer(edit rng))
  var rows = files.map((path, stamp) => writer.line(path, stamp))
  name = one_of(edit rng, ["a", "sizes.txt", "length", "bytes/name", "file size"])
  rest = one_of(edit rng, ["", "{writer.separator}12", "{writer.separator}2026-01-01"])
  at = rng.below(rows.size + 1)
  rows.insert(at, name + rest)
  expect read(rows.join("\n")).problems.has(Problem { line: at + 1, fault: :unreadable })
}

test "a fourth column isn't taken for part of the path" {
  text = each(
    "Name,Path,Size,Date\na.txt,docs/a.txt,12,2026-01-01\nb.txt,b.txt,13,2026-01-01",
    "12 2026-01-01 09:05 PM a.txt\n13 2026-01-01 11:05 AM b.txt",
    "2026-01-01 09:05 12 KB a.txt\n2026-01-01 09:05 13 MB b.txt",
  )

  expect read(text).files.keys() == [] and read(text).problems.size == 2
}

test "a name may look like two cells if most don't, or if it's in quotes" {
  expect summary("a, b,1,2026-01-01\nc,2,2026-01-01") == ["a, b=1", "c=2"]
  expect summary("1 2026-01-01 09:05 PM notes\n2 2026-01-01 09:05 c") == ["PM notes=1", "c=2"]
  expect summary(`2026-01-01 1 "KB articles/a"`) == ["KB articles/a=1"]
}

test "a listing with a cell too many beside each path is refused" (seed: u32) {
  var rng = random.new(seed)
  (files, writer) = (random_files(edit rng), random_writer(edit rng))

  // Between spaces, only what belongs to the size or the date can be told from a word of the name.
  extras: List<Text> = match (writer.separator, writer.order) {
    (" " | "   ", :size_date_path) => ["AM", "pm", "CET", "AEDT", "+01"]
    (" " | "   ", :date_size_path) => ["B", "bytes", "kB", "MB", "GiB"]
    (" " | "   ", _) => return
    else => ["ann", "9f86d081", "09:05", "-rw-r--r--"]
  }

  rows = files.map((path, stamp) => {
    cells = [writer.cell(one_of(edit rng, extras)), writer.cell("./{path}")]
    Writer { ..writer, start: "" }.line("PATH", stamp)
      .replace(writer.cell("PATH"), cells.join(writer.separator))
  })

  expect (rows, read(rows.join("\n")).files.keys()) == (rows, [])
}

test "just those folders are offered that every path can be read from" {
  expect read("//nas/work/a 1 2026-01-01").roots == ["//", "//nas/", "//nas/work/"]
  expect read("/x/../p/a 1 2026-01-01").roots == ["/x/../", "/x/../p/"]
  expect read("p/a 1 2026-01-01", picked: "p/").files.keys() == ["p/a"]
  expect read("/p/q/a 1 2026-01-01\n/p/b 1 2026-01-01", picked: each("/p/q/", "/p")).root == "/p/"
}
