fn summary(text: Str) -> List<Text> {
  listing = read(text)
  listing.files.map((path, stamp) => "{path}={stamp.size}")
    + listing.problems.map(problem => "{problem.line}: {problem.fault.name}")
}

test "the usual layouts all read alike" {
  listing = read(
    each(
      "art/a, b 2.png\t1204\t2026-03-04 09:05",
      "./art/a, b 2.png   1,204   2026-03-04 10:05 +0100",
      "art/a, b 2.png | 2026-03-04T09:05Z | 1204",
      "  1204 2026-03-04 09:05 art/a, b 2.png",
      "2026-03-04 09:05;1204;art/a, b 2.png",
      "\u{feff}Path,Length,Date\r\n\"art\\a, b 2.png\",\"1204\",\"2026-03-04 09:05\"\r\n",
    )
  )

  expect listing.is_ready() and listing.files.keys() == ["art/a, b 2.png"]
  stamp = listing.files.value_at(0)
  expect stamp.size == 1204 and "{stamp.modified}".starts_with("2026-03-04T09:05:00")
}

test "a name that looks like a size is still a name" {
  expect summary("7 2026-01-01 2024\n8 2026-01-01 notes") == ["2024=7", "notes=8"]
}

test "between tabs, a name keeps its spaces" {
  expect summary(" a \t1\t2026-01-01\na\t2\t2026-01-01") == [" a =1", "a=2"]
}

test "full paths lose the folder that they share" {
  text = "Z:\\work\\art\\a 1 2026-01-01\nZ:\\work\\article 2 2026-01-01"
  expect summary(text) == ["art/a=1", "article=2"] and read(text).root == "Z:/work/"
}

test "blank lines and folders are passed over" {
  expect summary("\nart/ 4096 2026-01-01\n\nart/a 1 2026-01-01\n") == ["art/a=1"]
  expect not read(" \n").is_ready()
}

test "every other line is a file or a problem" {
  text = """
    art 4096 2026-01-01
    art/a 1 2026-01-01
    art//a 2 2026-01-01
    ../secret 1 2026-01-01
    /etc/hosts 1 2026-01-01
    sizes.txt
    big 1.2K 2026-01-01
    """
  expect summary(text) == [
    "art/a=1", "1: also_folder", "3: repeated", "4: unsafe_path", "5: unsafe_path",
    "6: unreadable", "7: unreadable",
  ]
  expect not read(text).is_ready()
}

test "dates are compared as exactly as the rougher listing gives them" {
  exact = read("a 1 2026-01-01 09:05:59")
  rough = read("a 1 2026-01-01 09:05")
  other = read("a 1 2026-01-01 09:05:58")
  expect exact.comparable_with(rough) == rough.comparable_with(exact)
  expect exact.comparable_with(other) != other.comparable_with(exact)
}

test "no path that's read leads outside the folder" (first: Text, second: Text) {
  for path, _ in read("{first}\t1\t2026-01-01\n{second} 1 2026-01-01").files {
    expect path.split('/').all(part => part is not ("" | "." | ".."))
  }
}

test "a first line isn't a header just because it mentions a size" {
  first = each("find: './resized': Permission denied", "sizes.txt", "size", "file/size/date")
  expect summary("{first}\n./a\t1\t2026-01-01") == ["a=1", "1: unreadable"]
}

test "a header is passed over, but only at the top" {
  header = each(
    `"FullName","Length","LastWriteTimeUtc"`,
    "File name | Size (bytes) | Date modified",
    "mtime\tsize_in_bytes\trelative-path",
  )

  expect summary("\n{header}\na 1 2026-01-01") == ["a=1"]
  expect summary("{header}\n{header}\na 1 2026-01-01\n{header}")
    == ["a=1", "2: unreadable", "4: unreadable"]
}
