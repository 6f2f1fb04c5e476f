import test_tabs { css, open_tab }
import ../visits { listing_field, open_empty }

with test_tabs

test "each tree has its own side's files, with how they differ" {
  tab = open_tab("/")
  tab.type("Find a file", "chapters")
  expect tab.texts(css(".left .name"))
    == ["chapters", "02-harbor.md", "03-lighthouse.md", "04-ferries.md"]
  expect tab.texts(css(".left .tag")) == ["newer", "renamed", "only here"]
  expect tab.texts(css(".right .name")) == ["chapters", "02-harbor.md", "03-untitled.md"]
  expect tab.texts(css(".right .tag")) == ["older", "renamed"]
  tab.click("Show identical files")
  expect tab.texts(css(".right .name"))[1] == "01-arrival.md"
}

test "swapped names are joined by ribbons that cross, until their folder is closed" {
  tab = open_tab("/")
  tab.type("Find a file", "cover")
  gutter = `[data-path="cover/back.jpg"] .gutter`
  expect tab.attribute(css("{gutter} path:first-of-type"), "d") == "M0 0 C1 0 1 1 2 1"
  expect tab.attribute(css("{gutter} path:last-of-type"), "d") == "M0 1 C1 1 1 0 2 0"
  tab.click(css(".right .twisty"))
  expect tab.count(css(".gutter path")) == 0
}

test "names that differ only in capitals are flagged" {
  tab = open_tab("/")
  tab.type("Find a file", ".md")
  expect tab.texts(css(".entry:has(.flag) .name")).sorted() == ["README.md", "Readme.md"]
}

test "a search that finds nothing says so" {
  tab = open_tab("/")
  tab.type("Find a file", "zebra")
  expect tab.is_visible("No file that's shown has “zebra” in its path.")
}

test "a large tree starts closed, counts what's undecided, and opens for a search" {
  tab = open_empty()
  many = List.filled_by(400, i => "src/file{i}.c 1 2026-01-01").join("\n")
  tab.paste(listing_field("left"), many)
  tab.paste(listing_field("right"), "src/file0.c 1 2026-01-01\nsrc/x 2 2026-01-01")
  tab.click("Next: Compare")
  expect tab.texts(css(".entry .tag")) == ["399 undecided", "1 undecided"]
  tab.type("Find a file", "file399")
  expect tab.texts(css(".left .name")) == ["src", "file399.c"]
}

test "each side shows its own counts, sizes and dates" {
  tab = open_tab("/")
  tab.resize(1400, 900)
  tab.type("Find a file", "harbor")
  expect tab.texts(css(".heading .muted")) == ["13 files", "15 files"]
  expect tab.texts(css(".left .facts")) == ["4 files", "21.9 kB 2027-01-04 21:18"]
  expect tab.texts(css(".right .facts")) == ["3 files", "17.4 kB 2026-11-08 17:51"]
}

test "on a phone, a row still says which version is newer, and what's on just one side" {
  tab = open_tab("/")
  tab.resize(390, 800)
  tab.type("Find a file", "chapters")
  expect tab.texts(css(".left .tag")) == ["newer", "renamed", "only here"]
  expect tab.texts(css(".right .tag")) == ["older", "renamed"]

  tab.type("Find a file", "pier")
  tab.click("Laptop wins everything")
  for side, words in Map.of_pairs([("left", "moved, newer"), ("right", "moved, older")]) {
    tag = tab.bounding_box(css(".{side} .tag", text: words))
    entry = tab.bounding_box(css(".{side} .entry", showing: words))
    expect tag.width > 50.0 and tag.x + tag.width <= entry.x + entry.width
    expect tag.y + tag.height <= entry.y + entry.height
  }
}
