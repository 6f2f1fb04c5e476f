import test_tabs { css, open_tab }
import ../visits { drop_listing, listing, listing_field, open_empty, open_with }

with test_tabs

const left_field = listing_field("left")

test "a listing is counted as it's pasted, and is still there after a reload" {
  tab = open_tab("/")
  tab.click("Listings")
  tab.type(left_field, "/work/a 1200 2026-01-01\n/work/x/b 300 2026-01-01")
  tab.reload()
  tab.click("Listings")
  expect tab.texts(css(".report")) == ["2 files, 1.5 kB in /work/", "15 files, 19.0 MB"]
}

test "a bad line is named" {
  tab = open_tab("/")
  tab.click("Listings")
  tab.type(left_field, "a 1 2026-01-01\n\na 2 2026-01-01")
  expect tab.texts(css(".problems li")) == ["Line 3 lists a file for the second time."]
}

test "every bad line is counted, and the first five are named" {
  tab = open_with(listing("k 1") + "\na\nb\nc\nd\ne\nf\ng", listing("k 1"))
  expect tab.texts(css(".problems strong")) == ["Mend 7 lines to go on"]
  expect tab.texts(css(".problems li")) == [2, 3, 4, 5, 6].map(line => {
    "Line {line} needs a path, a size in bytes and a date such as 2026-12-31."
  })
}

test "a listing can be dropped as a file, if it's text" {
  tab = open_tab("/")
  tab.click("Listings")
  drop_listing(tab, "left", "a 1 2026-01-01")
  tab.add_file("photo.jpg", "image/jpeg", [0xff, 0xd8])
  tab.drop_files(css(".left .drop-zone"), ["photo.jpg"])
  expect tab.value(left_field) == "a 1 2026-01-01"
  expect tab.is_visible("That file isn't UTF-8 text.")
}

test "absurd sizes don't break the total" {
  tab = open_empty()
  tab.paste(left_field, List.filled_by(200, i => "a{i} 72057594037927930 2026-01-01").join("\n"))
  expect tab.is_visible("200 files, over 9 EB")
}

test "the files of a chosen folder become a listing" {
  tab = open_empty()
  tab.add_file("plan.txt", "text/plain", "twelve bytes".bytes)
  tab.type("List a folder for the left side", "plan.txt")
  expect tab.value(left_field).starts_with("./plan.txt\t12\t") and tab.is_visible("1 file, 12 B")
}

test "a chosen folder's file keeps a name that has quotes or a backslash" {
  name = each(`"draft"`, `either\or`)
  tab = open_empty()
  tab.add_file(name, "text/plain", "twelve bytes".bytes)
  tab.type("List a folder for the left side", name)
  tab.paste(listing_field("right"), "b 1 2026-01-01")
  tab.click("Compare")
  expect tab.texts(css(".left .name")) == [name]
}
