// Leaving names out, from the field on Listings to the checklist.
import test_tabs { BrowserTab, css, open_tab }
import ./visits {
  begin_checklist, click_each, leave_out, listing, merge, open_with, start_over, steps_shown,
}

with test_tabs

const laptop = listing(
  "a.md 10, b.md 21 later, .DS_Store 6, .git/index 31 later, .git/refs/main 41, .gitignore 7, img/p.png 50"
)

const drive =
  listing("a.md 10, b.md 20, .git/index 30, .git/refs/main 41 later, img/p.png 50, img/Thumbs.db 8")

fn names(tab: BrowserTab, side: Str) -> List<Text> { tab.texts(css(".cell.{side} .name")) }

// How many files are left out, and which on each side. Compare and Final tree have to agree.
fn left_out(tab: BrowserTab) -> List<Text> {
  shown = ["Final tree", "Compare"].map(screen => {
    tab.click(screen)
    tab.click(css(".left-out summary"))
    tab.texts(css(".left-out summary"))
      + ["left", "right"].map(side => tab.texts(css(".left-out .{side} li")).join(" "))
  })

  expect shown[0] == shown[1]
  shown[0]
}

test "what's left out has no rows and no steps, even after a reload" {
  set_time_limit(120s)
  tab = open_with(laptop, drive)
  expect tab.is_visible("0 of 6 differences settled") and tab.count(css(".left-out")) == 0
  leave_out(tab, ".git\n.DS_Store\nThumbs.db")
  merge(tab, "Laptop")
  if each(false, true) { tab.reload() }
  expect tab.is_visible("2 of 2 differences settled")
  expect left_out(tab) == [
    "Left out: 3 files on Laptop, and 3 files on Shared drive",
    ".DS_Store .git/index .git/refs/main",
    ".git/index .git/refs/main img/Thumbs.db",
  ]
  tab.click("Show identical files")
  expect names(tab, "left") == ["img", "p.png", ".gitignore", "a.md", "b.md"]
  expect names(tab, "right") == ["img", "p.png", "a.md", "b.md"]
  expect steps_shown(tab) == [
    "Copy a file from Laptop over the one on Shared drive b.md",
    "Copy a file from Laptop to Shared drive .gitignore",
  ]
  tab.click("Final tree")
  expect tab.texts(css(".final .name")) == ["img", "p.png", ".gitignore", "a.md", "b.md"]
  expect tab.texts(css(".losses li")) == ["b.md Shared drive's version is replaced by Laptop's"]
}

test "stars, blank lines, spaces and a final slash" {
  both = "keep.txt 1, src/main.js 8"
  more = "x.tmp 2, .tmp 3, x.tmp.txt 4, ~$plan.docx 5, Y.TMP 6, src/node_modules/m/i.js 7"
  tab = open_with(listing("{both}, {more}"), listing(both))
  leave_out(tab, "*.tmp\n\n ~$* \nnode_modules/")
  expect left_out(tab) == [
    "Left out: 4 files on Laptop, and 0 files on Shared drive",
    ".tmp src/node_modules/m/i.js x.tmp ~$plan.docx",
    "",
  ]
  tab.click("Laptop wins everything")
  expect steps_shown(tab)
    == ["Y.TMP", "x.tmp.txt"].map(it => "Copy a file from Laptop to Shared drive {it}")
}

test "a line with a slash is marked as unusable, and a question mark isn't special" {
  tab = open_with(laptop, drive)
  leave_out(tab, "img/Thumbs.db\nb.m?")
  expect left_out(tab) == ["Left out: 0 files on Laptop, and 0 files on Shared drive", "", ""]
  expect tab.is_visible("0 of 6 differences settled")
  tab.click("Listings")
  expect tab.texts(css(".unusable p"))
    == ["Line 1 is unusable, and matches nothing. A name can't have a slash in it."]
}

fn open_renamed() -> BrowserTab {
  open_with(listing("k 1, plan.bak 10"), listing("k 1, plan.txt 10"))
}

test "a left-out file isn't paired" {
  tab = open_renamed()
  expect tab.texts(css(".entry .tag")) == ["renamed", "renamed"]
  leave_out(tab, "*.bak")
  expect tab.texts(css(".entry .tag")) == ["only here"] and names(tab, "right") == ["plan.txt"]
  merge(tab, "Laptop")
  expect steps_shown(tab) == ["Copy a file from Shared drive to Laptop plan.txt"]
}

test "left-out files don't hide that their folder moved, and go along with it" {
  tab = open_with(
    listing("new/a 10, new/b 20, new/cache/x 1, new/cache/y 2, new/cache/z 3"),
    listing("old/a 10, old/b 20"),
  )

  expect tab.texts(css(".folder .tag")) == []
  leave_out(tab, "cache")
  expect tab.texts(css(".folder .tag")) == ["folder moved", "folder moved"]
  tab.click("Shared drive wins everything")
  expect steps_shown(tab) == [
    "Rename a folder on Laptop new/ → old/ 2 files, 30 B. It takes along 3 files left out by “cache”.",
  ]
}

test "the top folder is found from every line, and only names below it match" {
  tab = open_with(
    listing("/home/build/p/a 10, /home/build/p/build/o 20"),
    listing("/mnt/p/a 10, /mnt/p/b 30"),
  )

  leave_out(tab, "build")
  expect left_out(tab)[1..] == ["build/o", ""]
  expect tab.value("Top folder on Laptop") == "/home/build/p/"
  expect tab.is_visible("0 of 1 difference settled") and names(tab, "right") == ["b"]
}

test "a file comes back with its choice, a tick locks the list, and Start over clears it" {
  set_time_limit(120s)
  tab = open_with(laptop, drive)
  tab.click("Shared drive wins .DS_Store")
  leave_out(tab, ".DS_Store")
  expect steps_shown(tab) == []
  tab.reload()
  leave_out(tab, "Thumbs.db")
  expect steps_shown(tab) == ["Delete a file on Laptop .DS_Store"]

  begin_checklist(tab)
  expect left_out(tab)[1..] == ["", "img/Thumbs.db"]
  tab.click("Listings")
  expect tab.is_disabled("Leave out") and tab.value("Leave out") == "Thumbs.db"
  start_over(tab)
  expect tab.value("Leave out") == "" and not tab.is_disabled("Leave out")
}

test "the list starts empty, and outlasts the example" {
  tab = open_tab("/")
  tab.click("Listings")
  expect tab.value("Leave out") == ""
  tab.type("Leave out", "*.jpg")
  tab.click("Paste your own listings")
  tab.click("Show the example")
  expect tab.value("Leave out") == "*.jpg"
}

test "a list that's changed in one tab counts in another, whose tick locks it" {
  set_time_limit(120s)
  first = open_with(laptop, drive)
  merge(first, "Laptop")
  second = open_tab("/")
  leave_out(second, ".*\nThumbs.db")
  second.click("Listings")
  expect steps_shown(first) == ["Copy a file from Laptop over the one on Shared drive b.md"]
  begin_checklist(first)
  expect second.is_disabled("Leave out")
}

test "a left-out file's date gives no warning" {
  tab = open_with("{laptop}\nx 1 2026-11-01", drive)
  expect tab.count(css(".alert")) == 2
  leave_out(tab, "x")
  expect tab.count(css(".alert")) == 0
}

test "every screen still works once all of one side's files, or both sides', are left out" {
  set_time_limit(120s)
  tab = open_with(listing("x 1"), listing("x 2, a 3"))
  leave_out(tab, "x")
  merge(tab, "Laptop")
  expect steps_shown(tab) == ["Copy a file from Shared drive to Laptop a"]
  leave_out(tab, "*")
  expect tab.has_text(css(".empty"), "sizes and dates, apart from what's left out.")
  expect left_out(tab)[1..] == ["x", "a x"] and steps_shown(tab) == []
  tab.click("Final tree")
  expect tab.is_visible("Both folders will have 0 files, 0 B")
}

test "the last of many left-out files can be scrolled to" {
  many = List.filled_by(2000, i => ".git/{i.zero_pad(4)} 1").join(", ")
  tab = open_with(listing(many), drive)
  leave_out(tab, ".git")
  tab.click("Left out: 2,000 files on Laptop, and 2 files on Shared drive")
  tab.scroll_by(css(".left-out .left ul"), 0.0, 100_000.0)
  expect tab.is_visible(".git/1999")
}

test "capitals are flagged between a left-out file and a kept one, which doesn't replace it" {
  set_time_limit(120s)
  tab = open_with(listing("Y.TMP 6, .git/A 1"), listing("y.tmp 7, .git/a 2"))
  leave_out(tab, "*.tmp\n.git")
  expect tab.texts(css(".entry:has(.flag) .name")) == ["Y.TMP"]
  tab.click("Laptop wins everything")
  tab.click("Final tree")
  expect tab.texts(css(".collisions li")) == ["Y.TMP and y.tmp"]
  expect tab.texts(css(".new-names li span")) == ["Y (Laptop).TMP"]
  tab.click("Both of my disks tell capitals apart")
  expect steps_shown(tab) == ["Copy a file from Laptop to Shared drive Y.TMP"]
}

test "clearing the exceptions spares those on what's left out" {
  set_time_limit(120s)
  tab = open_with(laptop, drive)
  click_each(tab, ["Shared drive wins everything", "Laptop wins .git/", "Laptop wins .DS_Store"])
  before = steps_shown(tab)
  tab.click("Laptop wins b.md")
  leave_out(tab, ".git\n.DS_Store")
  tab.click("Clear the exceptions for 1 file")
  leave_out(tab, "")
  expect steps_shown(tab) == before
  expect before.has("Copy a file from Laptop to Shared drive .DS_Store")
}

test "a choice on a pair is suspended while one of its files is left out" {
  set_time_limit(120s)
  tab = open_renamed()
  tab.click("Laptop wins plan.bak")
  leave_out(tab, "*.bak")
  tab.click("Laptop wins everything")
  expect tab.texts(css(".entry .tag")) == ["only here", "changed since you chose"]
  expect steps_shown(tab) == []
  leave_out(tab, "")
  expect steps_shown(tab) == ["Rename a file on Shared drive plan.txt → plan.bak"]
}

test "a name is left out on both sides or on neither, however its accents are stored" {
  set_time_limit(120s)
  (apart, joined) = ("Re\u{301}sume\u{301}s", "R\u{e9}sum\u{e9}s")
  tab = open_with(listing("k 1, {apart}/cv.pdf 11 later"), listing("k 1, {joined}/cv.pdf 10"))
  tab.click("Shared drive wins everything")
  for line in [joined, apart, "*\u{e9}s"] {
    leave_out(tab, line)
    expect left_out(tab)[1..] == ["{apart}/cv.pdf", "{joined}/cv.pdf"] and steps_shown(tab) == []
  }

  for line in ["Resumes", "r\u{e9}sum\u{e9}s", "Re*"] {
    leave_out(tab, line)
    expect left_out(tab)[1..] == ["", ""]
  }
}
