// Merging, from the buttons on Compare to the final tree and the checklist.
import test_tabs { BrowserTab, css }
import ./visits {
  begin_checklist, changed_names, choose, listing, merge, open_with, reject_guess, relist,
  restore_guess, select, steps_shown,
}

with test_tabs

const laptop = listing(
  "chapters/a.md 10, chapters/b.md 20, chapters/c.md 30, chapters/d.md 41 later, "
    + "chapters/e.md 50, todo.txt 5"
)

const drive = listing(
  "drafts/a.md 10, drafts/b.md 20, drafts/c.md 30, drafts/d.md 40, drafts/e.md 51 later, "
    + "drafts/f.md 60 later"
)

// What a row says of its files, from left to right.
fn row(tab: BrowserTab, path: Str) -> List<Text> {
  tab.texts(css("[data-path='{path}'] :is(.tag, .destination, .arriving)"))
}

fn open_merged(left: Str = laptop, right: Str = drive) -> BrowserTab {
  tab = open_with(left, right)
  merge(tab, "Laptop")
  tab
}

// What Final tree shows. The tree's rows have each folder before its files.
data Preview { total: Text, tree: List<Text>, given_up: List<Text>, new_names: List<Text> }

fn preview(tab: BrowserTab) -> Preview {
  tab.click("Final tree")
  shown = Preview {
    total: tab.texts(css(".halves > section h2"))[0].trim_prefix("Both folders will have "),
    tree: tab.texts(css(".final .entry")),
    given_up: tab.texts(css(".losses li")),
    new_names: tab.texts(css(".new-names li span")),
  }

  tab.click("Compare")
  shown
}

const gives_up_e = "chapters/e.md Laptop's version is replaced by Shared drive's"
const gives_up_d = "drafts/d.md Shared drive's version is replaced by Laptop's"

fn merged_book(folder: Text, layout: Str) -> Preview {
  Preview {
    total: "7 files, 217 B",
    tree: [
      folder,
      "a.md as on {layout}",
      "b.md as on {layout}",
      "c.md as on {layout}",
      "d.md from Laptop",
      "e.md from Shared drive",
      "f.md from Shared drive",
      "todo.txt from Laptop",
    ],
    given_up: [gives_up_e, gives_up_d],
    new_names: [],
  }
}

test "a merge gives one folder with the latest of everything, in either layout" {
  set_time_limit(120s)
  (layout, folder, other, old_name) = each(
    ("Laptop", "chapters", "Shared drive", "drafts"),
    ("Shared drive", "drafts", "Laptop", "chapters"),
  )

  tab = open_with(laptop, drive)
  merge(tab, layout)
  expect tab.is_visible("7 of 7 differences settled")
  expect preview(tab) == merged_book(folder, layout)
  size = if layout == "Laptop" { "6 files, 211 B" } else { "5 files, 151 B" }
  expect steps_shown(tab) == [
    "Rename a folder on {other} {old_name}/ → {folder}/ {size}.",
    "Copy a file from Shared drive over the one on Laptop {folder}/e.md",
    "Copy a file from Shared drive to Laptop {folder}/f.md",
    "Copy a file from Laptop over the one on Shared drive {folder}/d.md",
    "Copy a file from Laptop to Shared drive todo.txt",
  ]
}

test "a merge is offered under her names for the sides, with what to beware of" {
  tab = open_with(laptop, drive)
  tab.store(:local, "names", `{"left":"Mac","right":"NAS"}`)
  expect tab.texts(css(".option.merge strong"))
    == ["Merge, laid out as on Mac", "Merge, laid out as on NAS"]
  for warning in tab.texts(css(".option.merge small")) {
    expect warning.contains("brings back files that one side deleted")
    expect warning.contains("doesn't combine edits within a file")
  }

  select(tab, "left", "chapters/d.md")
  expect not tab.has_text(css(".options"), "Merge")
}

test "a merge can be an exception for a moved folder, and is undone, saved and locked" {
  set_time_limit(120s)
  tab = open_with(laptop, drive)
  tab.click("Shared drive wins everything")
  select(tab, "left", "chapters/")
  merge(tab, "Laptop")
  select(tab, "right", "drafts/")
  expect tab.texts(css(".option[aria-pressed=true] strong")) == ["Merge, laid out as on Laptop"]
  tab.click("Back to everything")
  tab.click("Clear the exceptions for 6 files")
  expect preview(tab).tree[0] == "drafts"

  tab.click("Undo")
  tab.reload()
  expect preview(tab).tree == merged_book("chapters", "Laptop").tree[..7]
  begin_checklist(tab)
  expect tab.count(css(".option.merge:disabled")) == 2
}

test "a merge leaves a tie, and what a missing time zone could reverse" {
  set_time_limit(120s)
  tab = open_with(
    "plan.txt 12 2026-12-01 09:30\n" + listing("tie.txt 3"),
    "plan.txt 10 2026-12-01 13:00Z\n" + listing("tie.txt 4, new.txt 7"),
  )

  merge(tab, each("Laptop", "Shared drive"))
  expect tab.is_visible("1 of 3 differences settled")
  expect row(tab, "plan.txt") == ["merge can't tell: no zone", "merge can't tell: no zone"]
  expect row(tab, "tie.txt") == ["merge can't tell: a tie", "merge can't tell: a tie"]
  select(tab, "left", "tie.txt")
  expect tab.texts(css(".outcome")) == [
    "The merge can't tell which version is newer, since they have the same date. "
      + "Both stay where they are.",
  ]
  expect preview(tab).tree
    == ["new.txt from Shared drive", "plan.txt undecided", "tie.txt undecided"]
  expect steps_shown(tab) == ["Copy a file from Shared drive to Laptop new.txt"]
}

test "a merge keeps both files of a rejected guess, and the older gives way" {
  set_time_limit(120s)
  tab = open_merged(left: "{laptop}\nchapters/f.md 70 2026-12-02 10:00Z")
  paired = preview(tab)
  expect paired.total == "7 files, 227 B" and paired.tree.has("f.md from Laptop")
  expect paired.given_up
    == [gives_up_e, gives_up_d, "drafts/f.md Shared drive's version is replaced by Laptop's"]

  reject_guess(tab, "chapters/f.md")
  expect row(tab, "drafts/f.md") == ["→ chapters/f (Shared drive).md", "only here", "kept"]
  apart = preview(tab)
  expect apart.total == "8 files, 287 B" and apart.given_up == [gives_up_e, gives_up_d]
  expect apart.tree.has("f.md from Laptop")
    and apart.tree.has("f (Shared drive).md from Shared drive")
  expect apart.new_names == ["chapters/f (Shared drive).md"]
}

test "a merge swaps names through a temporary one, and copies nothing" {
  tab = open_merged(
    left: listing("front.jpg 1, back.jpg 2"),
    right: listing("front.jpg 2, back.jpg 1"),
  )
  expect row(tab, "back.jpg") == ["renamed", "kept", "to rename", "→ front.jpg"]
  expect preview(tab).given_up == []
  expect steps_shown(tab) == [
    "Move a file to a temporary name on Shared drive back.jpg → temp-1-back.jpg",
    "Rename a file on Shared drive front.jpg → back.jpg",
    "Move a file to its final name on Shared drive temp-1-back.jpg → front.jpg",
  ]
}

const new_layout = listing("book/a 10, book/b 20, book/c 30, art/p 40, art/q 50")

const old_layout =
  listing("old/a 10, old/b 20, old/c 30, old/img/p 40, old/img/q 50, old/img/raw/r 60")

test "a lone file goes along with the innermost folder that moved" {
  tab = open_merged(left: new_layout, right: old_layout)
  shown = preview(tab)
  expect shown.tree.map(row => "{row.cut(' ').0}")
    == ["art", "raw", "r", "p", "q", "book", "a", "b", "c"]
  expect shown.given_up == [] and shown.new_names == []
  expect steps_shown(tab).filter(step => step.starts_with("Copy"))
    == ["Copy a file from Shared drive to Laptop art/raw/r"]
}

test "capitals are flagged on the path that a merge gives a file" {
  tab = open_with("{laptop}\n{listing("chapters/F.md 70")}", drive)
  expect tab.count(css(".flag")) == 0
  merge(tab, "Laptop")
  expect tab.texts(css(".entry:has(.flag) .name")) == ["F.md", "f.md"]
  select(tab, "right", "drafts/f.md")
  expect tab.has_text(css("aside"), "This may collide with chapters/F.md, which differs only")
  expect preview(tab).new_names == ["chapters/F (Laptop).md"]
  tab.click("Final tree")
  expect tab.texts(css(".collisions li")) == ["chapters/F.md and chapters/f.md"]
}

test "Compare shows which version of a merged file is kept, and where it ends up" {
  tab = open_merged()
  expect row(tab, "chapters/a.md") == ["moved", "kept", "a.md"]
  expect row(tab, "chapters/d.md") == ["moved, newer", "kept", "d.md"]
  expect row(tab, "chapters/e.md") == ["moved, older", "to replace", "e.md"]
  expect row(tab, "drafts/a.md") == ["→ chapters/a.md", "to move"]
  expect row(tab, "drafts/d.md") == ["→ chapters/d.md", "moved, older", "to replace"]
  expect row(tab, "drafts/e.md") == ["→ chapters/e.md", "moved, newer", "kept"]
  expect row(tab, "drafts/f.md") == ["→ chapters/f.md", "only here", "kept"]
  expect row(tab, "todo.txt") == ["only here", "kept", "todo.txt"]
  expect tab.texts(css(".lost .name")) == ["e.md", "d.md"]
  select(tab, "left", "chapters/e.md")
  expect tab.texts(css(".outcome")) == ["Shared drive's version is kept, at chapters/e.md"]
}

test "a merged folder doesn't look like one that keeps both" {
  tab = open_merged()
  expect tab.texts(css(".heading .tag")) == ["merged as on Laptop"]
  expect row(tab, "drafts/") == ["merged", "folder moved"]
  expect tab.count(css("[data-path='drafts/'] .left .pick.merge")) == 1
  choose(tab, "Keep both")
  expect row(tab, "drafts/") == ["drafts", "folder moved"] and tab.count(css(".trees .merge")) == 0
}

// The folders that are shown arriving on a side.
fn arriving(tab: BrowserTab, side: Str) -> List<Text> {
  tab.texts(css("[data-path$='/'] .cell.{side} .arriving"))
}

test "a folder arrives with its files, on the side that lacks it" {
  set_time_limit(120s)
  tab = open_with(laptop, drive)
  expect arriving(tab, "left") == [] and arriving(tab, "right") == []
  merge(tab, "Laptop")
  expect arriving(tab, "left") == [] and arriving(tab, "right") == ["chapters"]
  merge(tab, "Shared drive")
  expect arriving(tab, "left") == ["drafts"] and arriving(tab, "right") == []
  tab.click("Laptop wins everything")
  expect arriving(tab, "left") == [] and arriving(tab, "right") == ["chapters"]
}

test "one file brings each folder above it, and a deleted one brings none" {
  tab = open_with(new_layout, old_layout)
  tab.click("Laptop wins old/img/raw/r")
  expect arriving(tab, "left") == [] and arriving(tab, "right") == []
  tab.click("Shared drive wins old/img/raw/r")
  expect arriving(tab, "left") == ["old", "img", "raw"] and arriving(tab, "right") == []
  select(tab, "right", "old/img/raw/r")
  choose(tab, "Keep it under art/")
  expect arriving(tab, "left") == [] and arriving(tab, "right") == ["art"]
}

const drives_at_laptops = "Shared drive's version, at Laptop's path"

fn offers(tab: BrowserTab, side: Str, path: Str) -> List<Text> {
  select(tab, side, path)
  tab.texts(css(".option strong"))[3..]
}

test "only a file that moved and changed, or is alone in a moved folder, has more choices" {
  tab = open_with(laptop, drive)
  expect offers(tab, "left", "chapters/d.md")
    == ["Laptop's version, at Shared drive's path", drives_at_laptops]
  expect tab.texts(css(".option small"))[3..]
    == ["Both sides get it as drafts/d.md", "Both sides get it as chapters/d.md"]
  expect offers(tab, "right", "drafts/f.md") == ["Keep it under chapters/"]
  expect offers(tab, "left", "chapters/a.md") == [] and offers(tab, "left", "todo.txt") == []
}

test "a file's own choice beats a merge, and a plain winner gives both name and contents" {
  set_time_limit(120s)
  tab = open_merged()
  tab.click("Shared drive wins todo.txt")
  select(tab, "left", "chapters/d.md")
  choose(tab, drives_at_laptops)
  var book = merged_book("chapters", "Laptop").tree[..7].list()
  book[4] = "d.md from Shared drive"
  crossed = preview(tab)
  expect crossed.total == "6 files, 211 B" and crossed.tree == book
  expect crossed.given_up == [
    "chapters/d.md Laptop's version is replaced by Shared drive's older one",
    "todo.txt deleted from Laptop",
    gives_up_e,
  ]

  tab.click("Shared drive wins drafts/d.md")
  moved = book.remove(4)
  expect preview(tab) == Preview { ..crossed, tree: book + ["drafts", moved] }
}

test "a new listing suspends a file's choice, while the merge goes by the new dates" {
  set_time_limit(120s)
  tab = open_merged()
  select(tab, "left", "chapters/d.md")
  choose(tab, drives_at_laptops)
  relist(tab, "right", drive.replace("d.md 40", "d.md 42"))
  relist(tab, "left", laptop.replace("e.md 50 2026-11-01", "e.md 52 2026-12-02"))
  if each(false, true) { tab.reload() }
  expect changed_names(tab) == ["d.md", "d.md"]
  shown = preview(tab)
  expect shown.total == "6 files, 177 B"
  expect shown.tree[4..9]
    == ["d.md undecided", "e.md from Laptop", "f.md from Shared drive", "drafts", "d.md undecided"]
  expect shown.given_up == ["drafts/e.md Shared drive's version is replaced by Laptop's"]
}

test "a version that she sent to the other path stays where it is once the guess is rejected" {
  set_time_limit(120s)
  tab = open_merged()
  select(tab, "right", "drafts/d.md")
  choose(tab, drives_at_laptops)
  tab.click("They're different files")
  expect tab.texts(css(".outcome")) == ["Shared drive's version is kept, at drafts/d.md"]
  expect tab.texts(css(".option[aria-pressed=true] strong")) == ["Keep it where it is"]
  expect preview(tab).given_up == [gives_up_e]
  restore_guess(tab)
  expect row(tab, "drafts/d.md") == ["→ chapters/d.md", "moved, older", "kept"]
}

test "a lone file is kept where it is once its folder stops seeming moved, though an outer one has" {
  set_time_limit(120s)
  tab = open_with(new_layout, old_layout)
  tab.click("Laptop wins everything")
  select(tab, "right", "old/img/raw/r")
  choose(tab, "Keep it under art/")
  expect tab.texts(css(".outcome")) == ["Shared drive's version is kept, at art/raw/r"]

  reject_guess(tab, "art/p")
  expect offers(tab, "right", "old/img/raw/r") == ["Keep it under book/", "Keep it where it is"]
  expect tab.texts(css(".outcome")) == ["Shared drive's version is kept, at old/img/raw/r"]
  choose(tab, "Keep it where it is")
  expect row(tab, "old/img/raw/r") == ["only here", "to delete"]
}

test "a lone file's choice lapses when its row changes" {
  tab = open_merged()
  select(tab, "right", "drafts/f.md")
  choose(tab, "Keep it under chapters/")
  relist(tab, "right", drive.replace("f.md 60", "f.md 61"))
  expect row(tab, "drafts/f.md") == ["only here", "changed since you chose"]
}

test "the newer side is picked at the path of the folder that won" {
  set_time_limit(120s)
  tab = open_with(laptop, drive)
  tab.click("Laptop wins everything")
  tab.click("Pick the newer side for 2 files")
  picked = preview(tab)
  expect picked.total == "6 files, 157 B"
  expect picked.tree
    == merged_book("chapters", "Laptop").tree.filter(it => not it.starts_with("f.md"))
  expect picked.given_up == ["drafts/f.md deleted from Shared drive", gives_up_e, gives_up_d]

  select(tab, "right", "drafts/f.md")
  choose(tab, "Keep it under chapters/")
  expect preview(tab) == merged_book("chapters", "Laptop")
}

test "with no winning folder, the newer side still gives its own path" {
  tab = open_with(laptop, drive)
  if each(false, true) { choose(tab, "Keep both") }
  tab.click("Pick the newer side for 2 files")
  select(tab, "right", "drafts/e.md")
  expect tab.texts(css(".option[aria-pressed=true] strong")) == ["Shared drive wins"]
  expect row(tab, "drafts/e.md") == ["e.md", "moved, newer"]
}

test "picking the newer side skips the files that follow a merge" {
  tab = open_merged(left: "{laptop}\n{listing("x 1")}", right: "{drive}\n{listing("x 2 later")}")
  expect not tab.has_text(css("aside"), "Pick the newer side")
  merge(tab, "Laptop")
  expect tab.is_visible("Pick the newer side for 3 files")

  select(tab, "left", "chapters/")
  merge(tab, "Laptop")
  expect not tab.has_text(css("aside"), "Pick the newer side")
  tab.click("Back to everything")
  expect tab.is_visible("Pick the newer side for 1 file")
}
