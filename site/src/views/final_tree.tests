import json
import test_tabs { BrowserTab, css, open_tab }
import ../by_hand { Gone, titles }
import ../rules/samples { Sample }
import ../rules/sides { Side, Sided }
import ../saved_work
import ../session { Decisions }
import ../visits { choose, click_each, listing, open_with, steps_shown }

with test_tabs

test "the final tree has the winners, and the losers are listed beside it" {
  tab = open_tab("/")
  tab.resize(1400, 1000)
  tab.click("Laptop wins everything")
  tab.click("Shared drive wins chapters/")
  tab.click("Laptop wins chapters/04-ferries.md")
  tab.click("Final tree")
  expect tab.texts(css(".final .name")) == [
    "admin", "contract.pdf", "chapters", "01-arrival.md", "02-harbor.md", "03-untitled.md",
    "04-ferries.md", "cover", "back.jpg", "front.jpg", "media", "photos", "boats.jpg", "market.jpg",
    "pier.jpg", "notes", "todo.txt", "budget.xlsx", "README.md",
  ]
  expect tab.texts(css(".final .tag"))[..4]
    == ["as on Laptop", "from Shared drive", "as on Shared drive", "from Laptop"]
  expect tab.is_visible("Both folders will have 13 files, 16.9 MB")
  expect tab.texts(css(".losses li > *")) == [
    "budget.xlsx",
    "Shared drive's version is replaced by Laptop's older one",
    "chapters/02-harbor.md",
    "Laptop's version is replaced by Shared drive's older one",
    "Readme.md",
    "deleted from Shared drive",
    "notes/interview.txt",
    "deleted from Shared drive",
    "old-drafts/outline.md",
    "deleted from Shared drive",
    "old-drafts/pitch.md",
    "deleted from Shared drive",
    "photos/pier.jpg",
    "Shared drive's version is replaced by Laptop's",
  ]
}

test "with no choices, only the identical files are shared" {
  tab = open_tab("/")
  tab.click("Final tree")
  expect tab.is_visible("Both folders will have 2 files, 14.8 kB")
  expect tab.is_visible("15 differences have no winner yet, and will be left alone.")
}

test "keeping both loses nothing, and a collision stays flagged whatever the disks do" {
  tab = open_tab("/")
  choose(tab, "Keep both")
  tab.click("Final tree")
  expect tab.is_visible("Nothing is deleted or replaced.")
  expect tab.texts(css(".new-names li span")).has("Readme (Shared drive).md")
  tab.click("Both of my disks tell capitals apart")
  expect not tab.texts(css(".new-names li span")).has("Readme (Shared drive).md")
  expect tab.is_visible("README.md and Readme.md")
}

test "Undo on Compare takes back what she said of her disks, and no more" {
  set_time_limit(120s)
  tab = open_with(listing("k 1, README 10 later"), listing("k 1, Readme 20"))
  choose(tab, "Keep both")
  click_each(tab, ["Final tree", "Both of my disks tell capitals apart"])
  copy_readme = "Copy a file from Laptop to Shared drive README"
  expect steps_shown(tab) == ["Copy a file from Shared drive to Laptop Readme", copy_readme]
  tab.click("Undo")
  expect tab.texts(css(".option[aria-pressed=true] strong")) == ["Keep both"]
  expect steps_shown(tab) == [
    "Rename a file on Shared drive Readme → Readme (Shared drive)",
    "Copy a file from Shared drive to Laptop Readme (Shared drive)",
    copy_readme,
  ]
}

fn open_sample(sample: Sample) -> BrowserTab {
  texts = Sided.by(side => {
    sample.files.at(side).map((path, stamp) => "{path}\t{stamp.size}\t{stamp.modified}").join("\n")
  })

  decided = Decisions { choices: sample.choices, casing: sample.settled.casing }
  decisions = json.encode(saved_work.pack(decided))
  open_with(texts.left, texts.right, saved: [("decisions", decisions)], height: 3000)
}

// The tag of each file in the tree that's drawn, by its path.
fn drawn_tree(tab: BrowserTab) -> Map<Text, Text> {
  entries = tab.texts(css(".final .entry"))
  var tags = Map<Text, Text>(), parts = List<Text>()
  for index, name in tab.texts(css(".final .name")) {
    row = css(".final :nth-child({index + 1} of [role=treeitem])")
    level = tab.attribute(row, "aria-level")?.to_int() else panic("a row has a level")
    parts.truncate(level - 1)
    parts.push(name)
    if tab.attribute(row, "aria-expanded") is none {
      tags[parts.join("/")] = entries[index].trim_prefix(name).trim_prefix(" Aa").trim()
    }
  }

  tags
}

fn in_words(gone: Gone) -> Text {
  winner = gone.replaced_by else return "deleted from {titles.at(gone.side)}"
  how = if winner.modified < gone.stamp.modified { " older one" } else { "" }
  "{titles.at(gone.side)}'s version is replaced by {titles.at(gone.side.other())}'s{how}"
}

fn without_number(row: Str) -> Text {
  if row.starts_with("[ ] ") { row.cut_text(". ").1 else "" } else { row.trim() }
}

// In this test a file is known by its stamp, so no two on one side may share one.
fn is_worth_drawing(sample: Sample) -> Bool {
  sample.steps.size >= 4
    and not preview.losses(sample.settled).is_empty()
    and Side.all.all(side => {
      files = sample.files.at(side)
      not files.is_empty() and Set.of(files.values()).size == files.size
    })
}

test "what's drawn is what she gets by following the checklist that the page gives her" {
  set_time_limit(120s)
  all = samples.generate(u32(each(1..=8)), 20)
  sample = all.first_where(it => is_worth_drawing(it)) else panic("no sample will do")
  tab = open_sample(sample)
  tab.click("Checklist")
  tab.click("Copy")
  copied = tab.copied() else ""
  rows = (copied.cut_text("\n\n").1 else "").lines()
  expect tab.texts(css(".wording > *"))
    == rows.filter(row => row != "").map(row => without_number(row))

  var disks = copy sample.disks
  gone = by_hand.follow(edit disks, copied)
  after = Sided.by(side => disks.at(side).files())

  tab.click("Final tree")
  tree = drawn_tree(tab)
  expect Set.of(tree.keys()) == Set.of(after.left.keys() + after.right.keys())
  for path, tag in tree {
    expect tag == "undecided" or after.left[path] == after.right[path]
    for side in Side.all.filter(it => tag.ends_with(titles.at(it))) {
      expect sample.files.at(side).values().has(after.left[path])
    }
  }

  shared = after.left.filter((path, stamp) => after.right.get(path) == stamp).values()
  total = "{shared.size.with_noun("file", "files")}, {shared.sum(it => it.size)} B"
  expect tab.is_visible("Both folders will have {total}")

  lost = gone.flat_map(it => {
    listed = sample.files.at(it.side).filter((_, stamp) => stamp == it.stamp)
    listed.map((path, _) => "{path} {in_words(it)}")
  })

  expect tab.texts(css(".losses li")).sorted() == lost.sorted()
}
