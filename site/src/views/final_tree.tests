import test_tabs { css, open_tab }

with test_tabs

test "the final tree has the winners, and the losers are listed beside it" {
  tab = open_tab("/")
  tab.resize(1400, 1000)
  tab.click("Laptop wins everything")
  tab.click("Shared drive wins chapters/")
  tab.click("Laptop wins chapters/04-ferries.md")
  tab.click("Final tree")
  expect tab.texts(css(".final .name")) == [
    "admin", "contract.pdf", "chapters", "01-arrival.md", "02-harbor.md", "03-untitled.md",
    "04-ferries.md", "cover", "back.jpg", "front.jpg", "media", "photos", "boats.jpg", "market.jpg",
    "pier.jpg", "notes", "todo.txt", "budget.xlsx", "README.md",
  ]
  expect tab.texts(css(".final .tag"))[..4]
    == ["as on Laptop", "from Shared drive", "as on Shared drive", "from Laptop"]
  expect tab.is_visible("Both folders will have 13 files, 16.9 MB")
  expect tab.texts(css(".losses li > *")) == [
    "budget.xlsx",
    "replaced by an older version on Shared drive",
    "chapters/02-harbor.md",
    "replaced by an older version on Laptop",
    "Readme.md",
    "deleted from Shared drive",
    "notes/interview.txt",
    "deleted from Shared drive",
    "old-drafts/outline.md",
    "deleted from Shared drive",
    "old-drafts/pitch.md",
    "deleted from Shared drive",
    "photos/pier.jpg",
    "replaced on Shared drive",
  ]
}

test "with no choices, only the identical files are shared" {
  tab = open_tab("/")
  tab.click("Final tree")
  expect tab.is_visible("Both folders will have 2 files, 14.8 kB")
  expect tab.is_visible("15 differences have no winner yet, and will be left alone.")
}

test "keeping both loses nothing, and a collision stays flagged whatever the disks do" {
  tab = open_tab("/")
  tab.click(css(".option.both"))
  tab.click("Final tree")
  expect tab.is_visible("Nothing is deleted or replaced.")
  expect tab.texts(css(".new-names li span")).has("Readme (Shared drive).md")
  tab.click("Both of my disks tell capitals apart")
  expect not tab.texts(css(".new-names li span")).has("Readme (Shared drive).md")
  expect tab.is_visible("README.md and Readme.md")
}
