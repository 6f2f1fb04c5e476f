import test_tabs { BrowserTab, css, open_tab }
import ../visits { choose, given_up, restore_guess, select }

with test_tabs

// A row is only drawn while it's in view, so this narrows the example's trees down first.
fn find_and_select(tab: BrowserTab, path: Str) {
  tab.type("Find a file", path)
  select(tab, "left", path)
}

test "a file's details give both versions, and say what each choice would do" {
  tab = open_tab("/")
  find_and_select(tab, "budget.xlsx")
  expect tab.texts(css(".version small"))
    == ["18,220 bytes · 2026-11-03 16:45", "19,476 bytes · 2026-12-15 10:32"]
  find_and_select(tab, "notes/interview.txt")
  expect tab.texts(css(".option small"))[..2]
    == ["It's deleted from Shared drive.", "It's copied to Laptop."]
}

test "a wrong guess can be rejected, and restored" {
  tab = open_tab("/")
  find_and_select(tab, "admin/contract.pdf")
  tab.click("They're different files")
  expect tab.texts(css(".entry .tag")) == ["only here"]
  expect tab.is_visible("0 of 16 differences settled")
  restore_guess(tab)
  expect tab.texts(css(".entry .tag")) == ["moved", "moved"]
}

test "a folder's exceptions are counted, and cleared without touching others" {
  tab = open_tab("/")
  tab.click("Laptop wins admin/contract.pdf")
  tab.click("Laptop wins chapters/")
  tab.click("Shared drive wins chapters/02-harbor.md")
  find_and_select(tab, "chapters/")
  tab.click("Clear the exceptions for 1 file")
  find_and_select(tab, "chapters/02-harbor.md")
  expect tab.is_visible("This follows your choice for chapters/")
  expect tab.is_visible("4 of 15 differences settled")
}

test "every difference can be settled by going from one undecided file to the next" {
  set_time_limit(120s)
  tab = open_tab("/")
  for _ in 0..15 {
    tab.click("Go to an undecided file")
    tab.click(css(".subject:nth-child(1 of .subject:not(:has(.applies))) .option.both"))
  }

  expect tab.is_visible("15 of 15 differences settled")
    and not tab.is_visible("Go to an undecided file")
}

test "the keyboard selects a row" {
  tab = open_tab("/")
  tab.press_in(css("[role=tree]"), "down")
  tab.press("enter")
  expect tab.texts(css("aside h2")) == ["contract.pdf"]
}

test "the newer side can be picked for every edited file that has no choice of its own" {
  tab = open_tab("/")
  tab.click("Shared drive wins chapters/02-harbor.md")
  tab.click("Pick the newer side for 2 files")
  tab.click("Final tree")
  expect tab.texts(css(".losses li > *")) == [
    "chapters/02-harbor.md",
    "Laptop's version is replaced by Shared drive's older one",
    "budget.xlsx",
    "Laptop's version is replaced by Shared drive's",
    "photos/pier.jpg",
    "Shared drive's version is replaced by Laptop's",
  ]
}

test "clearing an exception for a moved folder has its files follow the outer choice" {
  tab = open_tab("/")
  find_and_select(tab, "media/")
  tab.click("Laptop wins media/")
  tab.click("Shared drive wins media/photos/")
  tab.click("Clear the exceptions for 3 files")
  find_and_select(tab, "media/photos/pier.jpg")
  expect tab.texts(css(".ruling")) == ["This follows your choice for media/"]
}

test "picking the newer side leaves an exception further down as it is" {
  tab = open_tab("/")
  tab.click("Shared drive wins chapters/")
  tab.click(css("button", showing: "Pick the newer side"))
  expect given_up(tab) == [
    "chapters/02-harbor.md Laptop's version is replaced by Shared drive's older one",
    "chapters/04-ferries.md deleted from Laptop",
    "budget.xlsx Laptop's version is replaced by Shared drive's",
    "photos/pier.jpg Shared drive's version is replaced by Laptop's",
  ]
}

test "rejecting a guess doesn't turn her choice of a name into a deletion" {
  tab = open_tab("/")
  find_and_select(tab, "admin/contract.pdf")
  tab.click("Laptop wins admin/contract.pdf")
  tab.click("They're different files")
  tab.click("Final tree")
  expect tab.texts(css(".losses li")) == [] and tab.is_visible("from Laptop")
}

test "under Keep both, a rejected guess keeps both files, whatever she had chosen for it" {
  set_time_limit(120s)
  tab = open_tab("/")
  choose(tab, "Keep both")
  (path, differences) = each(
    ("chapters/03-lighthouse.md", 16),
    ("media/photos/boats.jpg", 17),
    ("media/photos/pier.jpg", 16),
  )

  // Without boats.jpg the folder hasn't moved, so this pair comes apart too.
  if path.ends_with("boats.jpg") {
    find_and_select(tab, "media/photos/pier.jpg")
    tab.click(css(".option.left"))
  }

  find_and_select(tab, path)
  tab.click(css(each(".option.left", ".option.right", ".option.both")))
  tab.click("They're different files")
  expect tab.is_visible("{differences} of {differences} differences settled")
  expect given_up(tab) == []
}
