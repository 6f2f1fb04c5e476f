import test_tabs { css, open_tab }
import ../visits { listing_field, open_empty, select }

with test_tabs

test "a folder's winner settles all that's in it, but not a file with a choice of its own" {
  tab = open_tab("/")
  tab.type("Find a file", "chapters")
  tab.click("Shared drive wins chapters/04-ferries.md")
  tab.click("Laptop wins chapters/")
  expect tab.texts(css(".left .fate")) == ["to delete"]
  expect tab.texts(css(".right .fate")) == ["to replace", "to rename"]
  expect tab.texts(css(".arriving")) == ["03-lighthouse.md"]
  expect tab.is_visible("3 of 15 differences settled")
}

test "a choice on a moved folder shows at both of its names" {
  tab = open_tab("/")
  tab.type("Find a file", "photos")
  tab.click("Laptop wins media/photos/")
  expect tab.attribute("Laptop wins photos/", "aria-pressed") == "true"
  expect tab.attribute("Shared drive wins photos/", "aria-pressed") == "false"
}

test "a choice can be taken back, undone and redone, and outlasts a reload" {
  tab = open_tab("/")
  tab.click("Laptop wins everything")
  tab.click("Laptop wins everything")
  expect tab.is_visible("0 of 15 differences settled")
  tab.click("Undo")
  tab.click("Undo")
  expect tab.is_disabled("Undo")
  tab.click("Redo")
  tab.reload()
  expect tab.is_visible("15 of 15 differences settled")
}

test "Undo can't erase what was chosen in another tab" {
  first = open_tab("/")
  second = open_tab("/")
  first.click("Laptop wins admin/")
  second.click("Laptop wins chapters/")
  expect first.is_visible("4 of 15 differences settled") and first.is_disabled("Undo")
}

// The drive's p/ has moved on the laptop, which has since put something new in p/.
test "an exception for a moved folder leaves alone what else is under its old name" {
  moved = each("p/2026/", "archive/")
  tab = open_empty()
  tab.paste(listing_field("left"), "{moved}a 1 2026-01-01\np/new 3 2026-01-01")
  tab.paste(listing_field("right"), "p/a 1 2026-01-01")
  tab.click("Compare")
  tab.click("Laptop wins p/")
  tab.click("Shared drive wins {moved}")
  select(tab, "left", moved)
  expect tab.is_visible("One of the two names has other files too, so choose for each.")
  tab.click("Final tree")
  expect tab.texts(css(".losses li")) == [] and tab.is_visible("from Laptop")
}
