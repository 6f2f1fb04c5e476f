import test_tabs { BrowserTab, css, open_tab }
import ./visits {
  changed_names, open_with, reject_guess, relist, restore_guess, select, steps_shown,
}

with test_tabs

const notes = "notes.txt 5 2026-12-01 09:00Z"
const laptop = "plan.txt 12 2026-12-02 10:00Z\n{notes}"
const drive = "plan.txt 10 2026-12-01 10:00Z\n{notes}"
const copy_plan = "Copy a file from Laptop over the one on Shared drive plan.txt"

test "a choice to keep a file doesn't become its deletion" {
  tab = open_with(laptop, drive)
  tab.click("Laptop wins plan.txt")
  relist(tab, "left", notes)
  expect steps_shown(tab) == [] and changed_names(tab) == ["plan.txt"]
  tab.reload()
  expect steps_shown(tab) == [] and tab.is_visible("0 of 1 difference settled")
  expect tab.texts(css(".entry .tag")) == ["only here", "changed since you chose"]
  relist(tab, "left", laptop)
  expect steps_shown(tab) == [copy_plan] and changed_names(tab) == []
}

fn open_with_exception() -> BrowserTab {
  tab = open_with(laptop, drive)
  tab.click("Shared drive wins everything")
  tab.click("Laptop wins plan.txt")
  tab
}

test "a file that has changed doesn't follow its folder, and can be chosen again" {
  tab = open_with_exception()
  relist(tab, "left", laptop.replace(" 12 ", " 14 "))
  expect tab.is_visible("0 of 1 difference settled") and steps_shown(tab) == []
  tab.click("Laptop wins plan.txt")
  expect steps_shown(tab) == [copy_plan]
  tab.click("Undo")
  expect steps_shown(tab) == []
}

test "choices on folders and on unchanged files outlast a new listing" {
  tab = open_with_exception()
  relist(tab, "right", "{drive}\nnew.txt 7 2026-12-03 08:00Z")
  expect steps_shown(tab) == ["Copy a file from Shared drive to Laptop new.txt", copy_plan]
  expect changed_names(tab) == [] and tab.count(css(".alert")) == 0
}

test "a listing that's changed in one tab suspends a choice that was made in another" {
  first = open_with_exception()
  relist(open_tab("/"), "left", notes)
  expect steps_shown(first) == []
}

test "a choice goes by its files' own dates, however the other listing rounds them" {
  tab = open_with("a 1 2026-12-01 09:30:15", "b 2 2026-12-01 09:30:15")
  tab.click("Shared drive wins a")
  relist(tab, "right", "b 2 2026-12-01")
  expect steps_shown(tab) == ["Delete a file on Laptop a"]
  relist(tab, "left", "a 1 2026-12-01 17:00:00")
  expect steps_shown(tab) == []
}

test "a choice on a guess still counts once she has rejected and restored it" {
  tab = open_with("new 1 2026-12-01\n{notes}", "old 1 2026-12-01\n{notes}")
  tab.click("Laptop wins new")
  reject_guess(tab, "new")
  expect steps_shown(tab) == ["Copy a file from Laptop to Shared drive new"]
  restore_guess(tab)
  expect steps_shown(tab) == ["Rename a file on Shared drive old → new"]
  relist(tab, "right", notes)
  expect steps_shown(tab) == []
}

test "a ticked file that turns up on the other side instead doesn't follow its folder" {
  tab = open_with(laptop, notes)
  tab.click("Laptop wins plan.txt")
  tab.click("Laptop wins everything")
  relist(tab, "left", notes)
  relist(tab, "right", laptop)
  expect steps_shown(tab) == []
}

test "Compare counts the differences that have changed, until their choices are cleared" {
  set_time_limit(120s)
  listing = "a 1 2026-12-01 09:00\nb 2 2026-12-01 09:00\nc 3 2026-12-01 09:00"
  tab = open_with(listing, listing.replace("09:", "10:"))
  tab.click("Pick the newer side for 3 files")
  relist(tab, "left", "a 1 2026-12-01 11:00\nb 2 2026-12-01 11:00\nc 3 2026-12-01 10:00")
  tab.click("Show identical files")
  expect changed_names(tab) == ["a", "a", "b", "b"]
  expect tab.texts(css(".alert"))
    == ["2 files changed since you chose, and will be left alone until you choose again."]
  expect tab.texts(css(".subject > button")) == ["Clear the exceptions for 2 files"]

  tab.click("Laptop wins everything")
  select(tab, "left", "a")
  tab.click("Clear the choice")
  expect tab.is_visible("This follows your choice for everything.")
  expect changed_names(tab) == ["b", "b"]
  tab.click("Back to everything")
  tab.click("Clear the exceptions for 1 file")
  expect tab.is_visible("2 of 2 differences settled") and tab.count(css(".alert")) == 0
}

test "a choice of a name doesn't become a replacement when dates get compared more exactly" {
  tab = open_with("new/a 1 2026-12-01 15:00", "old/a 1 2026-12-01")
  tab.click("Laptop wins new/a")
  expect steps_shown(tab) == ["Rename a folder on Shared drive old/ → new/ 1 file, 1 B."]
  relist(tab, "right", "old/a 1 2026-12-01\nb 2 2026-12-01 09:30")
  expect steps_shown(tab) == [] and changed_names(tab) == ["a", "a"]
}

test "a choice that she cleared doesn't come back with a file that was missing then" {
  set_time_limit(120s)
  tab = open_with(laptop, drive)
  tab.click("Laptop wins plan.txt")
  relist(tab, "left", notes)
  if each(false, true) { select(tab, "right", "plan.txt") }
  tab.click(css("button", showing: "Clear the"))
  relist(tab, "left", laptop)
  expect steps_shown(tab) == [] and changed_names(tab) == []
}
