import test_tabs { BrowserTab, css, open_tab }
import ./visits {
  changed_names, open_with, reject_guess, relist, restore_guess, select, steps_shown, untick_last,
}

with test_tabs

const notes = "notes.txt 5 2026-12-01 09:00Z"
const laptop = "plan.txt 12 2026-12-02 10:00Z\n{notes}"
const drive = "plan.txt 10 2026-12-01 10:00Z\n{notes}"
const copy_plan = "Copy a file from Laptop over the one on Shared drive plan.txt"

test "a choice to keep a file doesn't become its deletion" {
  tab = open_with(laptop, drive)
  tab.click("Laptop wins plan.txt")
  relist(tab, "left", notes)
  expect steps_shown(tab) == [] and changed_names(tab) == ["plan.txt"]
  tab.reload()
  expect steps_shown(tab) == [] and tab.is_visible("0 of 1 difference settled")
  expect tab.texts(css(".entry .tag")) == ["only here", "changed since you chose"]
  relist(tab, "left", laptop)
  expect steps_shown(tab) == [copy_plan] and changed_names(tab) == []
}

// The page saved this before choices knew their files. The drive wins everything but plan.txt, and
// the first of two steps is ticked.
fn open_earlier_work() -> BrowserTab {
  decisions = `{"choices":{"on_files":[[{"side":"left","path":"plan.txt"},{"wins":"left"}],`
    + `[{"side":"right","path":"plan.txt"},{"wins":"left"}]],`
    + `"on_folders":{"":{"wins":"right"}}},"rejected":[],"casing":"ignored"}`
  open_with(
    "plan.txt 12 2026-12-01 09:30\nnew.txt 1 2026-12-01 09:30",
    "plan.txt 10 2026-12-01 13:00Z",
    saved: [("decisions", decisions), ("ticks", `{"count":1,"fingerprint":515274996}`)],
  )
}

test "work that was saved earlier opens with its choices and its ticks" {
  tab = open_earlier_work()
  expect tab.is_visible("1 of 2 steps done")
  expect tab.texts(css(".wording strong"))
    == ["Copy a file from Laptop over the one on Shared drive", "Delete a file on Laptop"]
}

test "a choice that was saved earlier doesn't outlast its files, even if it can't be saved again" {
  set_time_limit(120s)
  tab = open_earlier_work()
  earlier = tab.stored(:local, "decisions") else ""
  untick_last(tab)
  relist(tab, "left", "new.txt 1 2026-12-01 09:30")
  if each(false, true) { tab.store(:local, "decisions", earlier) }
  tab.reload()
  expect steps_shown(tab) == ["Delete a file on Laptop new.txt"]
}

test "a choice that was saved earlier outlasts a change to other files" {
  tab = open_earlier_work()
  untick_last(tab)
  relist(tab, "left", "plan.txt 12 2026-12-01 09:30")
  tab.reload()
  expect steps_shown(tab) is [step] and step.starts_with(copy_plan)
}

// The page saved this before it could merge. Laptop wins everything, she has picked the newer side
// of c, which moved, and the first step is ticked.
test "a newer side that was picked before there were merges keeps its own path" {
  (early, late) = ("2026-11-01T10:00:00.000Z", "2026-12-01T10:00:00.000Z")
  tab = open_with(
    "new/a 1 {early}\nnew/b 2 {early}\nnew/c 3 {early}",
    "old/a 1 {early}\nold/b 2 {early}\nold/c 4 {late}\nold/d 5 {late}",
  )

  left_c = `"left":{"path":"new/c","size":3,"modified":"2026-11-01T10:00:00.000Z"},`
  right_c = `"right":{"path":"old/c","size":4,"modified":"2026-12-01T10:00:00.000Z"},`
  right_d = `"right":{"path":"old/d","size":5,"modified":"2026-12-01T10:00:00.000Z"},`
  flags = `"were_alike":false,"is_parted":false}]`
  decisions = `{"choices":{"on_files":[[{"side":"left","path":"new/c"},{"wins":"right"}],`
    + `[{"side":"right","path":"old/c"},{"wins":"right"}],`
    + `[{"side":"right","path":"old/d"},{"wins":"right"}]],"made_on":[`
    + `[{"side":"left","path":"new/c"},{"side":"left","root":"",`
    + left_c
    + right_c
    + flags
    + `,[{"side":"right","path":"old/c"},{"side":"right","root":"",`
    + left_c
    + right_c
    + flags
    + `,[{"side":"right","path":"old/d"},{"side":"right","root":"",`
    + right_d
    + flags
    + `],"on_folders":{"":{"wins":"left"}}},"rejected":[],"casing":"ignored"}`
  tab.store(:local, "decisions", decisions)
  tab.store(:local, "ticks", `{"count":1,"fingerprint":2284164858}`)
  tab.reload()
  expect tab.is_visible("1 of 5 steps done")
  expect tab.texts(css(".route"))
    == ["new/c → old/c", "old/a → new/a", "old/b → new/b", "old/c", "old/d"]
}

fn open_with_exception() -> BrowserTab {
  tab = open_with(laptop, drive)
  tab.click("Shared drive wins everything")
  tab.click("Laptop wins plan.txt")
  tab
}

test "a file that has changed doesn't follow its folder, and can be chosen again" {
  tab = open_with_exception()
  relist(tab, "left", laptop.replace(" 12 ", " 14 "))
  expect tab.is_visible("0 of 1 difference settled") and steps_shown(tab) == []
  tab.click("Laptop wins plan.txt")
  expect steps_shown(tab) == [copy_plan]
  tab.click("Undo")
  expect steps_shown(tab) == []
}

test "choices on folders and on unchanged files outlast a new listing" {
  tab = open_with_exception()
  relist(tab, "right", "{drive}\nnew.txt 7 2026-12-03 08:00Z")
  expect steps_shown(tab) == ["Copy a file from Shared drive to Laptop new.txt", copy_plan]
  expect changed_names(tab) == [] and tab.count(css(".alert")) == 0
}

test "a listing that's changed in one tab suspends a choice that was made in another" {
  first = open_with_exception()
  relist(open_tab("/"), "left", notes)
  expect steps_shown(first) == []
}

test "a choice goes by its files' own dates, however the other listing rounds them" {
  tab = open_with("a 1 2026-12-01 09:30:15", "b 2 2026-12-01 09:30:15")
  tab.click("Shared drive wins a")
  relist(tab, "right", "b 2 2026-12-01")
  expect steps_shown(tab) == ["Delete a file on Laptop a"]
  relist(tab, "left", "a 1 2026-12-01 17:00:00")
  expect steps_shown(tab) == []
}

test "a choice on a guess still counts once she has rejected and restored it" {
  tab = open_with("new 1 2026-12-01\n{notes}", "old 1 2026-12-01\n{notes}")
  tab.click("Laptop wins new")
  reject_guess(tab, "new")
  expect steps_shown(tab) == ["Copy a file from Laptop to Shared drive new"]
  restore_guess(tab)
  expect steps_shown(tab) == ["Rename a file on Shared drive old → new"]
  relist(tab, "right", notes)
  expect steps_shown(tab) == []
}

test "a ticked file that turns up on the other side instead doesn't follow its folder" {
  tab = open_with(laptop, notes)
  tab.click("Laptop wins plan.txt")
  tab.click("Laptop wins everything")
  relist(tab, "left", notes)
  relist(tab, "right", laptop)
  expect steps_shown(tab) == []
}

test "Compare counts the differences that have changed, until their choices are cleared" {
  set_time_limit(120s)
  listing = "a 1 2026-12-01 09:00\nb 2 2026-12-01 09:00\nc 3 2026-12-01 09:00"
  tab = open_with(listing, listing.replace("09:", "10:"))
  tab.click("Pick the newer side for 3 files")
  relist(tab, "left", "a 1 2026-12-01 11:00\nb 2 2026-12-01 11:00\nc 3 2026-12-01 10:00")
  tab.click("Show identical files")
  expect changed_names(tab) == ["a", "a", "b", "b"]
  expect tab.texts(css(".alert"))
    == ["2 files changed since you chose, and will be left alone until you choose again."]
  expect tab.texts(css(".subject > button")) == ["Clear the exceptions for 2 files"]

  tab.click("Laptop wins everything")
  select(tab, "left", "a")
  tab.click("Clear the choice")
  expect tab.is_visible("This follows your choice for everything.")
  expect changed_names(tab) == ["b", "b"]
  tab.click("Back to everything")
  tab.click("Clear the exceptions for 1 file")
  expect tab.is_visible("2 of 2 differences settled") and tab.count(css(".alert")) == 0
}

test "a choice of a name doesn't become a replacement when dates get compared more exactly" {
  tab = open_with("new/a 1 2026-12-01 15:00", "old/a 1 2026-12-01")
  tab.click("Laptop wins new/a")
  expect steps_shown(tab) == ["Rename a folder on Shared drive old/ → new/ 1 file, 1 B."]
  relist(tab, "right", "old/a 1 2026-12-01\nb 2 2026-12-01 09:30")
  expect steps_shown(tab) == [] and changed_names(tab) == ["a", "a"]
}

test "a choice that she cleared doesn't come back with a file that was missing then" {
  set_time_limit(120s)
  tab = open_with(laptop, drive)
  tab.click("Laptop wins plan.txt")
  relist(tab, "left", notes)
  if each(false, true) { select(tab, "right", "plan.txt") }
  tab.click(css("button", showing: "Clear the"))
  relist(tab, "left", laptop)
  expect steps_shown(tab) == [] and changed_names(tab) == []
}
