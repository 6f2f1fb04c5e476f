import test_tabs { BrowserTab, css, open_blank_tab }
import ./visits { open_with, relist, steps_shown }

with test_tabs

const notes = "notes.txt 5 2026-12-01 09:00Z"
const laptop = "plan.txt 12 2026-12-02 10:00Z\n{notes}"
const drive = "plan.txt 10 2026-12-01 10:00Z\n{notes}"
const copy_plan = "Copy a file from Laptop over the one on Shared drive plan.txt"

test "a choice to keep a file doesn't become its deletion" {
  tab = open_with(laptop, drive)
  tab.click("Laptop wins plan.txt")
  relist(tab, "left", notes)
  expect steps_shown(tab) == []
  tab.reload()
  expect steps_shown(tab) == []
  relist(tab, "left", laptop)
  expect steps_shown(tab) == [copy_plan]
}

// The page saved this before choices knew their files. The drive wins everything but plan.txt, and
// the first of two steps is ticked.
fn open_earlier_work() -> BrowserTab {
  listings = `{"left":"plan.txt 12 2026-12-01 09:30\nnew.txt 1 2026-12-01 09:30",`
    + `"right":"plan.txt 10 2026-12-01 13:00Z"}`
  decisions = `{"choices":{"on_files":[[{"side":"left","path":"plan.txt"},{"wins":"left"}],`
    + `[{"side":"right","path":"plan.txt"},{"wins":"left"}]],`
    + `"on_folders":{"":{"wins":"right"}}},"rejected":[],"casing":"ignored"}`
  tab = open_blank_tab()
  tab.store(:local, "listings", listings)
  tab.store(:local, "decisions", decisions)
  tab.store(:local, "ticks", `{"count":1,"fingerprint":515274996}`)
  tab.visit("/")
  tab
}

test "work that was saved earlier opens with its choices and its ticks" {
  tab = open_earlier_work()
  expect tab.is_visible("1 of 2 steps done")
  expect tab.texts(css(".wording strong"))
    == ["Copy a file from Laptop over the one on Shared drive", "Delete a file on Laptop"]
}
