import test_tabs { css }
import ./visits { open_with, relist, steps_shown }

with test_tabs

const notes = "notes.txt 5 2026-12-01 09:00Z"
const laptop = "plan.txt 12 2026-12-02 10:00Z\n{notes}"
const drive = "plan.txt 10 2026-12-01 10:00Z\n{notes}"
const copy_plan = "Copy a file from Laptop over the one on Shared drive plan.txt"

test "a choice to keep a file doesn't become its deletion" {
  tab = open_with(laptop, drive)
  tab.click("Laptop wins plan.txt")
  relist(tab, "left", notes)
  expect steps_shown(tab) == []
  tab.reload()
  expect steps_shown(tab) == []
  relist(tab, "left", laptop)
  expect steps_shown(tab) == [copy_plan]
}
