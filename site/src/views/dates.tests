// What the screens make of dates that have no time zone, or no time.
import test_tabs { css }
import ../visits { open_with, steps_shown }

with test_tabs

const laptop =
  "plan.txt 12 2026-12-01 09:30\nedge.txt 3 2026-10-01 09:30\nold.txt 7 2026-11-01 09:30"

const drive =
  "plan.txt 10 2026-12-01 13:00Z\nedge.txt 4 2026-10-02 09:30Z\nold.txt 8 2026-11-02 09:31Z"

test "if just one version has a time zone, it takes over 24 hours to be newer" {
  tab = open_with(laptop, drive)
  expect tab.texts(css(".right .name")) == ["edge.txt", "old.txt", "plan.txt"]
  expect tab.texts(css(".right .tag")) == ["size differs", "newer", "size differs"]
  expect tab.texts(css(".left .tag")) == ["size differs", "older", "size differs"]
  tab.click("Pick the newer side for 1 file")
  expect steps_shown(tab) == ["Copy a file from Shared drive over the one on Laptop old.txt"]
}
