// What the screens make of dates that have no time zone, or no time.
import test_tabs { BrowserTab, css }
import ../visits { merge, open_with, select, steps_shown }

with test_tabs

const laptop =
  "plan.txt 12 2026-12-01 09:30\nedge.txt 3 2026-10-01 09:30\n" + "old.txt 7 2026-11-01 09:30"

const drive =
  "plan.txt 10 2026-12-01 13:00Z\nedge.txt 4 2026-10-02 09:30Z\n" + "old.txt 8 2026-11-02 09:31Z"

// Compare and Checklist have to give the same ones.
fn warnings(tab: BrowserTab) -> List<Text> {
  on_compare = tab.texts(css(".alert"))
  tab.click("Checklist")
  expect tab.texts(css(".alert")).filter(it => not it.contains("no winner yet")) == on_compare
  tab.click("Compare")
  on_compare
}

test "if just one version has a time zone, it takes over 24 hours to be newer" {
  tab = open_with(laptop, drive)
  expect tab.texts(css(".right .name")) == ["edge.txt", "old.txt", "plan.txt"]
  expect tab.texts(css(".right .tag")) == ["size differs", "newer", "size differs"]
  expect tab.texts(css(".left .tag")) == ["size differs", "older", "size differs"]
  tab.click("Pick the newer side for 1 file")
  expect steps_shown(tab) == ["Copy a file from Shared drive over the one on Laptop old.txt"]
}

test "with a time zone on every line or on none, any later date is newer" {
  zone = each("Z", "")
  tab = open_with(laptop.replace(":30", ":30{zone}"), drive.replace("Z", zone))
  expect warnings(tab) == []
  tab.click("Pick the newer side for 3 files")
  expect steps_shown(tab) == ["edge", "old", "plan"].map(name => {
    "Copy a file from Shared drive over the one on Laptop {name}.txt"
  })
}

test "no screen calls a version newer or older if a time zone could reverse that" {
  tab = open_with(laptop, drive.replace(" 10 ", " 12 "))
  tab.click("Laptop wins everything")
  select(tab, "left", "plan.txt")
  expect tab.texts(css(".version .tag")) == ["date differs", "date differs"]
  tab.click("Final tree")
  expect tab.texts(css(".losses li")) == [
    "old.txt Shared drive's version is replaced by Laptop's older one",
    "edge.txt Shared drive's version is replaced by Laptop's",
    "plan.txt Shared drive's version is replaced by Laptop's",
  ]
  tab.click("Checklist")
  expect tab.texts(css(".wording > :not(strong)"))
    == ["edge.txt", "old.txt", "The version that's replaced is the newer one.", "plan.txt"]
}

test "a date with no time may stand for the end of its day" {
  tab = open_with(
    "a 1 2026-12-01\nb 3 2026-12-01\nc 5 2026-12-01 09:30",
    "a 2 2026-12-02 01:00Z\nb 4 2026-12-03 00:00Z",
  )
  expect tab.texts(css(".right .tag")) == ["size differs", "newer"]
}

test "a date with no time is neither newer nor older than a time on that day" {
  set_time_limit(120s)
  both = "n 1 2026-11-01 08:00"
  tab = open_with(
    "{both}\nplan.txt 12 2026-12-01\nold.txt 3 2026-11-30",
    "{both}\nplan.txt 10 2026-12-01 09:30\nold.txt 4 2026-12-01 00:05",
  )

  expect tab.texts(css(".right .tag")) == ["newer", "size differs"]
  expect tab.is_visible("Pick the newer side for 1 file")
  merge(tab, each("Laptop", "Shared drive"))
  expect tab.is_visible("1 of 2 differences settled")
  expect tab.texts(css("[data-path='plan.txt'] .tag"))
    == ["merge can't tell: no time", "merge can't tell: no time"]
  select(tab, "left", "plan.txt")
  expect tab.has_text(css(".outcome"), "from the same day, and one of their dates has no time.")
  expect steps_shown(tab) == ["Copy a file from Shared drive over the one on Laptop old.txt"]
}

test "the warning names each listing that lacks time zones, if other dates have them" {
  set_time_limit(120s)
  partly = "{drive}\nnew.txt 1 2026-12-01 09:30"
  (left, right, named) = each(
    (laptop, drive, "Laptop"),
    (drive, partly, "Shared drive"),
    (laptop, partly, "Laptop and that of Shared drive"),
  )

  [warning] = warnings(open_with(left, right)) else panic("there should be one warning")
  expect warning.starts_with("Time zones are missing from the listing of {named}, though")
  expect warning.contains("“List a folder”")
}

const no_times =
  "Some dates have no times, so two versions with one size and day count as identical."

test "dates with no times get a warning, even if the folders seem the same" {
  time = each("", " 09:30")
  tab = open_with("budget.xls 4096 2026-12-01{time}", "budget.xls 4096 2026-12-01{time}")
  expect tab.is_visible("0 of 0 differences settled") and steps_shown(tab) == []
  expect warnings(tab).join("|") == if time == "" { no_times } else { "" }
}

test "one date with no time is enough for the warning" {
  expect warnings(open_with(laptop, "{laptop}\nnew.txt 1 2026-12-01")) == [no_times]
}
