import test_tabs { BrowserTab, css, open_tab }
import ./visits {
  choose, click_each, download_script, drop_listing, given_up, listing, listing_field, merge,
  open_empty, open_with, paste_over, start_over, steps_shown, tick_next, untick_last,
}

with test_tabs

fn open_checklist() -> BrowserTab {
  tab = open_tab("/")
  tab.resize(1400, 1200)
  click_each(tab, ["Laptop wins everything", "Shared drive wins notes/", "Checklist"])
  tab
}

test "the example's checklist" {
  tab = open_checklist()
  expect tab.texts(css(".wording > *")) == [
    "Delete a file on Shared drive",
    "Readme.md",
    "This goes first, as it's in a later step's way.",
    "Rename a file on Shared drive",
    "chapters/03-untitled.md → chapters/03-lighthouse.md",
    "Move a file on Shared drive",
    "contract.pdf → admin/contract.pdf",
    "Move a folder on Shared drive",
    "photos/ → media/photos/",
    "3 files, 13.2 MB.",
    "Move a file to a temporary name on Shared drive",
    "cover/back.jpg → temp-1-back.jpg",
    "Rename a file on Shared drive",
    "cover/front.jpg → cover/back.jpg",
    "Move a file to its final name on Shared drive",
    "temp-1-back.jpg → cover/front.jpg",
    "Copy a file from Shared drive to Laptop",
    "notes/interview.txt",
    "Copy a file from Laptop over the one on Shared drive",
    "budget.xlsx",
    "The version that's replaced is the newer one.",
    "Copy a file from Laptop over the one on Shared drive",
    "chapters/02-harbor.md",
    "Copy a file from Laptop over the one on Shared drive",
    "media/photos/pier.jpg",
    "Copy a file from Laptop to Shared drive",
    "README.md",
    "Copy a file from Laptop to Shared drive",
    "chapters/04-ferries.md",
    "Delete the listed files in a folder on Shared drive",
    "old-drafts/",
    "2 files, 4.9 kB. Then remove old-drafts/, which has no files left.",
  ]
  expect tab.texts(css(".totals li"))
    == ["7 files moved or renamed", "6 files copied, 3.0 MB", "3 files deleted"]
  tab.click("Copy")
  expect (tab.copied() else "").contains(
    "[ ] 3. Move a file on Shared drive\n    contract.pdf → admin/contract.pdf\n"
  )
}

test "the example in README.md runs as shown" {
  laptop = """
    notes.txt       120  2026-11-01 10:00
    plan.txt        340  2026-12-01 09:30
    report-v2.pdf  5000  2026-11-01 10:00
    """
  drive = """
    budget.csv       80  2026-11-20 14:00
    notes.txt       120  2026-11-01 10:00
    plan.txt        300  2026-11-01 10:00
    report.pdf     5000  2026-11-01 10:00
    """

  // They may be copied with the indent that they have there, or without.
  indent = each("", "    ")
  tab = open_empty()
  for (side, text) in [("left", laptop), ("right", drive)] {
    tab.paste(listing_field(side), text.lines().map(line => "{indent}{line}\n").join(""))
  }

  tab.click("Compare")
  merge(tab, "Laptop")
  expect steps_shown(tab) == [
    "Rename a file on Shared drive report.pdf → report-v2.pdf",
    "Copy a file from Shared drive to Laptop budget.csv",
    "Copy a file from Laptop over the one on Shared drive plan.txt",
  ]
  expect given_up(tab) == ["plan.txt Shared drive's version is replaced by Laptop's"]
}

test "a checklist with a copy says to delete a half-copied file, on the page and in its text" {
  set_time_limit(120s)
  (left, right, has_copy) =
    each(("k 1, a 2", "k 1", true), ("a 2", "a 3", true), ("new 2", "old 2, gone 3", false))
  tab = open_with(listing(left), listing(right))
  click_each(tab, ["Laptop wins everything", "Checklist", "Copy"])
  caution = "If a copy fails or is interrupted, delete any half-copied file."
  expect tab.has_text(css("aside"), caution) == has_copy
  expect (tab.copied() else "").contains(caution) == has_copy
}

test "Download and Copy give the same text, which has no ticks" {
  tab = open_with(listing("k 1, a 10, b 20"), listing("k 1, c 10"))
  click_each(tab, ["Laptop wins everything", "Checklist"])
  tick_next(tab)
  click_each(tab, ["Download", "Copy"])
  [file] = tab.downloads() else panic("there should be one download")
  expect file.name == "checklist.txt" and tab.copied() == file.text()
  expect file.text().lines() == [
    "Do these in order, and make any folder that's missing as you go.",
    "If a copy fails or is interrupted, delete any half-copied file. "
      + "A new listing could take it for the newer version.",
    "",
    "[ ] 1. Rename a file on Shared drive",
    "    c → a",
    "",
    "[ ] 2. Copy a file from Laptop to Shared drive",
    "    b",
  ]
}

test "steps are ticked in order, and a reload comes back to them" {
  set_time_limit(120s)
  tab = open_checklist()
  expect tab.count(css(".step input:enabled")) == 1
  for _ in 0..3 { tick_next(tab) }
  untick_last(tab)
  tab.reload()
  expect tab.is_visible("2 of 14 steps done") and tab.texts(css(".next .place")) == ["3"]
  for _ in 2..14 { tick_next(tab) }
  expect tab.is_visible("That's all. To check your work, start over with fresh listings.")
}

test "nothing can change the checklist once it's begun, until she says that the disks haven't" {
  tab = open_checklist()
  tick_next(tab)
  tab.click("Listings")
  drop_listing(tab, "left", "a 1 2026-01-01")
  expect tab.is_disabled(listing_field("left")) and tab.is_visible("13 files, 16.9 MB")
  tab.click("Compare")
  expect tab.is_disabled("Shared drive wins everything") and tab.is_disabled("Undo")
  tab.click("Untick every step")
  tab.click("They are")
  expect not tab.is_disabled("Shared drive wins everything")
}

test "choices that were tried on the example don't carry over to her own listings" {
  tab = open_checklist()
  tab.click(each("Paste your own listings", "Listings"))
  paste_over(tab, listing_field("left"), "a 1 2026-01-01")
  paste_over(tab, listing_field("right"), "b 2 2026-01-01")
  tab.click("Next: Compare")
  expect tab.is_visible("0 of 2 differences settled") and tab.is_disabled("Undo")
}

test "there's no checklist while a line can't be read" {
  tab = open_checklist()
  tab.click("Listings")
  paste_over(tab, listing_field("left"), "a 1 2026-01-01\nprecious.txt")
  tab.click("Checklist")
  expect tab.is_visible("This needs two listings that can be read in full.")
}

test "starting over asks first, and the example can be brought back" {
  tab = open_checklist()
  tick_next(tab)
  tab.click("Start over")
  tab.click("Cancel")
  expect tab.is_visible("1 of 14 steps done")
  start_over(tab)
  expect tab.value(listing_field("left")) == ""
  tab.click("Show the example")
  expect tab.value(listing_field("left")).starts_with("README.md")
  tab.click("Next: Compare")
  expect tab.is_visible("0 of 15 differences settled")
}

test "the script that's downloaded has the steps that are left" {
  tab = open_checklist()
  tick_next(tab)
  text = download_script(tab)
  expect not text.contains("Readme.md") and text.contains("echo Step 2\ncheck")
  expect text.contains(`move "$right"/photos "$right"/media/photos`)
  expect text.contains(`copy "$right"/notes/interview.txt "$left"/notes/interview.txt`)
}

test "the script has each file's own date, however rough the other listing is" {
  tab = open_with("k 1 2026-11-01", "k 1 2026-11-01 10:00:00Z\nn.txt 10 2026-11-01 12:00:00+02:00")
  click_each(tab, ["Laptop wins everything", "Checklist"])
  expect download_script(tab).contains("delete \"$right\"/n.txt 10 2026-11-01T10:00:00Z\n")
}

test "every screen fits a phone, and leads to the next" {
  tab = open_tab("/")
  tab.resize(390, 800)
  choose(tab, "Keep both")
  for button in ["Listings", "Next: Compare", "Next: Final tree", "Next: Checklist"] {
    tab.click(button)
    expect not tab.overflows_horizontally(css("html"))
  }
}

test "clicking and typing at random breaks nothing" {
  set_time_limit(120s)
  open_tab("/").run_random_steps(60)
}

test "each kind of step is under its heading" {
  expect open_checklist().texts(css(".steps h2"))
    == ["Clear the way", "Move and rename", "Copy across", "Delete what's left"]
}

test "steps can tell the folders apart even if they're given one name" {
  tab = open_checklist()
  tab.click("Listings")
  tab.type("Name of the right folder", "Laptop")
  tab.click("Checklist")
  expect tab.is_visible("Copy a file from Laptop (right) to Laptop (left)")
}

test "a blank name is the usual one, and a name is tidied for the steps and for a file's tag" {
  tab = open_with(listing("k 1, a.txt 10 later"), listing("k 1, a.txt 9"))
  tab.click("Listings")
  tab.type("Name of the left folder", "")
  tab.type("Name of the right folder", " NAS/2 ")
  tab.click("Compare")
  choose(tab, "Keep both")
  expect steps_shown(tab) == [
    "Rename a file on NAS/2 a.txt → a (NAS 2).txt",
    "Copy a file from NAS/2 to Laptop a (NAS 2).txt",
    "Copy a file from Laptop to NAS/2 a.txt",
  ]
}

fn saved_work(tab: BrowserTab) -> List<Text?> {
  ["listings", "names", "decisions"].map(key => tab.stored(:local, key))
}

test "a step that's ticked in one tab locks the others" {
  set_time_limit(120s)
  first = open_checklist()
  (second, third) = (open_tab("/"), open_tab("/"))
  third.click("Listings")
  before = saved_work(first)
  expect not second.is_disabled("Shared drive wins everything")

  tick_next(first)
  drop_listing(third, "left", "a 1 2026-01-01")
  expect second.is_disabled("Shared drive wins everything")
  expect third.is_disabled("Name of the left folder")
  expect saved_work(first) == before and first.is_visible("1 of 14 steps done")

  untick_last(first)
  second.click("Shared drive wins everything")
  expect saved_work(first) != before
}

test "her ticks stay unless she says that the disks are as they were" {
  tab = open_checklist()
  tick_next(tab)
  tab.click("Untick every step")
  tab.click("Cancel")
  expect tab.is_visible("1 of 14 steps done")
}

test "a listing that couldn't be saved doesn't give her another checklist halfway through" {
  tab = open_empty()
  paste_over(tab, listing_field("left"), "a 1 2026-01-01")
  paste_over(tab, listing_field("right"), "a 1 2026-01-01\nb 2 2026-01-01")
  tab.set_storage_full(true)
  paste_over(tab, listing_field("left"), "a 1 2026-01-01\nb 2 2026-01-01\nc 3 2026-01-01")
  tab.set_storage_full(false)
  click_each(tab, ["Compare", "Laptop wins everything", "Checklist"])
  expect tab.texts(css(".wording")) == ["Copy a file from Laptop to Shared drive c"]
  tick_next(tab)
  tab.reload()
  tab.click("Checklist")
  expect tab.texts(css(".wording")) == []
}

test "however her saved work changes under a ticked step, the lock holds and no steps show" {
  set_time_limit(120s)
  tab = open_checklist()
  tick_next(tab)
  (key, text) = each(
    ("listings", `{"left":"a 1 2026-01-01","right":"b 2 2026-01-01"}`),
    ("names", `{"left":"Shared drive","right":"Laptop"}`),
    ("decisions", "unreadable"),
    // Another version of the page wrote other steps.
    ("ticks", `{"count":1,"fingerprint":7}`),
  )

  tab.store(:local, key, text)
  tab.reload()
  tab.click("Compare")
  expect tab.is_disabled(css(".option.both"))
  tab.click("Checklist")
  expect tab.count(css(".step")) == 0 and tab.has_text(css(".danger"), "fresh listings")

  tab.click("Untick every step")
  tab.click("They are")
  expect tab.count(css(".alert.danger")) == 0
}

test "a checklist that's too long to print in full says so" {
  set_time_limit(120s)
  count = each(10_000, 10_001)
  rows = List.filled_by(count + 1, i => "f{i} 1 2026-01-01")
  tab = open_tab("/")
  tab.store(:local, "listings", `{"left":"` + rows.join(`\n`) + `","right":"f0 1 2026-01-01"}`)
  tab.click("Laptop wins everything")
  tab.click("Checklist")
  expect tab.is_visible("0 of {count.with_commas()} steps done")
  expect tab.is_disabled("Print") == (count > 10_000)
  expect tab.has_text(css("main"), "too long to print") == (count > 10_000)
}
