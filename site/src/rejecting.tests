// Rejecting and restoring guesses, mostly after choosing for a folder that seemed to have moved.
import test_tabs { BrowserTab, css }
import ./visits {
  choose, click_each, given_up, listing, open_with, reject_guess, relist, restore_guess, select,
  steps_shown,
}

with test_tabs

const invoice = "2026/invoice.pdf"
const copy_2026 = "Copy a file from Laptop to Shared drive 2026/invoice.pdf"

const delete_2025 =
  "Delete a file on Shared drive 2025/invoice.pdf Then remove 2025/, which has no files left."

fn open_invoices() -> BrowserTab {
  open_with(listing("k 1, 2026/invoice.pdf 1000 later"), listing("k 1, 2025/invoice.pdf 1000"))
}

test "a folder's winner stays only with the winning side's name, until the guess is restored" {
  set_time_limit(120s)
  tab = open_invoices()
  tab.click("Laptop wins 2026/")
  reject_guess(tab, invoice)
  if each(false, true) { tab.reload() }
  expect steps_shown(tab) == [copy_2026]
  select(tab, "right", "2025/")
  expect tab.texts(css(".ruling")) == ["What has no choice is left as it is."]
  expect given_up(tab) == []

  restore_guess(tab)
  expect steps_shown(tab) == [
    "Rename a folder on Shared drive 2025/ → 2026/ 1 file, 1.0 kB.",
    "Copy a file from Laptop over the one on Shared drive 2026/invoice.pdf",
  ]
  reject_guess(tab, invoice)
  tab.click("Laptop wins 2026/")
  expect steps_shown(tab) == []
  restore_guess(tab)
  expect steps_shown(tab) == []
}

test "it's the same for the other side, under whichever name she ticked it" {
  set_time_limit(120s)
  tab = open_invoices()
  tab.click("Shared drive wins {each("2025/", "2026/")}")
  reject_guess(tab, invoice)
  expect steps_shown(tab) == ["Copy a file from Shared drive to Laptop 2025/invoice.pdf"]
}

test "the other name follows the folders above it" {
  set_time_limit(120s)
  tab = open_invoices()
  tab.click("Laptop wins everything")
  if each(false, true) { tab.click("Laptop wins 2026/") }
  reject_guess(tab, invoice)
  expect steps_shown(tab) == [copy_2026, delete_2025]
}

test "the other name follows the folders above it even if they have the other winner" {
  tab = open_invoices()
  click_each(tab, ["Shared drive wins everything", "Laptop wins 2026/"])
  reject_guess(tab, invoice)
  expect steps_shown(tab) == ["Copy a file from Shared drive to Laptop 2025/invoice.pdf", copy_2026]
  expect given_up(tab) == []
}

// The drive also has a file in 2025/ that Laptop lacks.
fn open_with_extra(shared: Str) -> BrowserTab {
  both = shared.split_text(", ")
  open_with(
    listing("k 1, " + both.map(it => "2026/{it}").join(", ")),
    listing("k 1, 2025/extra 9, " + both.map(it => "2025/{it}").join(", ")),
  )
}

test "restoring the guess, or Undo, brings back the steps for the other name's own files" {
  set_time_limit(120s)
  tab = open_with_extra("a 2, b 3")
  tab.click("Laptop wins 2026/")
  before = steps_shown(tab)
  expect before[0].starts_with("Delete a file on Shared drive 2025/extra")
  reject_guess(tab, "2026/a")
  expect steps_shown(tab) == [
    "Move a file on Shared drive 2025/b → 2026/b",
    "Copy a file from Laptop to Shared drive 2026/a",
  ]
  if each(false, true) {
    tab.click("Undo")
  } else {
    tab.reload()
    restore_guess(tab)
  }

  expect steps_shown(tab) == before
}

test "a folder that still seems to have moved keeps its winner under both names" {
  tab = open_with_extra("a 2, b 3, c 4")
  tab.click("Laptop wins 2026/")
  reject_guess(tab, "2026/a")
  expect steps_shown(tab)[3..] == [
    "Delete the listed files in a folder on Shared drive 2025/ 2 files, 11 B. Then remove 2025/, which has no files left.",
  ]
}

test "a merge, or Keep both, stays with both names" {
  set_time_limit(120s)
  tab = open_invoices()
  select(tab, "left", "2026/")
  choose(tab, each("Keep both", "Merge, laid out as on Laptop"))
  reject_guess(tab, invoice)
  expect steps_shown(tab) == ["Copy a file from Shared drive to Laptop 2025/invoice.pdf", copy_2026]
}

test "restoring doesn't overrule a later choice on the other name" {
  set_time_limit(120s)
  tab = open_invoices()
  tab.click("Laptop wins 2026/")
  reject_guess(tab, invoice)
  tab.click("Shared drive wins 2025/")
  restore_guess(tab)
  expect steps_shown(tab) == []
}

test "restoring deletes nothing if a new listing has left no guess to restore" {
  set_time_limit(120s)
  tab = open_invoices()
  tab.click("Laptop wins 2026/")
  reject_guess(tab, invoice)
  relist(tab, "right", listing("k 1, 2025/invoice.pdf 1000, 2026/invoice.pdf 1000 later"))
  restore_guess(tab)
  expect steps_shown(tab) == []
}

test "the other name keeps its winner only if a file that it keeps would be given up" {
  set_time_limit(120s)
  tab = open_with(
    listing("k 1, 2025/notes 5, 2026/invoice.pdf 1000 later"),
    listing("k 1, 2025/invoice.pdf 1000"),
  )

  is_opposed = each(false, true)
  if is_opposed { tab.click("Shared drive wins everything") }
  for name in ["2025/", "2026/"] { tab.click("Laptop wins {name}") }
  reject_guess(tab, invoice)
  expect steps_shown(tab)
    == if is_opposed {
      [
        "Copy a file from Laptop to Shared drive 2025/notes",
        copy_2026,
        "Delete a file on Shared drive 2025/invoice.pdf",
      ]
    } else {
      [copy_2026]
    }
}

test "several rejected guesses are restored at once" {
  set_time_limit(120s)
  tab = open_with(listing("k 1, a 10, b 20"), listing("k 1, c 10, d 20"))
  tab.click("Laptop wins everything")
  for path in ["a", "b"] { reject_guess(tab, path) }
  expect steps_shown(tab) == [
    "Copy a file from Laptop to Shared drive a",
    "Copy a file from Laptop to Shared drive b",
    "Delete a file on Shared drive c",
    "Delete a file on Shared drive d",
  ]
  tab.click("Restore 2 rejected guesses")
  expect steps_shown(tab)
    == ["Rename a file on Shared drive c → a", "Rename a file on Shared drive d → b"]
}
