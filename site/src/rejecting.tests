// Rejecting a guess after choosing for the folder that it made seem to have moved.
import test_tabs { BrowserTab, css }
import ./visits { listing, open_with, steps_shown }

with test_tabs

const copy_2026 = "Copy a file from Laptop to Shared drive 2026/invoice.pdf"

const delete_2025 =
  "Delete a file on Shared drive 2025/invoice.pdf Then remove 2025/, which has no files left."

fn open_invoices() -> BrowserTab {
  open_with(listing("k 1, 2026/invoice.pdf 1000 later"), listing("k 1, 2025/invoice.pdf 1000"))
}

fn reject(tab: BrowserTab, left_path: Str = "2026/invoice.pdf") {
  tab.click(css("[data-path='{left_path}'] .left .entry"))
  tab.click("They're different files")
}

fn restore(tab: BrowserTab) { tab.click("Restore 1 rejected guess") }

test "a folder's winner stays only with the winning side's name, until the guess is restored" {
  set_time_limit(120s)
  tab = open_invoices()
  tab.click("Laptop wins 2026/")
  reject(tab)
  if each(false, true) { tab.reload() }
  expect steps_shown(tab) == [copy_2026]
  tab.click(css("[data-path='2025/'] .right .entry"))
  expect tab.texts(css(".ruling")) == ["What has no choice is left as it is."]
  tab.click("Final tree")
  expect tab.texts(css(".losses li")) == []
  tab.click("Compare")

  restore(tab)
  expect steps_shown(tab) == [
    "Rename a folder on Shared drive 2025/ → 2026/ 1 file, 1.0 kB.",
    "Copy a file from Laptop over the one on Shared drive 2026/invoice.pdf",
  ]
  reject(tab)
  tab.click("Laptop wins 2026/")
  expect steps_shown(tab) == []
  restore(tab)
  expect steps_shown(tab) == []
}

test "it's the same for the other side, under whichever name she ticked it" {
  set_time_limit(120s)
  tab = open_invoices()
  tab.click("Shared drive wins {each("2025/", "2026/")}")
  reject(tab)
  expect steps_shown(tab) == ["Copy a file from Shared drive to Laptop 2025/invoice.pdf"]
}

test "the other name follows the folders above it" {
  set_time_limit(120s)
  tab = open_invoices()
  tab.click("Laptop wins everything")
  if each(false, true) { tab.click("Laptop wins 2026/") }
  reject(tab)
  expect steps_shown(tab) == [copy_2026, delete_2025]
}
