import test_tabs { css }
import ../visits { open_with, steps_shown }

with test_tabs

fn dated(files: [Str]) -> Text { files.map(file => "{file} 2026-12-01 09:30").join("\n") }

const laptop = dated(["/home/p/src/a.c 10", "/home/p/src/b.c 20"])
const drive = dated(["/mnt/p/src/a.c 10", "/mnt/p/src/b.c 20", "/mnt/p/README 5"])
const left_root = "Top folder on Laptop"
const right_root = "Top folder on Shared drive"
const copy_readme = "Copy a file from Shared drive to Laptop README"

test "she can pick a folder above the one that full paths share, until she ticks a step" {
  set_time_limit(120s)
  tab = open_with(laptop, drive)
  expect (tab.value(left_root), tab.value(right_root)) == ("/home/p/src/", "/mnt/p/")
  tab.type(left_root, "/home/p/")
  tab.click("Shared drive wins everything")
  expect steps_shown(tab) == [copy_readme]
  tab.reload()
  expect steps_shown(tab) == [copy_readme] and not tab.is_disabled(left_root)
  tab.click("Checklist")
  tab.click(css(".next input"))
  tab.click("Compare")
  expect tab.is_disabled(left_root) and tab.value(left_root) == "/home/p/"
}

test "with the project's folder picked, full paths give the steps that relative ones would" {
  set_time_limit(120s)
  (project, slash) = each(("/", "/"), ("/home/p/", "/"), ("C:/", `\`), ("//nas/my work/", `\`))
  left = dated(["{project}x/y/a 1", "{project}x/y/b 2"])
  right = dated(["{project}x/y/a 1", "{project}x/c 3"])
  tab = open_with(left.replace("/", slash), right.replace("/", slash))
  for field in [left_root, right_root] { tab.type(field, project) }
  tab.click("Laptop wins everything")
  expect steps_shown(tab)
    == ["Copy a file from Laptop to Shared drive x/y/b", "Delete a file on Shared drive x/c"]
}
