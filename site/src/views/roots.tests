import test_tabs { css }
import ../visits { open_with, relist, steps_shown }

with test_tabs

fn dated(files: [Str]) -> Text { files.map(file => "{file} 2026-12-01 09:30").join("\n") }

const laptop = dated(["/home/p/src/a.c 10", "/home/p/src/b.c 20"])
const drive = dated(["/mnt/p/src/a.c 10", "/mnt/p/src/b.c 20", "/mnt/p/README 5"])
const left_root = "Top folder on Laptop"
const right_root = "Top folder on Shared drive"
const copy_readme = "Copy a file from Shared drive to Laptop README"

test "she can pick a folder above the one that full paths share, until she ticks a step" {
  set_time_limit(120s)
  tab = open_with(laptop, drive)
  expect (tab.value(left_root), tab.value(right_root)) == ("/home/p/src/", "/mnt/p/")
  tab.type(left_root, "/home/p/")
  tab.click("Shared drive wins everything")
  expect steps_shown(tab) == [copy_readme]
  tab.reload()
  expect steps_shown(tab) == [copy_readme] and not tab.is_disabled(left_root)
  tab.click("Checklist")
  tab.click(css(".next input"))
  tab.click("Compare")
  expect tab.is_disabled(left_root) and tab.value(left_root) == "/home/p/"
}

test "with the project's folder picked, full paths give the steps that relative ones would" {
  set_time_limit(120s)
  (project, slash) = each(("/", "/"), ("/home/p/", "/"), ("C:/", `\`), ("//nas/my work/", `\`))
  left = dated(["{project}x/y/a 1", "{project}x/y/b 2"])
  right = dated(["{project}x/y/a 1", "{project}x/c 3"])
  tab = open_with(left.replace("/", slash), right.replace("/", slash))
  for field in [left_root, right_root] { tab.type(field, project) }
  tab.click("Laptop wins everything")
  expect steps_shown(tab)
    == ["Copy a file from Laptop to Shared drive x/y/b", "Delete a file on Shared drive x/c"]
}

test "her pick holds while it has every path, and goes when she starts over" {
  set_time_limit(120s)
  tab = open_with(laptop, drive)
  expect tab.texts(css(".heading .left option")) == ["/", "/home/", "/home/p/", "/home/p/src/"]
  tab.type(left_root, "/home/p/")
  relist(tab, "left", dated(["/home/p/doc/a 1"]))
  expect tab.value(left_root) == "/home/p/"
  relist(tab, "left", dated(["/home/p2/doc/a 1"]))
  expect tab.value(left_root) == "/home/p2/doc/"
  relist(tab, "left", laptop)
  expect tab.value(left_root) == "/home/p/"

  tab.click("Start over")
  tab.click("Clear it all")
  relist(tab, "left", laptop)
  relist(tab, "right", dated(["README 5"]))
  expect tab.value(left_root) == "/home/p/src/" and not tab.is_visible(right_root)
}

test "a folder can be picked even if the guess makes the two seem the same" {
  tab = open_with(laptop, laptop.replace("src", "lib"))
  expect tab.is_visible("0 of 0 differences settled")
  tab.type(left_root, "/home/p/")
  expect tab.is_visible("0 of 2 differences settled")
}
