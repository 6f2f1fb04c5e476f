import test_tabs { css }
import ../visits {
  begin_checklist, changed_names, choose, listing, open_with, relist, start_over, steps_shown,
}

with test_tabs

const laptop = listing("/home/p/src/a.c 10, /home/p/src/b.c 20")
const drive = listing("/mnt/p/src/a.c 10, /mnt/p/src/b.c 20, /mnt/p/README 5")
const left_root = "Top folder on Laptop"
const right_root = "Top folder on Shared drive"
const copy_readme = "Copy a file from Shared drive to Laptop README"

test "she can pick a folder above the one that full paths share, until she ticks a step" {
  set_time_limit(120s)
  tab = open_with(laptop, drive)
  expect (tab.value(left_root), tab.value(right_root)) == ("/home/p/src/", "/mnt/p/")
  tab.type(left_root, "/home/p/")
  tab.click("Shared drive wins everything")
  expect steps_shown(tab) == [copy_readme]
  tab.reload()
  expect steps_shown(tab) == [copy_readme] and not tab.is_disabled(left_root)
  begin_checklist(tab)
  expect tab.is_disabled(left_root) and tab.value(left_root) == "/home/p/"
}

test "with the project's folder picked, full paths give the steps that relative ones would" {
  set_time_limit(120s)
  (project, slash) = each(("/", "/"), ("/home/p/", "/"), ("C:/", `\`), ("//nas/my work/", `\`))
  left = listing("{project}x/y/a 1, {project}x/y/b 2")
  right = listing("{project}x/y/a 1, {project}x/c 3")
  tab = open_with(left.replace("/", slash), right.replace("/", slash))
  for field in [left_root, right_root] { tab.type(field, project) }
  tab.click("Laptop wins everything")
  expect steps_shown(tab)
    == ["Copy a file from Laptop to Shared drive x/y/b", "Delete a file on Shared drive x/c"]
}

test "her pick holds while it has every path, and goes when she starts over" {
  set_time_limit(120s)
  tab = open_with(laptop, drive)
  expect tab.texts(css(".heading .left option")) == ["/", "/home/", "/home/p/", "/home/p/src/"]
  tab.type(left_root, "/home/p/")
  relist(tab, "left", listing("/home/p/doc/a 1"))
  expect tab.value(left_root) == "/home/p/"
  relist(tab, "left", listing("/home/p2/doc/a 1"))
  expect tab.value(left_root) == "/home/p2/doc/"
  relist(tab, "left", laptop)
  expect tab.value(left_root) == "/home/p/"

  start_over(tab)
  relist(tab, "left", laptop)
  relist(tab, "right", listing("README 5"))
  expect tab.value(left_root) == "/home/p/src/" and not tab.is_visible(right_root)
}

test "a folder can be picked even if the guess makes the two seem the same" {
  tab = open_with(laptop, laptop.replace("src", "lib"))
  expect tab.is_visible("0 of 0 differences settled")
  tab.type(left_root, "/home/p/")
  expect tab.is_visible("0 of 2 differences settled")
}

test "a ticked file is undecided while its path starts from another folder" {
  set_time_limit(120s)
  tab = open_with(laptop, listing("a.c 10"))
  tab.click("Shared drive wins everything")
  tab.click("Laptop wins b.c")
  tab.type(left_root, "/home/p/")
  expect changed_names(tab) == ["b.c"]
  expect steps_shown(tab) == ["Move a file on Laptop src/a.c → a.c"]

  // This saves the choices while b.c is at its other path.
  choose(tab, "Keep both")
  tab.click("Shared drive wins everything")
  tab.type(left_root, "/home/p/src/")
  expect steps_shown(tab) == ["Copy a file from Laptop to Shared drive b.c"]
  relist(tab, "left", laptop.replace("/home/p/src/", each("./", "/media/p/")))
  expect steps_shown(tab) == ["Copy a file from Laptop to Shared drive b.c"]
}

test "when a new listing moves the guess, a choice stays with its file and not with its namesake" {
  set_time_limit(120s)
  wider = "{laptop}\n{listing("/home/p/b.c 30")}"
  tab = open_with(laptop, listing("a.c 10"))
  tab.click("Laptop wins b.c")
  relist(tab, "left", wider)
  tab.click("Shared drive wins b.c")
  expect tab.count(css(".changed")) == 1 and tab.is_visible(css("[data-path='src/b.c'] .changed"))
  relist(tab, "left", laptop)
  expect steps_shown(tab) == ["Copy a file from Laptop to Shared drive b.c"]

  for _ in 0..2 { tab.click("Laptop wins everything") }
  relist(tab, "left", wider)
  expect steps_shown(tab) == ["Delete a file on Laptop b.c"]
}
