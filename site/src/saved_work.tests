// What the page keeps in the browser, and opening what its older versions kept.
import test_tabs { BrowserTab, css }
import ./visits {
  begin_checklist, click_each, leave_out, listing, open_with, reject_guess, relist, steps_shown,
  untick_last,
}

with test_tabs

const copy_plan = "Copy a file from Laptop over the one on Shared drive plan.txt"

test "ticks are saved with their checklist's fingerprint, and open again with it" {
  (left, right) = (listing("k 1, a 10, b 20"), listing("k 1, c 10"))
  ticks = `{"count":1,"fingerprint":1455334366}`
  tab = open_with(left, right)
  tab.click("Laptop wins everything")
  begin_checklist(tab)
  expect tab.stored(:local, "ticks") == ticks
  tab.close()
  expect open_with(left, right, saved: [("ticks", ticks)]).is_visible("1 of 2 steps done")
}

test "her listings, names and choices are saved in this format" {
  set_time_limit(120s)
  tab = open_with(listing("/p/q/k 1, /p/q/new/a 2 later"), listing("q/k 1, q/old/a 2"))
  tab.type("Top folder on Laptop", "/p/")
  leave_out(tab, ".git")
  click_each(tab, ["Laptop wins q/new/", "Laptop wins q/new/a"])
  reject_guess(tab, "q/new/a")
  tab.click("Listings")
  tab.type("Name of the right folder", "NAS")
  expect tab.stored(:local, "names") == `{"left":"Laptop","right":"NAS"}`
  expect tab.stored(:local, "listings")
    == `{"left":"/p/q/k 1 2026-11-01 10:00Z\n/p/q/new/a 2 2026-12-01 10:00Z",`
      + `"right":"q/k 1 2026-11-01 10:00Z\nq/old/a 2 2026-11-01 10:00Z",`
      + `"roots":{"left":"/p/","right":""},"leave_out":".git","predate_bases":false}`
  expect tab.stored(:local, "decisions")
    == `{"choices":{"on_files":[[{"side":"left","path":"q/new/a"},{"wins":"left"}]],`
      + `"made_on":[[{"side":"left","path":"q/new/a"},{"side":"left","root":"/p/",`
      + `"left":{"path":"q/new/a","size":2,"modified":"2026-12-01T10:00:00.000Z"},`
      + `"right":{"path":"q/old/a","size":2,"modified":"2026-11-01T10:00:00.000Z"},`
      + `"were_alike":false,"is_parted":true}]],"on_folders":{"q/new/":{"wins":"left"}},`
      + `"set_aside":[{"name":"q/old/","winner":"left","twin":"q/new/","on_twin":{"wins":"left"}}]},`
      + `"rejected":[["q/new/a","q/old/a"]],"casing":"ignored"}`
}

// The page saved this before choices knew their files. The drive wins everything but plan.txt, and
// the first of two steps is ticked.
fn open_earlier_work() -> BrowserTab {
  decisions = `{"choices":{"on_files":[[{"side":"left","path":"plan.txt"},{"wins":"left"}],`
    + `[{"side":"right","path":"plan.txt"},{"wins":"left"}]],`
    + `"on_folders":{"":{"wins":"right"}}},"rejected":[],"casing":"ignored"}`
  open_with(
    "plan.txt 12 2026-12-01 09:30\nnew.txt 1 2026-12-01 09:30",
    "plan.txt 10 2026-12-01 13:00Z",
    saved: [("decisions", decisions), ("ticks", `{"count":1,"fingerprint":515274996}`)],
  )
}

test "work that was saved earlier opens with its choices and its ticks" {
  tab = open_earlier_work()
  expect tab.is_visible("1 of 2 steps done")
  expect tab.texts(css(".wording strong"))
    == ["Copy a file from Laptop over the one on Shared drive", "Delete a file on Laptop"]
}

test "a choice that was saved earlier doesn't outlast its files, even if it can't be saved again" {
  set_time_limit(120s)
  tab = open_earlier_work()
  earlier = tab.stored(:local, "decisions") else ""
  untick_last(tab)
  relist(tab, "left", "new.txt 1 2026-12-01 09:30")
  if each(false, true) { tab.store(:local, "decisions", earlier) }
  tab.reload()
  expect steps_shown(tab) == ["Delete a file on Laptop new.txt"]
}

test "a choice that was saved earlier outlasts a change to other files" {
  tab = open_earlier_work()
  untick_last(tab)
  relist(tab, "left", "plan.txt 12 2026-12-01 09:30")
  tab.reload()
  expect steps_shown(tab) is [step] and step.starts_with(copy_plan)
}

// The page saved this before it could merge. Laptop wins everything, she has picked the newer side
// of c, which moved, and the first step is ticked.
test "a newer side that was picked before there were merges keeps its own path" {
  (early, late) = ("2026-11-01T10:00:00.000Z", "2026-12-01T10:00:00.000Z")
  tab = open_with(
    "new/a 1 {early}\nnew/b 2 {early}\nnew/c 3 {early}",
    "old/a 1 {early}\nold/b 2 {early}\nold/c 4 {late}\nold/d 5 {late}",
  )

  left_c = `"left":{"path":"new/c","size":3,"modified":"2026-11-01T10:00:00.000Z"},`
  right_c = `"right":{"path":"old/c","size":4,"modified":"2026-12-01T10:00:00.000Z"},`
  right_d = `"right":{"path":"old/d","size":5,"modified":"2026-12-01T10:00:00.000Z"},`
  flags = `"were_alike":false,"is_parted":false}]`
  decisions = `{"choices":{"on_files":[[{"side":"left","path":"new/c"},{"wins":"right"}],`
    + `[{"side":"right","path":"old/c"},{"wins":"right"}],`
    + `[{"side":"right","path":"old/d"},{"wins":"right"}]],"made_on":[`
    + `[{"side":"left","path":"new/c"},{"side":"left","root":"",`
    + left_c
    + right_c
    + flags
    + `,[{"side":"right","path":"old/c"},{"side":"right","root":"",`
    + left_c
    + right_c
    + flags
    + `,[{"side":"right","path":"old/d"},{"side":"right","root":"",`
    + right_d
    + flags
    + `],"on_folders":{"":{"wins":"left"}}},"rejected":[],"casing":"ignored"}`
  tab.store(:local, "decisions", decisions)
  tab.store(:local, "ticks", `{"count":1,"fingerprint":2284164858}`)
  tab.reload()
  expect tab.is_visible("1 of 5 steps done")
  expect tab.texts(css(".route"))
    == ["new/c → old/c", "old/a → new/a", "old/b → new/b", "old/c", "old/d"]
}
