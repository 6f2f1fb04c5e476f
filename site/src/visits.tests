// The steps that the page's tests share. A side is "left" or "right".
import json
import test_tabs { BrowserTab, css, open_blank_tab, open_tab }

// In "a 1, b 2 later", b was saved a month after a.
pub fn listing(files: Str) -> Text {
  files.split_text(", ")
    .map(file => match file.strip_suffix(" later") {
      some(rest) => "{rest} 2026-12-01 10:00Z"
      none => "{file} 2026-11-01 10:00Z"
    })
    .join("\n")
}

// `saved` has anything else that's in the browser's storage, by its key.
pub fn open_with(left: Str, right: Str, saved: [(Str, Str)] = [], height: Int = 900) -> BrowserTab {
  tab = open_blank_tab()
  tab.resize(1400, height)
  tab.store(:local, "listings", json.fill(`{"left":?,"right":?}`, left, right))
  for (key, text) in saved { tab.store(:local, key, text) }
  tab.visit("/")
  tab
}

// Opens the page on Listings, with the example cleared away.
pub fn open_empty() -> BrowserTab {
  tab = open_tab("/")
  tab.click("Paste your own listings")
  tab
}

pub fn click_each(tab: BrowserTab, targets: [Str]) {
  for target in targets { tab.click(target) }
}

pub fn start_over(tab: BrowserTab) { click_each(tab, ["Start over", "Clear it all"]) }

// These are for Listings.

pub fn listing_field(side: Str) -> Text { "Listing of the {side} folder" }

pub fn paste_over(tab: BrowserTab, field: Str, text: Str) {
  tab.type(field, "")
  if text != "" { tab.paste(field, text) }
}

pub fn drop_listing(tab: BrowserTab, side: Str, text: Str) {
  tab.add_file("list.txt", "text/plain", text.bytes)
  tab.drop_files(css(".{side} .drop-zone"), ["list.txt"])
}

// These are for Compare.

pub fn select(tab: BrowserTab, side: Str, path: Str) {
  tab.click(css("[data-path='{path}'] .cell.{side} .entry"))
}

// Presses one of the choices for the selected row.
pub fn choose(tab: BrowserTab, option: Str) { tab.click(css(".option", showing: option)) }

pub fn merge(tab: BrowserTab, layout: Str) { choose(tab, "Merge, laid out as on {layout}") }

pub fn reject_guess(tab: BrowserTab, left_path: Str) {
  select(tab, "left", left_path)
  tab.click("They're different files")
}

pub fn restore_guess(tab: BrowserTab) { tab.click("Restore 1 rejected guess") }

// The names of the files that are marked "changed since you chose".
pub fn changed_names(tab: BrowserTab) -> List<Text> { tab.texts(css(".entry:has(.changed) .name")) }

// These are for Checklist.

pub fn tick_next(tab: BrowserTab) { tab.click(css(".next input")) }
pub fn untick_last(tab: BrowserTab) { tab.click(css(".done input:enabled")) }

pub fn download_script(tab: BrowserTab) -> Text {
  click_each(tab, ["Shell script", "Download settle.sh"])
  tab.downloads()[0].text()
}

// Each of these goes to another screen, and comes back to Compare.

pub fn relist(tab: BrowserTab, side: Str, text: Str) { refill(tab, listing_field(side), text) }
pub fn leave_out(tab: BrowserTab, names: Str) { refill(tab, "Leave out", names) }

fn refill(tab: BrowserTab, field: Str, text: Str) {
  tab.click("Listings")
  paste_over(tab, field, text)
  tab.click("Compare")
}

pub fn given_up(tab: BrowserTab) -> List<Text> {
  tab.click("Final tree")
  found = tab.texts(css(".losses li"))
  tab.click("Compare")
  found
}

pub fn steps_shown(tab: BrowserTab) -> List<Text> {
  tab.click("Checklist")
  found = tab.texts(css(".wording"))
  expect found.is_empty() == tab.has_text(css("main"), "There's nothing to do.")
  tab.click("Compare")
  found
}

// Ticks the first step, which locks the listings and the choices.
pub fn begin_checklist(tab: BrowserTab) {
  tab.click("Checklist")
  tick_next(tab)
  tab.click("Compare")
}
