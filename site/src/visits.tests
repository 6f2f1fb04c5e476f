// What the page's tests do with listings of their own.
import json
import test_tabs { BrowserTab, css, open_blank_tab }

// In "a 1, b 2 later", b was saved a month after a.
pub fn listing(files: Str) -> Text {
  files.split_text(", ")
    .map(file => match file.strip_suffix(" later") {
      some(rest) => "{rest} 2026-12-01 10:00Z"
      none => "{file} 2026-11-01 10:00Z"
    })
    .join("\n")
}

pub fn open_with(left: Str, right: Str) -> BrowserTab {
  tab = open_blank_tab()
  tab.resize(1400, 900)
  tab.store(:local, "listings", json.fill(`{"left":?,"right":?}`, left, right))
  tab.visit("/")
  tab
}

// Pastes a new listing, and comes back to Compare.
pub fn relist(tab: BrowserTab, side: Str, listing: Str) {
  field = "Listing of the {side} folder"
  tab.click("Listings")
  tab.type(field, "")
  tab.paste(field, listing)
  tab.click("Compare")
}

// Reads the checklist, and comes back to Compare.
pub fn steps_shown(tab: BrowserTab) -> List<Text> {
  tab.click("Checklist")
  found = tab.texts(css(".wording"))
  expect found.is_empty() == tab.has_text(css("main"), "There's nothing to do.")
  tab.click("Compare")
  found
}
