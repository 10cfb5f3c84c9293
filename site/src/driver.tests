// Steps that the page tests share.
import json
import test_tabs { BrowserTab, css, open_blank_tab, open_tab }
import ./rules/sheet { Sheet }
import ./steps { Step }

pub fn open_with(sheet: Sheet) -> BrowserTab {
  tab = open_tab("/")
  tab.store(:local, "sheet", json.encode(sheet))
  tab.reload()
  tab
}

pub fn open_at(step: Step, sheet: Sheet) -> BrowserTab {
  tab = open_with(sheet)
  tab.click(tab_for(step))
  tab
}

// A step's tab, whether or not it has a badge.
pub fn tab_for(step: Step) -> Text { css("[role=tab]", showing: step.label) }

pub table Device | width: Int | height: Int | has_touch: Bool {
  desktop        | 1280       | 900         | false
  small_window   | 360        | 700         | false
  phone          | 360        | 700         | true
}

pub fn open_on(device: Device, sheet: Sheet) -> BrowserTab {
  tab = open_blank_tab()
  if device.has_touch { tab.add_touch_screen() }
  tab.resize(device.width, device.height)
  tab.visit("/")
  tab.store(:local, "sheet", json.encode(sheet))
  tab
}

pub fn choose_file(tab: BrowserTab, contents: [u8]) {
  tab.add_file("quotes.json", "application/json", contents)
  tab.type(css("input[type=file]"), "quotes.json")
}

// Opens a file in a colleague's browser, which has nothing saved.
pub fn open_elsewhere(contents: [u8]) -> BrowserTab {
  tab = open_tab("/", browser: "colleague")
  choose_file(tab, contents)
  tab
}

// Presses Save, and gives what's in the file.
pub fn saved_file(tab: BrowserTab) -> List<u8> {
  tab.click("Save")
  [saved] = tab.downloads() else panic("one file should have been saved")
  saved.body
}

pub fn headline(tab: BrowserTab) -> Text { tab.texts(css(".verdict h2")).join("") }

pub fn totals(tab: BrowserTab) -> List<Text> { tab.texts(css(".range strong")) }

pub fn estimate_fields(tab: BrowserTab) -> List<Text> {
  ["Low", "High", "Paid"].map(name => tab.value(name))
}

pub fn enter(tab: BrowserTab, field: Str, text: Str) {
  tab.type(field, text)
  tab.press("enter")
}

// Each run of terms in Over time, as in "1 to 35 months: Birch".
pub fn runs(tab: BrowserTab) -> List<Text> {
  tab.click("Over time")
  (terms, winners) = (tab.texts(css(".run span")), tab.texts(css(".run strong")))
  List.filled_by(terms.size, at => "{terms[at]}: {winners[at]}")
}
