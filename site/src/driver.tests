// Steps that the page tests share.
import json
import test_tabs { BrowserTab, css, open_tab }
import ./rules/sheet { Sheet }

pub fn open_with(sheet: Sheet) -> BrowserTab {
  tab = open_tab("/")
  tab.store(:local, "sheet", json.encode(sheet))
  tab.reload()
  tab
}

pub fn headline(tab: BrowserTab) -> Text { tab.texts(css(".verdict h2")).join("") }

pub fn totals(tab: BrowserTab) -> List<Text> { tab.texts(css(".range strong")) }

pub fn enter(tab: BrowserTab, field: Str, text: Str) {
  tab.type(field, text)
  tab.press("enter")
}

// Each run of terms in Over time, as in "1 to 35 months: Birch".
pub fn runs(tab: BrowserTab) -> List<Text> {
  tab.click("Over time")
  (terms, winners) = (tab.texts(css(".run span")), tab.texts(css(".run strong")))
  List.filled_by(terms.size, at => "{terms[at]}: {winners[at]}")
}
