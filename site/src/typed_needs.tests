// A need's name that's typed for a line, but not picked from the list.
import test_tabs { BrowserTab, css }
import ./driver { enter, headline, open_with, totals }
import ./rules/quote { Estimate }
import ./rules/samples { care, installed, support }

with test_tabs

const cell = "Needs covered by Extra care"

// Ash is $23,600, of which Support is estimated at $100 a month, and Birch is $24,000.
fn open_quotes() -> BrowserTab {
  var sheet = installed([care(250_00, :monthly)])
  sheet.set_estimate(:a, support, Estimate { low: 100_00, high: 100_00, billing: :monthly })
  tab = open_with(sheet)
  tab.click("Quotes")
  tab
}

fn fill_form(tab: BrowserTab, typed: Str) {
  tab.click("Add a line for Ash")
  tab.type("Description", "Extra care")
  tab.type("Price", "3,000")
  tab.type("Pick a need", typed)
}

fn need_count(tab: BrowserTab) -> Int {
  tab.click("Needs")
  tab.count(css(".need-row"))
}

test "a need's whole name counts as picked when the form is saved" {
  tab = open_quotes()
  fill_form(tab, "support")
  tab.click("Save line")
  expect totals(tab)[0] == "$23,000" and tab.has_text(css(".verdict"), "Ash saves you $1,000.")
  tab.click("Undo")
  expect totals(tab)[0] == "$23,600"
}

test "other text is refused by the form and cleared by the cell, where a whole name connects" {
  set_time_limit(2m)
  tab = open_quotes()
  fill_form(tab, "Supp")
  tab.click("Save line")
  expect tab.texts(css("dialog [role=alert]"))
    == ["“Supp” isn't one of your needs. Pick from the list, or clear it."]
  expect totals(tab) == ["$23,600", "$24,000"]
  tab.type("Pick a need", "")
  tab.click("Save line")
  expect totals(tab)[0] == "$26,600"

  tab.type(cell, "Supp")
  tab.press("tab")
  expect tab.value(cell) == "" and totals(tab)[0] == "$26,600"
  tab.type(cell, "Support")
  tab.press("tab")
  expect tab.value(cell) == "" and tab.is_focused("Change Extra care")
  expect totals(tab)[0] == "$23,000" and headline(tab) == "Ash is cheaper" and need_count(tab) == 2
}
