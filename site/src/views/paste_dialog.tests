import test_tabs { BrowserTab, css }
import ../driver { open_with, totals }
import ../rules/samples { roof }

with test_tabs

fn paste_extras() -> BrowserTab {
  tab = open_with(roof())
  tab.click("Quotes")
  tab.click("Paste lines for Birch")
  tab.type(
    css("textarea"),
    "Extras\nSkip hire $300\nAlarm 10/mo\nTotal care pack 45\nSubtotal $345",
  )
  tab
}

test "pasted lines are added in one step, without their total" {
  tab = paste_extras()
  expect tab.texts(css(".tally"))
    == ["2 lines, for $300 once and $10 a month. 3 rows won't be added."]
  tab.click("Add 2 lines")
  expect totals(tab) == ["More than $10,000", "$13,260"]
  tab.click("Undo")
  expect totals(tab)[1] == "$12,600"
}

test "the buyer has the last word on which rows are lines" {
  tab = paste_extras()
  tab.click("Total care pack")
  tab.click("Alarm")
  tab.click("Add 2 lines")
  expect totals(tab)[1] == "$12,945"
}

test "the tally counts every row that won't be added" {
  tab = paste_extras()
  tab.click("Skip hire")
  expect tab.texts(css(".tally")) == ["1 line, for $10 a month. 4 rows won't be added."]
}
