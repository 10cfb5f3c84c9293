// A price that's entered for the months after a cover ends says nothing about the months before.
import test_tabs { BrowserTab, css, open_tab, role }
import ./driver { enter, headline, open_elsewhere, open_with, runs, saved_file, totals }
import ./rules/quote { Estimate, Line }
import ./rules/samples { care, installed, warranty }

with test_tabs

fn refusal(months: Str, from: Int, need: Str = "Support") -> Text {
  "Nothing would cover {need} for {months}, since the line “Support” is only a price from month "
    + "{from}. Change or remove that line first."
}

// Ash's lump sum covers Support until month 12, and then it's $150 a month.
fn open_with_later_fee() -> BrowserTab {
  tab = open_with(warranty(12, estimate: Estimate { low: 200_00, high: 300_00, billing: :monthly }))
  tab.click("Gaps")
  tab.click("They've given a price")
  enter(tab, "Price", "150")
  tab.reload()
  tab.click("Quotes")
  tab
}

// The same, but the rest is $3,600 once, and the comparison has been through a file.
fn open_with_later_sum() -> BrowserTab {
  first = open_with(warranty(12))
  first.click("Questions")
  first.click("Enter their price")
  enter(first, "Price", "3,600")
  tab = open_elsewhere(saved_file(first))
  tab.click("Quotes")
  tab
}

fn change(tab: BrowserTab, line: Str, field: Str, text: Str) {
  tab.click("Change {line}")
  enter(tab, field, text)
}

test "cover can't be cut short before a later fee, until that fee starts sooner" {
  set_time_limit(2m)
  tab = open_with_later_fee()
  expect totals(tab) == ["$23,600", "$24,000"]
  change(tab, "Lump sum", "Last month for Support", "3")
  expect tab.texts(css("dialog [role=alert]")) == [refusal("months 4 to 12", 13)]
  tab.click("Cancel")
  expect tab.texts(css(".cover")) == ["Covers Support until month 12"]
  change(tab, "Support", "Free months", "3")
  change(tab, "Lump sum", "Last month for Support", "3")
  expect tab.texts(css(".cover")) == ["Covers Support until month 3"]
  expect totals(tab)[0] == "$24,950" and tab.has_text(css(".verdict"), "Birch saves you $950.")
}

test "the line before a later one-time price can go only once another covers its months" {
  set_time_limit(2m)
  tab = open_with_later_sum()
  tab.press_in("Needs covered by Lump sum", "backspace")
  expect tab.count(css(".toast"), showing: refusal("months 1 to 12", 13)) == 1
  expect tab.count(css(".side-a .chip"), showing: "Support") == 2
  tab.click("Remove Lump sum")
  expect tab.count(css(".toast"), showing: refusal("months 1 to 12", 13)) == 2
  expect not tab.is_visible("Put it back") and totals(tab)[0] == "$23,600"
  for _ in 0..2 { tab.click(css(".toast:last-child button")) }

  tab.click("Add a line for Ash")
  tab.type("Description", "Warranty")
  tab.type("Price", "0")
  enter(tab, "Pick a need", "Support")
  tab.click(css("dialog summary"))
  tab.type("Cover for Support", "Until a month")
  enter(tab, "Last month for Support", "12")
  tab.press_in("Needs covered by Lump sum", "backspace")
  expect tab.texts(css(".side-a .chip")).map(chip => chip.first_bytes(7))
    == ["Install", "Support", "Support"]
  expect totals(tab)[0] == "$23,600"

  // Once the need has gone, no line has to cover it.
  tab.click("Needs")
  tab.click("Remove Support")
  tab.click("Quotes")
  tab.click("Remove Warranty")
  expect totals(tab)[0] == "$23,600" and not tab.is_visible("Change Warranty")
}

test "a fee that the buyer adds, or that's for a whole gap, still covers its free months" {
  tab = open_with(installed([care(250_00, :monthly)]))
  if each(false, true) {
    tab.click(css(".box.gap"))
    tab.click("They've given a price")
  } else {
    tab.click("Quotes")
    tab.click("Add a line for Ash")
    tab.type("Description", "Help")
    enter(tab, "Pick a need", "Support")
  }

  tab.type("Paid", "Monthly")
  tab.type("Free months", "12")
  enter(tab, "Price", "150")
  tab.click("Gaps")
  expect tab.is_visible("Ash leaves out nothing") and totals(tab)[0] == "$23,600"
  expect headline(tab) == "Ash is cheaper"
}

test "a later price stays one, whichever way it's paid" {
  set_time_limit(2m)
  (tab, paid) = if each(false, true) {
    (open_with_later_fee(), "One time")
  } else {
    (open_with_later_sum(), "Yearly")
  }

  tab.click("Change Support")
  tab.type("Paid", paid)
  tab.click("Save line")
  change(tab, "Lump sum", "Last month for Support", "11")
  expect tab.texts(css("dialog [role=alert]")) == [refusal("month 12", 13)]
}

test "a later fee can't take more free months than other lines cover" {
  set_time_limit(2m)
  tab = open_with_later_fee()
  change(tab, "Support", "Free months", "0")
  change(tab, "Support", "Free months", "15")
  expect tab.texts(css("dialog [role=alert]")) == [refusal("months 13 to 15", 16)]
  expect totals(tab)[0] == "$25,400"
}

test "a later price can't cover the earlier months of another need" {
  set_time_limit(2m)
  tab = open_with_later_fee()
  enter(tab, "Needs covered by Support", "Training")
  expect tab.count(css(".toast"), showing: refusal("months 1 to 12", 13, need: "Training")) == 1
  expect totals(tab) == ["$23,600", "$24,000"]
  tab.click("Needs")
  enter(tab, "New need", "Backup")
  tab.click("Gaps 2 to price")
  tab.click(css(".side-a button", text: "It's already in a line…"))
  tab.click(role(:menuitem, "Support"))
  expect tab.count(css(".toast"), showing: refusal("months 1 to 12", 13, need: "Backup")) == 1
  expect totals(tab)[0] == "More than $23,600"
}

test "a later price is refused if another tab has cut the cover short meanwhile" {
  tab = open_with(warranty(12))
  tab.click(css(".box.gap"))
  tab.click("They've given a price")
  other = open_tab("/")
  other.click(css(".name", text: "Lump sum"))
  enter(other, "Last month for Support", "3")
  enter(tab, "Price", "3,600")
  expect tab.texts(css("dialog [role=alert]")) == [refusal("months 4 to 12", 13)]
  expect totals(tab)[0] == "More than $20,000"
}

test "a fee before a later price can stop later, but not sooner" {
  set_time_limit(2m)
  starter = Line { ..care(100_00, :monthly), side: :a, name: "Starter", stop: 12 }
  tab = open_with(installed([care(250_00, :monthly), starter]))
  tab.click(css(".box.gap"))
  tab.click("They've given a price")
  tab.type("Paid", "Monthly")
  enter(tab, "Price", "150")
  expect totals(tab)[0] == "$24,800"
  tab.click("Quotes")
  change(tab, "Starter", "Stops after month", "6")
  expect tab.texts(css("dialog [role=alert]")) == [refusal("months 7 to 12", 13)]
  expect totals(tab)[0] == "$24,800"
  enter(tab, "Stops after month", "18")
  expect totals(tab)[0] == "$25,400"
}

test "a longer term still uses the old estimate, after a firm one-time price" {
  tab = open_with(warranty(12, estimate: Estimate { low: 2_000_00, high: 3_000_00 }))
  tab.click("Gaps")
  tab.click("They've given a price")
  enter(tab, "Price", "7,000")
  expect totals(tab)[0] == "$27,000" and tab.is_visible("Ash leaves out nothing")
  expect runs(tab)
    == ["1 to 55 months: Birch", "56 to 60 months: No winner", "61 to 120 months: Ash"]
}
