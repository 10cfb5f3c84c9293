import test_tabs { BrowserTab, css, open_tab }
import ../driver { enter, headline, open_with, runs, totals }
import ../rules/samples { care, hosting, installed, lease, roof, warranty }
import ../rules/sheet { Sheet }

with test_tabs

const outdated = "Another tab has changed this line or its needs. Cancel, and open it again."

fn open_example_elsewhere() {
  other = open_tab("/")
  other.click("Example")
  other.click("Replace")
}

// Every comparison numbers its needs and lines from 1, so the form's ids now mean other things.
test "an open form doesn't overwrite a line of a comparison that another tab has opened" {
  tab = open_tab("/")
  tab.click(css(".name", text: "Network fit-out, lump sum"))
  var sheet = roof()
  sheet.add_lines(List.filled(10, Line { side: :b, name: "Skip hire", price: 100_00 }))
  _ = open_with(sheet)
  tab.click("Save line")
  expect totals(tab) == ["More than $10,000", "$13,600"] and tab.is_visible(outdated)
}

test "an open form doesn't cover a need of a comparison that another tab has opened" {
  tab = open_with(roof())
  tab.click(css(".box.gap"))
  tab.click("They've given a price")
  open_example_elsewhere()
  enter(tab, "Price", "500")
  expect totals(tab)[0] == "$89,200 – $106,220" and tab.is_visible(outdated)
}

test "two tabs can change lines at once, but neither undoes the other's change" {
  (name, total) = each(("Guttering", "$10,100"), ("Tiling", "$7,100"))
  first = open_with(roof())
  second = open_tab("/")
  first.click(css(".name", text: "Tiling"))
  second.click(css(".name", text: name))
  enter(second, "Price", "1500")
  enter(first, "Price", "5000")
  expect totals(first)[1] == total and totals(second)[1] == total
  expect first.is_visible(outdated) == (name == "Tiling")
}

// Ash covers the one need for $10,000, and Birch for $12,000.
fn change_birchs_price(typed: Str) -> BrowserTab {
  var sheet = Sheet()
  sheet.vendors = roof().vendors
  printing = sheet.add_need("Printing")
  sheet.save_line(Line { side: :a, name: "Printer", price: 10_000_00, need_ids: [printing] })
  sheet.save_line(Line { side: :b, name: "Press", price: 12_000_00, need_ids: [printing] })
  tab = open_with(sheet)
  tab.click(css(".name", text: "Press"))
  enter(tab, "Price", typed)
  tab
}

test "a price in another currency is refused" {
  tab = change_birchs_price(each("£9,000", "9000 EUR", "CA$9,000", "€9000 USD"))
  expect headline(tab) == "Ash is cheaper" and totals(tab) == ["$10,000", "$12,000"]
  expect tab.texts(css("dialog [role=alert]")) == [
    "This comparison is in USD. Convert the sum, or change the currency if both quotes are in the other one.",
  ]
}

test "a price in the comparison's currency, or in none, is taken" {
  tab = change_birchs_price(each("$9,000", "US$9,000", "9000 USD", "9000"))
  expect headline(tab) == "Birch is cheaper" and totals(tab) == ["$10,000", "$9,000"]
  expect tab.has_text(css(".verdict"), "$1,000")
}

fn open_line(sheet: Sheet, name: Str) -> BrowserTab {
  tab = open_with(sheet)
  tab.click(css(".name", text: name))
  tab
}

fn unfold(tab: BrowserTab) { tab.click(css("dialog summary")) }

test "a rise changes the winner, and is shown on the map" {
  tab = open_line(hosting(0), "Cloud")
  expect tab.has_text(css(".verdict"), "Birch saves you $1,200.")
  expect not tab.is_visible("Rise, % a year")
  unfold(tab)
  enter(tab, "Rise, % a year", "5")
  expect totals(tab) == ["$39,000", "$39,721.56"]
  expect tab.has_text(css(".verdict"), "Ash saves you $721.56.")
  expect tab.texts(css(".box small")) == ["36 bills: $1,050 a month, rising 5% a year"]
  expect runs(tab) == ["1 to 35 months: Birch", "36 to 120 months: Ash"]
}

test "a rise that's out of range is refused, and a blank one is none" {
  tab = open_line(hosting(5), "Cloud")
  enter(tab, "Rise, % a year", each("25.01", "-1", "2.345"))
  expect tab.is_visible("A rise is from 0 to 25% a year, with up to two decimals.")
  expect totals(tab)[1] == "$39,721.56"
  enter(tab, "Rise, % a year", "")
  expect totals(tab)[1] == "$37,800"
}

test "a fee that stops costs less, and leaves a gap" {
  tab = open_line(hosting(0), "Cloud")
  unfold(tab)
  enter(tab, "Stops after month", "24")
  expect totals(tab)[1] == "More than $25,200" and headline(tab) == "No winner yet"
  expect tab.texts(css(".box:not(.gap) small")) == ["24 × $1,050 a month until month 24"]
}

test "a stop that's out of range, or within the free months, is refused" {
  (stop, reason) = each(
    ("0", "A fee can stop at a month from 1 to 120."),
    ("121", "A fee can stop at a month from 1 to 120."),
    ("4.5", "A fee can stop at a month from 1 to 120."),
    ("3", "A fee has to stop later than its free months."),
  )
  tab = open_line(lease(), "Lease")
  tab.type("Free months", "3")
  enter(tab, "Stops after month", stop)
  expect tab.is_visible(reason) and totals(tab)[1] == "More than $12,000"
  enter(tab, "Stops after month", "4")
  expect totals(tab)[1] == "More than $500"
}

test "a fee that's made one-time loses its rise and its stop" {
  tab = open_line(lease(), "Lease")
  tab.type("Rise, % a year", "5")
  tab.type("Paid", "One time")
  expect not tab.is_visible("Rise, % a year")
  tab.click("Save line")
  expect totals(tab)[1] == "$500"
}

test "a lump sum's cover of one need can end, without changing its cost" {
  tab = open_line(roof(), "New roof")
  enter(tab, "Pick a need", "Warranty")
  unfold(tab)
  tab.type("Cover for Warranty", "Until a month")
  enter(tab, "Last month for Warranty", "12")
  expect tab.texts(css(".side-a .box:not(.gap) small")) == ["Covers Warranty until month 12"]
  expect totals(tab)[0] == "More than $10,000" and tab.count(css(".side-a .box.gap")) == 2
  enter(tab, "Contract term in months", "12")
  expect tab.count(css(".side-a .box.gap")) == 1
}

test "a last month of cover that's out of range is refused, and one can be taken back" {
  tab = open_line(warranty(12), "Lump sum")
  expect tab.value("Last month for Support") == "12"
  enter(tab, "Last month for Support", each("0", "121", "", "a year"))
  expect tab.is_visible("The last month for “Support” has to be from 1 to 120.")
  expect totals(tab)[0] == "More than $20,000"
  tab.type("Cover for Support", "Not stated")
  tab.click("Save line")
  expect totals(tab)[0] == "$20,000"
}

test "a need that's paid off stays covered, even when another is connected" {
  var sheet = lease()
  sheet.add_need("Toner")
  tab = open_line(sheet, "Lease")
  expect tab.count(css(".side-b .box.gap")) == 3
  tab.type("Cover for Copier", "For good")
  tab.click("Save line")
  tab.click("Quotes")
  enter(tab, "Needs covered by Lease", "Toner")
  expect tab.texts(css(".cover")) == ["Covers Copier for good"]
  expect tab.is_visible("$500 a month until month 24") and totals(tab)[1] == "More than $12,000"
  (term, left) = each(("25", "month 25"), ("36", "months 25 to 36"), ("120", "months 25 to 120"))
  enter(tab, "Contract term in months", term)
  tab.click("Next: Gaps")
  expect tab.texts(css(".side-b .gap-card h3")) == ["Servicing, {left}", "Toner, {left}"]
}

test "a need that's disconnected and connected again has no stated cover" {
  tab = open_with(warranty(12))
  tab.click("Quotes")
  tab.press_in("Needs covered by Lump sum", "backspace")
  enter(tab, "Needs covered by Lump sum", "Support")
  expect totals(tab)[0] == "$20,000" and tab.count(css(".cover")) == 0
}

test "opening a line with a rise, a stop or a cover and saving it changes nothing" {
  (sheet, name) = each((hosting(2.5), "Cloud"), (lease(), "Lease"), (warranty(12), "Lump sum"))
  tab = open_line(sheet, name)
  tab.click("Save line")
  expect not tab.is_visible("Save line") and tab.is_disabled("Undo")
}

test "a rise, a stop, a cover and a refusal can be read on a phone" {
  var sheet = warranty(12)
  sheet.save_line(Line { ..sheet.lines[0], billing: :yearly, free_months: 3, rise: 2.5, stop: 30 })
  tab = open_with(sheet)
  tab.resize(360, 600)
  price = "$20,000 a year from month 4 until month 30, rising 2.5% a year"
  for (step, words) in [("Side by side", "3 bills: {price}"), ("Quotes", "{price}")] {
    tab.click(step)
    expect tab.is_visible(words) and tab.is_visible("Covers Support until month 12")
    expect not tab.overflows_horizontally(css("html"))
  }

  tab.click("Change Lump sum")
  enter(tab, "Rise, % a year", "26")
  box = tab.bounding_box(css("dialog [role=alert]"))
  expect box.y >= 0.0 and box.y + box.height <= 600.0
  expect not tab.overflows_horizontally(css("dialog"))
}

test "a form with many mistakes refuses them one at a time" {
  set_time_limit(2m)
  tab = open_with(installed([care(250_00, :monthly)]))
  tab.click("Quotes")
  tab.click("Add a line for Ash")
  tab.type("Paid", "Monthly")
  unfold(tab)
  mistakes = [
    ("Description", "", "Say what the line is for.", "Help"),
    ("Price", "€100", "This comparison is in USD.", "100"),
    ("Free months", "120", "From 0 to 119 months can be free.", "0"),
    ("Rise, % a year", "26", "A rise is from 0 to 25% a year", "10"),
    ("Stops after month", "0", "A fee can stop at a month from 1 to 120.", "24"),
    ("Pick a need", "Supp", "“Supp” isn't one of your needs.", "Support"),
  ]
  for (field, wrong, _, _) in mistakes { tab.type(field, wrong) }
  for (field, _, reason, right) in mistakes {
    tab.click("Save line")
    expect (field, tab.has_text(css("dialog [role=alert]"), reason)) == (field, true)
    tab.type(field, right)
  }

  tab.click("Save line")
  expect tab.texts(css(".side-a td strong")) == ["$20,000", "$2,520"]
  expect totals(tab)[0] == "More than $22,520"
  tab.click("Next: Gaps")
  expect tab.texts(css(".gap-card h3")) == ["Support, months 25 to 36"]
}
