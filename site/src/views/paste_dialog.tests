import test_tabs { BrowserTab, css }
import ../driver { open_with, totals }
import ../rules/currency { Currency }
import ../rules/samples { comparison, roof }

with test_tabs

// Birch's quote comes to $12,600 over 36 months before anything is added.
fn paste(text: Str, currency: Currency = :usd) -> BrowserTab {
  var sheet = roof()
  sheet.currency = currency
  tab = open_with(sheet)
  tab.click("Quotes")
  tab.click("Paste lines for Birch")
  tab.type(css("textarea"), text)
  tab
}

fn paste_extras() -> BrowserTab {
  paste("Extras\nSkip hire $300\nAlarm $10/mo\nTotal care pack 45\nSubtotal $345")
}

test "pasted lines are added in one step, without their total" {
  tab = paste_extras()
  expect tab.texts(css(".tally"))
    == ["2 lines, for $300 once and $10 a month. 3 rows won't be added."]
  tab.click("Add 2 lines")
  expect totals(tab) == ["More than $10,000", "$13,260"]
  tab.click("Undo")
  expect totals(tab)[1] == "$12,600"
}

test "the buyer has the last word on which rows are lines" {
  tab = paste_extras()
  tab.click("Total care pack")
  tab.click("Alarm")
  tab.click("Add 2 lines")
  expect totals(tab)[1] == "$12,945"
}

test "the tally counts every row that won't be added" {
  tab = paste_extras()
  tab.click("Skip hire")
  expect tab.texts(css(".tally")) == ["1 line, for $10 a month. 4 rows won't be added."]
}

test "a row in doubt shows how it was read and why, and is added that way if it's ticked" {
  tab = paste("Weekly cleaning $150\nOne-time setup of monthly reporting $500\nTotal daily care $9")
  expect tab.texts(css(".paste .price")) == ["$150", "$500 a month", "$9"]
  expect tab.texts(css(".paste .badge")) == [
    "Can't bill at this rate",
    "Unclear period",
    "Looks like a total",
    "Can't bill at this rate",
  ]
  expect tab.texts(css(".tally")) == ["3 rows won't be added."]
  expect tab.count(css(".paste :checked")) == 0 and tab.is_disabled("Add 0 lines")
  tab.click("One-time setup of monthly reporting")
  tab.click("Add 1 line")
  expect totals(tab)[1] == "$30,600"
}

test "rows with one clear period are all ticked" {
  tab = paste("""
    Support every month $85
    License per annum $850
    Monthly fee $450 a month
    3 year warranty $300
    Handover day $1,500
    Bi-fold doors $900
    """)
  expect tab.texts(css(".tally")) == ["6 lines, for $2,700 once, $535 a month, and $850 a year."]
  tab.click("Add 6 lines")
  expect totals(tab)[1] == "$37,110"
}

test "a quote's number and date aren't added as prices" {
  tab = paste("""
    Quote No. 10482
    Valid until 31 March 2027
    Installation $2,400
    Delivery 385.50
    Support $85 a month
    """)
  expect tab.texts(css(".tally"))
    == ["3 lines, for $2,785.50 once and $85 a month. 2 rows won't be added."]
  tab.click("Add 3 lines")
  expect totals(tab)[1] == "$18,445.50"
}

test "bare numbers are prices in a paste that has no currency" {
  tab = paste("Installation 2400\nSupport 85/mo")
  tab.click("Add 2 lines")
  expect totals(tab)[1] == "$18,060"
}

test "ticking a row in doubt takes it out of the count, and one Undo takes all the lines away" {
  tab = paste("Extras\nSkip hire $300\nAlarm 10/mo\nSubtotal $300")
  expect tab.is_checked("Skip hire") and tab.count(css(".paste :checked")) == 1
  expect tab.texts(css(".paste .badge"))
    == ["No clear price", "No currency sign", "Looks like a total"]
  expect tab.texts(css(".tally")) == ["1 line, for $300 once. 3 rows won't be added."]
  tab.click("Alarm")
  expect tab.texts(css(".tally"))
    == ["2 lines, for $300 once and $10 a month. 2 rows won't be added."]
  tab.click("Add 2 lines")
  expect totals(tab)[1] == "$13,260"
  tab.click("Undo")
  expect totals(tab)[1] == "$12,600"
}

test "a tick doesn't pass to another row when the text changes" {
  tab = paste("Access points 8 x $390")
  tab.click("Access points 8 x")
  tab.type(css("textarea"), "Painting $2,000 to $3,000\nAccess points 8 x $390")
  expect tab.texts(css(".paste .badge")) == ["Has another sum", "May be a unit price"]
  expect tab.count(css(".paste :checked")) == 1 and tab.is_checked("Access points 8 x")
}

test "on a phone, a row's reasons leave room for its name" {
  tab = paste("Total care $1,050/month x 36 $37,800")
  tab.resize(360, 700)
  expect tab.bounding_box(css(".paste li label")).width >= 140.0
  expect not tab.overflows_horizontally(css(".paste ul"))
}

test "a row stays unticked when another row is corrected" {
  tab = paste("Skip hire $30\nOptional weathervane $900")
  tab.click("Optional weathervane")
  tab.type(css("textarea"), "Skip hire $300\nOptional weathervane $900")
  expect tab.texts(css(".tally")) == ["1 line, for $300 once. 1 row won't be added."]
}

// The first starts ticked, the second doesn't, and the third does only when it's alone.
table Sample | label: Str        | price: Str {
  skip_hire  | "Skip hire"       | "$300"
  cleaning   | "Weekly cleaning" | "$170"
  alarm      | "Alarm"           | "10"
}

test "a row keeps the buyer's tick, wherever it moves and whatever is around it" {
  set_time_limit(2m)
  chosen = Sample.all[each(0..3)]
  [one, other] = Sample.all.filter(row => row != chosen) else panic("there are three samples")
  texts: List<List<Sample>> = [
    [chosen],
    [one, chosen],
    [chosen, other],
    [other, one, chosen],
    [one],
  ]
  written = texts.map(rows => rows.map(row => "{row.label} {row.price}").join("\n"))
  tab = paste(written[each(0, 3)])
  tab.click(chosen.label)
  wanted = tab.is_checked(chosen.label)
  for at, rows in texts {
    tab.type(css("textarea"), written[at])
    for row in rows {
      at_first = row == :skip_hire or rows == [:alarm]
      expect tab.is_checked(row.label) == if row == chosen { wanted } else { at_first }
    }
  }
}

test "a row that's pasted twice can be unticked once" {
  tab = paste("Skip hire $300\nSkip hire $300")
  tab.click(css(".paste li:last-child input"))
  tab.type(css("textarea"), "Alarm $10\nSkip hire $300\nSkip hire $300")
  expect tab.texts(css(".tally")) == ["2 lines, for $310 once. 1 row won't be added."]
}

const mixed_currencies = "Press $9,000\nFreight €850\nDuty cad 300\nCAD drawings $500"

test "a row in another currency is shown as written, and can't be ticked" {
  tab = paste(mixed_currencies)
  expect tab.texts(css(".tally")) == ["2 lines, for $9,500 once. 2 rows won't be added."]
  expect tab.texts(css(".paste li .muted")) == ["Freight €850", "Duty cad 300"]
  expect tab.texts(css(".paste .badge")) == ["Another currency", "Another currency"]
  expect tab.count(css(".paste li input")) == 2
  tab.click("Add 2 lines")
  expect totals(tab)[1] == "$22,100"
}

test "a plain dollar sign fits a paste in Canadian dollars" {
  tab = paste(mixed_currencies, currency: :cad)
  expect tab.texts(css(".paste li .muted")) == ["Freight €850"]
  tab.click("Add 3 lines")
  expect totals(tab)[1] == "CA$22,400"
}

test "only the row in euros is added to a comparison in euros" {
  tab = paste(mixed_currencies, currency: :eur)
  expect tab.texts(css(".tally")) == ["1 line, for €850 once. 3 rows won't be added."]
  tab.click("Add 1 line")
  expect totals(tab)[1] == "€13,450"
}

fn warnings(tab: BrowserTab) -> List<Text> { tab.texts(css(".paste footer .mismatch p")) }

test "a paste that misses the vendor's total says so, and follows each change" {
  tab = paste("Cabling $4,000\n2 x switch $390\nTotal $4,780")
  expect warnings(tab)
    == ["The ticked rows come to $4,390 once, but the vendor's total is $4,780 once."]
  expect not tab.is_disabled("Add 2 lines")
  corrected = "Cabling $4,000\nTwo switches $780\nTotal $4,780"
  tab.type(css("textarea"), corrected)
  expect tab.count(css(".mismatch")) == 0
  tab.type(css("textarea"), "{corrected}\nOptional: extended warranty $900")
  expect warnings(tab)
    == ["The ticked rows come to $5,680 once, but the vendor's total is $4,780 once."]
  tab.click("Optional: extended warranty")
  expect tab.count(css(".mismatch")) == 0
}

test "a line that looks like a total by chance is missed until it's ticked" {
  tab = paste("Desk $500\nChair $500\nTable $1,000\nLamp $80\nTotal $2,080")
  expect warnings(tab)
    == ["The ticked rows come to $1,080 once, but the vendor's total is $2,080 once."]
  tab.click("Table")
  expect tab.count(css(".mismatch")) == 0
}

test "only the way of billing that misses its total is warned of, and Add still works" {
  tab = paste("""
    Cabling $4,000
    Switch $780
    Total $4,780
    Deposit due $1,000
    Support $85 a month
    Backup $20 a month
    Total $115 a month
    """)
  expect warnings(tab)
    == ["The ticked rows come to $105 a month, but the vendor's total is $115 a month."]
  tab.click("Add 4 lines")
  expect totals(tab)[1] == "$21,160"
}

test "no ticked rows come to 0, but a paste with no total isn't checked" {
  tab = paste("Switches 2 x $390\nTotal $780")
  expect warnings(tab) == ["The ticked rows come to $0 once, but the vendor's total is $780 once."]
  expect tab.count(css(".paste :checked")) == 0
  for text in ["Switches 2 x $390\nTotal €780", "Switches 2 x $390"] {
    tab.type(css("textarea"), text)
    expect tab.count(css(".mismatch")) == 0
  }
}

test "the warnings and Add stay in sight, however long the paste is" {
  set_time_limit(2m)
  tab = paste("Patch lead $7\n".repeat(60) + "Total $400\nTotal $90 a year\nTotal $30 a quarter")
  expect warnings(tab) == [
    "The ticked rows come to $420 once, but the vendor's total is $400 once.",
    "The ticked rows come to $0 a quarter, but the vendor's total is $30 a quarter.",
    "The ticked rows come to $0 a year, but the vendor's total is $90 a year.",
  ]
  for (width, height) in [(1280, 800), (1280, 500), (360, 640)] {
    tab.resize(width, height)
    frame = tab.bounding_box(css(".paste"))
    for box in [tab.bounding_box(css(".mismatch")), tab.bounding_box("Add 60 lines")] {
      expect 0.0 <= frame.y <= box.y < box.y + box.height <= frame.y + frame.height <= F64(height)
    }

    expect not tab.overflows_horizontally(css(".paste"))
  }
}

// Ash has no lines until these are added.
fn paste_for_ash(rows: [Str]) -> BrowserTab {
  tab = open_with(comparison(["Install"], []))
  tab.click("Quotes")
  tab.click("Paste lines for Ash")
  tab.paste(css("textarea"), rows.join("\n"))
  tab
}

test "a price with a minus in a cell of its own is held back" {
  tab = paste_for_ash([
    "Install - $2,000",
    "Loyalty\t-\t$250",
    "Loyalty\t−\t$260",
    "Loyalty\t$-\t270.00",
    "Loyalty\t-\t$\t280.00",
  ])
  expect tab.texts(css(".paste .badge")) == List.filled(4, Text("Charge or credit?"))
  expect tab.count(css(".paste :checked")) == 1 and tab.is_checked("Install")
  tab.click("Add 1 line")
  expect tab.texts(css(".range .muted"))[0] == "quotes $2,000"
}

test "a count before a period holds its row back, but a name or a one doesn't" {
  tab = paste_for_ash([
    "Five-yearly inspection $850",
    "Eighteen-monthly service $95",
    "Sixty monthly payments $70",
    "120 monthly payments $45",
    "Office 365 monthly $85",
    "One monthly fee $10",
  ])
  expect tab.texts(css(".paste .badge")) == List.filled(4, Text("Unclear period"))
  expect tab.count(css(".paste :checked")) == 2
  tab.click("Add 2 lines")
  expect tab.texts(css(".range .muted"))[0] == "quotes $3,420"
}

test "a row that's in doubt for two reasons gets one mark" {
  marks = [
    ("Weekly cleaning $100 to $150", "Has another sum"),
    ("Weekly cleaning 4 x $150", "May be a unit price"),
    ("Weekly cleaning per user $15", "Can't bill at this rate"),
    ("Six-monthly service per site $600", "Unclear period"),
    ("Credit per seat $20", "May be a unit price"),
    ("Refund 250", "Charge or credit?"),
  ]
  tab = paste_for_ash(marks.map(mark => mark.0))
  expect tab.texts(css(".paste .badge")) == marks.map(mark => Text(mark.1))
  expect tab.count(css(".paste :checked")) == 0
}
