import json
import test_tabs { css, open_tab, role }
import ../driver { enter, headline, open_at, totals }
import ../rules/quote { Estimate }
import ../rules/samples { gutters, roof, roof_with_upkeep, tiles }
import ../rules/sheet { Sheet }

with test_tabs

test "each quote lists its own lines, and what they add up to" {
  tab = open_at(:quotes, roof())
  expect tab.texts(css(".side-b td strong")) == ["$7,000", "$2,000", "$3,600"]
  expect tab.texts(css(".check strong"))
    == ["1 line, for $10,000 once", "3 lines, for $9,000 once and $100 a month"]
}

test "connecting a line closes a gap, and doesn't count the line again" {
  tab = open_at(:quotes, roof())
  tab.type("Needs covered by New roof", "upk")
  tab.click(role(:option, "Upkeep"))
  enter(tab, "Name of vendor A", "Alder")
  expect totals(tab) == ["$10,000", "$12,600"] and headline(tab) == "Alder is cheaper"
}

test "a fee is added with its free months, and a new need, as one step" {
  tab = open_at(:quotes, roof())
  tab.click("Add a line for Birch")
  tab.type("Description", "Inspections")
  tab.type("Price", "$1,000.25")
  tab.type("Paid", "Yearly")
  tab.type("Free months", "12")
  tab.type("Pick a need", "Warranty")
  tab.click(role(:option, "Add “Warranty” as a new need"))
  tab.click("Save line")
  expect totals(tab)[1] == "$14,600.50" and tab.has_text(css(".verdict"), "2 gaps have")
  tab.click("Undo")
  expect totals(tab)[1] == "$12,600" and tab.has_text(css(".verdict"), "1 gap has")
}

test "a half-filled line isn't saved, and the next starts afresh" {
  tab = open_at(:quotes, roof())
  tab.click("Add a line for Birch")
  tab.click("Save line")
  expect tab.is_visible("Say what the line is for.")
  enter(tab, "Description", "Skip hire")
  expect tab.is_visible("Enter the price as a number, such as 1250 or 99.50.")
  tab.type("Price", "5")
  tab.type("Paid", "Monthly")
  enter(tab, "Free months", "-1")
  expect tab.is_visible("From 0 to 119 months can be free.")
  tab.click("Cancel")
  tab.click("Add a line for Ash")
  expect tab.value("Description") == "" and totals(tab)[1] == "$12,600"
}

test "a line can be changed, removed and put back" {
  tab = open_at(:quotes, roof())
  tab.click("Change Care plan")
  expect tab.value("Price") == "100"
  enter(tab, "Price", "50")
  expect totals(tab)[1] == "$10,800"
  tab.click("Remove Guttering")
  expect totals(tab)[1] == "More than $8,800"
  tab.click("Put it back")
  expect totals(tab)[1] == "$10,800"
}

test "opening a line and saving it changes nothing" {
  tab = open_tab("/")
  tab.click(css(".name", text: each("Support contract", "Delivery", "Volume discount")))
  tab.click("Save line")
  expect not tab.is_visible("Save line") and tab.is_disabled("Undo")
}

test "a price that holds two sums isn't run together" {
  tab = open_at(:quotes, roof())
  tab.click("Change Tiling")
  for typed in ["8 $390", "$100 $200", "5€50", "1USD2"] {
    enter(tab, "Price", typed)
    expect tab.is_visible("Enter the price as a number, such as 1250 or 99.50.")
  }

  enter(tab, "Price", "USD 7 000.50")
  expect totals(tab)[1] == "$12,600.50"
}

test "a need that's left with only a discount is a gap" {
  var sheet = roof_with_upkeep(Estimate { low: 1_000_00, high: 1_500_00 })
  sheet.save_line(Line { side: :b, name: "Discount", price: -500_00, need_ids: [tiles, gutters] })
  tab = open_at(:quotes, sheet)
  tab.click("Remove Guttering")
  expect totals(tab)[1] == "More than $10,100" and headline(tab) == "No winner yet"
}

test "typing a need's whole name connects that need, and not a longer one" {
  var sheet = roof()
  for name in ["Phone support", "Support"] { sheet.add_need(name) }
  tab = open_at(:quotes, sheet)
  enter(tab, "Needs covered by New roof", "Support")
  tab.click("Next: Gaps")
  expect tab.texts(css(".side-a .gap-card h3")) == ["Upkeep", "Phone support"]
}

test "each need is picked by its own name, however the names nest and are ordered" {
  set_time_limit(2m)
  names: List<Text> = ["Café phone support", "Phone support", "Support", "Café", "Cafe"]
  listed = each(names, names.reversed())
  var sheet = roof()
  for name in listed { sheet.add_need(name) }
  tab = open_at(:quotes, sheet)
  var wanted: List<Int> = [tiles, gutters]
  for _, name in reverse listed {
    enter(tab, "Needs covered by New roof", " {name.lower_ascii()} ")
    wanted.push(sheet.needs.first_where(need => need.name == name)?.id else panic("it was added"))
    sheet.save_line(Line { ..sheet.lines[0], need_ids: wanted })
    saved = json.decode<Sheet>(tab.stored(:local, "sheet") else "")
    expect saved.gaps(:a) == sheet.gaps(:a)
  }
}
