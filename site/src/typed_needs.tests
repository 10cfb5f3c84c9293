// A need's name that's typed for a line, but not picked from the list.
import json
import test_tabs { BrowserTab, css, role }
import ./driver { enter, headline, open_at, totals }
import ./rules/quote { Estimate, Line }
import ./rules/samples { care, install, installed, support }
import ./rules/sheet { Sheet }

with test_tabs

const cell = "Needs covered by Extra care"

// Ash is $23,600, of which Support is estimated at $100 a month, and Birch is $24,000.
fn estimated() -> Sheet {
  var sheet = installed([care(250_00, :monthly)])
  sheet.set_estimate(:a, support, Estimate { low: 100_00, high: 100_00, billing: :monthly })
  sheet
}

fn fill_form(tab: BrowserTab, typed: Str) {
  tab.click("Add a line for Ash")
  tab.type("Description", "Extra care")
  tab.type("Price", "3,000")
  tab.type("Pick a need", typed)
}

fn need_count(tab: BrowserTab) -> Int {
  tab.click("Needs")
  tab.count(css(".need-row"))
}

test "a need's whole name counts as picked when the form is saved" {
  tab = open_at(:quotes, estimated())
  fill_form(tab, "support")
  tab.click("Save line")
  expect totals(tab)[0] == "$23,000" and tab.has_text(css(".verdict"), "Ash saves you $1,000.")
  tab.click("Undo")
  expect totals(tab)[0] == "$23,600"
}

test "other text is refused by the form and cleared by the cell, where a whole name connects" {
  set_time_limit(2m)
  tab = open_at(:quotes, estimated())
  fill_form(tab, "Supp")
  tab.click("Save line")
  expect tab.texts(css("dialog [role=alert]"))
    == ["“Supp” isn't one of your needs. Pick from the list, or clear it."]
  expect totals(tab) == ["$23,600", "$24,000"]
  tab.type("Pick a need", "")
  tab.click("Save line")
  expect totals(tab)[0] == "$26,600"

  tab.type(cell, "Supp")
  tab.press("tab")
  expect tab.value(cell) == "" and totals(tab)[0] == "$26,600"
  tab.type(cell, "Support")
  tab.press("tab")
  expect tab.value(cell) == "" and tab.is_focused("Change Extra care")
  expect totals(tab)[0] == "$23,000" and headline(tab) == "Ash is cheaper" and need_count(tab) == 2
}

// Ash has a line that covers Install, but not yet Support, whose name is part of another need's.
fn unconnected() -> Sheet {
  var sheet =
    installed([Line { side: :a, name: "Extra care", price: 3_000_00, need_ids: [install] }])
  sheet.add_need("Support, café")
  sheet
}

fn saved(tab: BrowserTab) -> Sheet { json.decode<Sheet>(tab.stored(:local, "sheet") else "") }

table Ending     | is_in_form: Bool {
  save_button    | true
  enter_in_price | true
  tab_key        | false
  back_tab       | false
  another_field  | false
  blank_space    | false
  another_step   | false
  line_button    | false
}

fn end_by(tab: BrowserTab, ending: Ending) {
  match ending {
    :save_button => tab.tap("Save line")
    :enter_in_price => tab.press_in("Price", "enter")
    :tab_key => tab.press("tab")
    :back_tab => tab.press("shift+tab")
    :another_field => tab.click("Title")
    :blank_space => tab.tap(css(".lead"))
    :another_step => {
      tab.click("Needs")
      tab.click("Quotes")
    }
    :line_button => {
      tab.click("Change Extra care")
      tab.click("Save line")
    }
  }
}

test "however the typing ends, a whole name is connected, and other text changes nothing" {
  set_time_limit(4m)
  ending = Ending.all[each(0..8)]
  tab = open_at(:quotes, unconnected())
  texts: List<(Text, List<Text>?)> = [
    (" sUPPORT ", ["Install", "Support"]),
    ("SUPPORT, CAFÉ", ["Install", "Support, café"]),
    ("install", ["Install"]),
    ("Support,", none),
    ("Training", none),
  ]
  for (typed, covered) in texts {
    tab.store(:local, "sheet", json.encode(unconnected()))
    if ending.is_in_form { tab.click("Change Extra care") }
    tab.type(if ending.is_in_form { "Pick a need" } else { cell }, typed)
    end_by(tab, ending)
    is_refused = tab.count(css("dialog [role=alert]")) == 1
    expect (typed, is_refused) == (typed, ending.is_in_form and covered is none)
    if is_refused { tab.click("Cancel") }
    sheet = saved(tab)
    expect sheet.needs_of(sheet.lines[2]).map(need => need.name) == (covered else ["Install"])
    expect sheet.needs == unconnected().needs and tab.value(cell) == ""
  }
}

test "Escape picks nothing, then or later" {
  set_time_limit(2m)
  tab = open_at(:quotes, unconnected())
  tab.type(cell, "Support")
  tab.press("escape")
  expect tab.value(cell) == "" and tab.is_focused(cell)
  tab.press("tab")
  tab.click("Change Extra care")
  tab.type("Pick a need", "Support")
  tab.press("escape")
  expect tab.value("Pick a need") == "" and tab.is_focused("Pick a need")
  tab.click("Save line")
  expect saved(tab) == unconnected() and not tab.is_visible("Save line")
}

test "text that only found a need isn't picked as well" {
  set_time_limit(2m)
  tab = open_at(:quotes, unconnected())
  is_in_form = each(false, true)
  if is_in_form { tab.click("Change Extra care") }
  tab.type(if is_in_form { "Pick a need" } else { cell }, "Support")
  tab.click(role(:option, "Support, café"))
  tab.click(if is_in_form { "Save line" } else { "Title" })
  sheet = saved(tab)
  expect sheet.needs_of(sheet.lines[2]).map(need => need.name) == ["Install", "Support, café"]
}

test "the browser asks before a reload drops a name that's being typed in a cell" {
  tab = open_at(:quotes, unconnected())
  tab.type(cell, "Support")
  tab.reload()
  expect tab.browser_messages() == ["Leave site?"]
}

test "removing another need from the line doesn't drop the name that's being typed" {
  set_time_limit(2m)
  tab = open_at(:quotes, unconnected())
  is_in_form = each(false, true)
  if is_in_form { tab.click("Change Extra care") }
  tab.type(if is_in_form { "Pick a need" } else { cell }, "Support")
  tab.click(css(".multi-select:focus-within .chip-remove"))
  tab.click(if is_in_form { "Save line" } else { "Title" })
  sheet = saved(tab)
  expect sheet.needs_of(sheet.lines[2]).map(need => need.name) == ["Support"]
}

test "a new need can have any name, and typing it again doesn't add it twice" {
  set_time_limit(2m)
  sheet = installed([care(250_00, :monthly)])
  tab = open_at(:quotes, sheet)
  tab.click("Add a line for Ash")
  tab.type("Description", "Extra care")
  tab.type("Price", "500")
  for name in ["2", "new roof"] { enter(tab, "Pick a need", name) }
  tab.type("Pick a need", "NEW ROOF")
  tab.click("Save line")
  after = saved(tab)
  expect after.needs.map(need => need.name) == ["Install", "Support", "2", "new roof"]
  expect after.needs_of(after.lines[3]) == after.needs[2..]
  expect totals(tab) == ["More than $20,500", "More than $24,000"]
  tab.click("Undo")
  expect saved(tab) == sheet
}
