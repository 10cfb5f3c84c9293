import test_tabs { css, open_tab }
import ./driver { Device, enter, headline, open_at, open_on, open_with, totals }
import ./rules/quote { Estimate }
import ./rules/samples { care, installed, roof, roof_with_upkeep }
import ./rules/sheet { Sheet }

with test_tabs

test "a first visit shows the example, where the lower quote isn't the winner" {
  tab = open_tab("/")
  expect headline(tab) == "No winner yet"
  expect tab.texts(css(".range .muted")) == ["quotes $75,100", "quotes $94,853.50"]
  expect totals(tab) == ["$89,200 – $106,220", "$95,853.50 – $97,353.50"]
}

test "a new term changes the totals, is saved, and can be undone and redone" {
  tab = open_with(roof())
  enter(tab, "Contract term in months", "6")
  expect headline(tab) == "Birch is cheaper" and totals(tab)[1] == "$9,600"
  tab.click("Undo")
  expect totals(tab)[1] == "$12,600" and tab.is_disabled("Undo")
  tab.click("Needs")
  tab.press("ctrl+shift+z")
  tab.reload()
  expect totals(tab)[1] == "$9,600"
}

test "the last 200 changes can be undone" {
  set_time_limit(4m)
  tab = open_with(roof())
  for draft in 1..=201 { enter(tab, "Title", "Draft {draft}") }
  for _ in 0..200 { tab.click("Undo") }
  expect tab.value("Title") == "Draft 1" and tab.is_disabled("Undo")
}

test "a term that's out of range is turned down" {
  tab = open_with(roof())
  enter(tab, "Contract term in months", each("0", "121", "", "three"))
  expect tab.is_visible("A contract runs for 1 to 120 months.")
  expect tab.value("Contract term in months") == "36"
  expect totals(tab)[1] == "$12,600"
}

test "the currency changes the sign, and converts nothing" {
  tab = open_with(roof())
  tab.type("Currency", "EUR")
  expect totals(tab)[1] == "€12,600"
}

test "two tabs keep each other's changes, and neither can undo the other's" {
  first = open_with(roof())
  second = open_tab("/")
  first.type("Title", "New roof")
  enter(second, "Contract term in months", "6")
  first.press("enter")
  expect second.value("Title") == "New roof" and totals(first)[1] == "$9,600"
  expect second.is_disabled("Undo")
  first.click("Undo")
  expect second.value("Title") == "" and totals(second)[1] == "$9,600"
}

test "the browser asks before leaving exactly while something typed isn't saved" {
  set_time_limit(2m)
  (clicks, field, text, button) = each(
    ("Needs", "Title", "Barn", ""),
    ("Needs", "Contract term in months", "6", ""),
    ("Needs", "New need", "Scaffold", ""),
    ("Needs", "Name of Tiles", "Slates", ""),
    ("Gaps", "High", "3", ""),
    ("Quotes", "Name of vendor A", "Alder", ""),
    ("Quotes|Change Tiling", "Price", "5", "Save line"),
    ("Quotes|Add a line for Ash", "Description", "Skip hire", "Cancel"),
    ("Quotes|Paste lines for Ash", "One on each row, with its price last", "Skip $5", "Add 1 line"),
  )
  tab = open_with(roof_with_upkeep(Estimate { low: 1_00, high: 2_00 }))
  for is_finished in [false, true] {
    for target in clicks.split('|') { tab.click(target) }
    tab.type(field, text)
    if is_finished and button.is_empty() { tab.press("enter") }
    if is_finished and not button.is_empty() { tab.click(button) }
    tab.reload()

    // The second reload adds nothing to these.
    expect tab.browser_messages() == ["Leave site?"]
  }
}

test "every step fits a phone, and Next brings its top into view" {
  tab = open_tab("/")
  tab.resize(360, 700)
  tab.click("Needs")
  for step in Step.all[1..] {
    expect not tab.overflows_horizontally(css("html"))
    tab.click("Next: {step.label}")
    expect -1.0 <= tab.bounding_box(css("[role=tablist]")).y < 700.0
  }

  expect not tab.overflows_horizontally(css("html"))
}

// Ash leaves Support out, and neither vendor has a line for any of these permits.
fn with_permits(permits: Int) -> Sheet {
  var sheet = installed([care(250_00, :monthly)])
  for _ in 0..permits { sheet.add_need("Permit") }
  sheet
}

test "on a phone, the six steps and the badge are whole" {
  set_time_limit(2m)
  permits = each(1, 50)
  tab = open_on(each(Device.small_window, Device.phone), with_permits(permits))
  tab.click("Gaps {1 + 2 * permits} to price")
  boxes = tab.bounding_boxes(css("[role=tab], [role=tab] .badge"))
  expect boxes.size == 7 and boxes.all(box => box.x >= 0.0 and box.x + box.width <= 360.0)
  expect not tab.overflows_horizontally(css("html, [role=tablist], [role=tab], [role=tab] .badge"))
}

test "on a phone, Paid is whole in Gaps and in a line's form" {
  set_time_limit(2m)

  // A menu cuts its text short without overflowing, so these are the widths that its longest choice
  // was seen to need. A touch screen has larger type.
  (device, needed) = each((Device.small_window, 97.5), (Device.phone, 111.0))
  tab = open_on(device, with_permits(0))
  tab.click("Gaps 1 to price")
  expect tab.bounding_box(css(".gap-card select")).width >= needed
  expect not tab.overflows_horizontally(css("html, .field-row"))
  tab.click("They've given a price")
  menu = css("dialog .paid select")
  for paid in ["One time", "Quarterly"] {
    tab.type(menu, paid)
    expect tab.bounding_box(menu).width >= needed
    expect not tab.overflows_horizontally(css("dialog, .field-row"))
  }
}

test "no run of clicks and typing breaks the page" {
  set_time_limit(4m)
  tab = open_at(Step.all[each(0..6)], roof())
  tab.run_random_steps(20)
}
