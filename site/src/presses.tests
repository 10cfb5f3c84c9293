// A press that comes while a field is still being typed in.
import json
import test_tabs { BrowserTab, css, in_row, role, wait }
import ./driver { Device, enter, estimate_fields, open_at, open_on, tab_for, totals }
import ./rules/example
import ./rules/quote { Estimate, Line }
import ./rules/samples { care, install, installed, support }
import ./rules/sheet { Sheet }
import ./steps { Step }

with test_tabs

// The pointer stays where it went down, as a person's does.
fn press(tab: BrowserTab, device: Device, target: Str) {
  if device.has_touch { return tab.tap(target) }
  tab.hover(target)
  tab.pointer_down()
  tab.pointer_up()
}

fn open_step(tab: BrowserTab) -> Text { tab.texts(css("[role=tab][aria-selected=true]")).join("") }

// Birch is $18,600, and Ash leaves Support out.
fn quotes() -> Sheet { installed([care(1_200_00, :yearly)]) }

test "a step opens at the first click after an estimate is typed" {
  tab = open_on(:desktop, quotes())
  tab.click(tab_for(:gaps))
  tab.type("Low", "100")
  tab.type("High", "200")
  press(tab, :desktop, "Questions")
  expect open_step(tab) == "Questions" and totals(tab)[0] == "$20,100 – $20,200"
}

test "on a small screen, a gap's buttons and Next open at the first press" {
  set_time_limit(2m)
  device = each(Device.small_window, Device.phone)
  (button, opened) = each(
    ("They've given a price", css("dialog form")),
    ("It's already in a line…", role(:menuitem, "Lump sum")),
    ("Next: Side by side", css(".box.gap")),
  )
  tab = open_on(device, quotes())
  tab.click(tab_for(:gaps))
  tab.type("Low", "1,000")
  tab.type("High", "2,000")
  press(tab, device, button)
  expect tab.is_visible(opened) and totals(tab)[0] == "$21,000 – $22,000"
}

test "a need is put back at the first press, and the name that was being typed is kept" {
  set_time_limit(2m)
  device = each(Device.desktop, Device.phone)
  tab = open_on(device, quotes())
  tab.click("Needs")
  tab.click("Remove Support")
  tab.type("Name of Install", "Fitting")
  press(tab, device, "Put it back")
  tab.reload()
  expect tab.texts(css(".need")) == ["Fitting", "Support"] and tab.browser_messages().is_empty()
}

// A step, what's typed there, and what's then pressed.
data Typing { step: Step, fields: List<(Text, Text)>, control: Text }

fn typings() -> List<Typing> {
  long_name = "Birch, Larch and Sycamore Facilities Management Limited"
  estimate: List<(Text, Text)> = [("Low", "1,000,000.01"), ("High", "2,000,000.02")]
  half: List<(Text, Text)> = [("Low", "€5")]
  term: List<(Text, Text)> = [("Contract term in months", "120")]
  nearer_term: List<(Text, Text)> = [("Contract term in months", "60")]
  vendor: List<(Text, Text)> = [("Name of vendor B", long_name)]
  need: List<(Text, Text)> = [("Needs covered by Lump sum", "Support")]
  [
    Typing { step: :needs, fields: [("Name of Support", long_name)], control: "Remove Install" },
    Typing { step: :needs, fields: [("Title", "Barn")], control: "New comparison" },
    Typing { step: :quotes, fields: vendor, control: "Add a line for Ash" },
    Typing { step: :quotes, fields: need, control: "Change Lump sum" },
    Typing { step: :quotes, fields: need, control: "Remove Fitting" },
    Typing { step: :quotes, fields: need, control: tab_for(:over_time) },
    Typing { step: :gaps, fields: estimate, control: tab_for(:side_by_side) },
    Typing { step: :gaps, fields: estimate, control: "Use Birch's price" },
    Typing { step: :gaps, fields: half, control: "They've given a price" },
    Typing { step: :gaps, fields: half, control: css(".next") },
    Typing { step: :side_by_side, fields: term, control: css(".box.gap") },
    Typing { step: :side_by_side, fields: term, control: css(".name", text: "Care plan") },
    Typing { step: :over_time, fields: term, control: css(".next") },
    Typing { step: :questions, fields: nearer_term, control: "Enter their price" },
  ]
}

// What the page shows and has saved once the control has been pressed.
fn outcome(tab: BrowserTab, device: Device, typing: Typing, leaves_first: Bool) -> (Text, Text?) {
  tab.store(:local, "sheet", json.encode(installed([care(250_00, :monthly)])))
  tab.reload()
  tab.click(tab_for(typing.step))
  for (field, text) in typing.fields { tab.type(field, text) }
  if leaves_first { tab.click(css(".product")) }
  press(tab, device, typing.control)
  (tab.screen(), tab.stored(:local, "sheet"))
}

test "a press does just what it would have if the field had been left first" {
  set_time_limit(4m)
  device = Device.all[each(0..3)]
  tab = open_on(device, quotes())
  for typing in typings().chunks(7).list()[each(0, 1)] {
    expect (typing, outcome(tab, device, typing, false))
      == (typing, outcome(tab, device, typing, true))
  }
}

test "a press lands even if leaving a field saves an estimate and changes the verdict" {
  set_time_limit(2m)
  use_birch = "Use Birch's price"
  (width, height) = each((360, 700), (360, 1400), (1280, 800))
  tab = open_at(:gaps, quotes())
  tab.resize(width, height)
  tab.type("Low", "1,000,000.01")
  tab.type("High", "2,000,000.02")
  press(tab, :desktop, use_birch)
  expect estimate_fields(tab) == ["1200", "1200", "yearly"] and tab.is_focused(use_birch)
  tab.press("ctrl+z")
  expect estimate_fields(tab) == ["1000000.01", "2000000.02", "once"]
}

test "a press lands on a button that saving the field takes away" {
  set_time_limit(2m)
  device = each(Device.desktop, Device.phone)
  tab = open_on(device, installed([care(250_00, :monthly)]))
  tab.click(tab_for(:gaps))
  tab.type("Low", "100")
  tab.type("High", "200")
  press(tab, device, css(".next-question"))
  expect open_step(tab) == "Questions" and totals(tab)[0] == "$20,100 – $20,200"
  expect tab.count(css(".next-question")) == 0
}

test "a line is put back, and the estimate is kept, even though its gap then closes" {
  set_time_limit(2m)
  device = each(Device.desktop, Device.phone)
  tab = open_on(device, quotes())
  tab.click("Quotes")
  tab.click("Remove Lump sum")
  tab.click(tab_for(:gaps))
  tab.type(in_row("Install", "Low"), "100")
  tab.type(in_row("Install", "High"), "200")
  press(tab, device, "Put it back")
  var expected = quotes()
  expected.set_estimate(:a, install, Estimate { low: 100_00, high: 200_00 })
  expect tab.stored(:local, "sheet") == json.encode(expected)
}

test "Save, Undo and a toast's Dismiss all come after what was being typed" {
  set_time_limit(2m)
  device = each(Device.desktop, Device.phone)
  tab = open_on(device, quotes())
  tab.type("Title", "Barn")
  press(tab, device, "Save")
  expect tab.downloads().map(file => json.decode<Sheet>(file.body).title) == ["Barn"]
  tab.type("Title", "Shed")
  press(tab, device, "Undo")
  expect tab.value("Title") == "Barn"
  press(tab, device, "Redo")
  expect tab.value("Title") == "Shed"
  enter(tab, "Contract term in months", "0")
  tab.type("Contract term in months", "12")
  press(tab, device, "Dismiss")
  expect tab.count(css(".toast")) == 0 and totals(tab)[1] == "$16,200"
}

test "Redo has nothing to redo once it has saved what was being typed" {
  tab = open_on(:desktop, quotes())
  enter(tab, "Contract term in months", "24")
  tab.click("Undo")
  tab.type("Title", "Barn")
  press(tab, :desktop, "Redo")
  expect tab.value("Title") == "Barn" and tab.value("Contract term in months") == "36"
  expect tab.is_disabled("Redo")
}

test "a press that slides off its button does nothing, but the field is still saved" {
  tab = open_on(:desktop, quotes())
  tab.type("Contract term in months", "12")
  tab.hover("Questions")
  tab.pointer_down()
  tab.point_at(css(".product"), 5.0, 5.0)
  tab.pointer_up()
  expect open_step(tab) == "Side by side" and totals(tab)[1] == "$16,200"
}

test "a press on a field, its label or its box moves the focus there" {
  set_time_limit(2m)
  device = each(Device.small_window, Device.phone)
  tab = open_on(device, quotes())
  for (step, repeats, target, field) in [
    (Step.gaps, 3, css(".gap-card input[name=high]"), "High"),
    (Step.gaps, 3, css(".heading .input > span"), "Contract term in months"),
    (Step.quotes, 2, css(".side-a .multi-select"), "Needs covered by Lump sum"),
  ] {
    tab.click(tab_for(:quotes))
    tab.type("Name of vendor B", "Birch, Larch and Sycamore ".repeat(repeats))
    if step == :gaps {
      tab.click(tab_for(:gaps))
      tab.type("Low", "€{field.size}")
    }

    press(tab, device, target)
    expect (field, tab.is_focused(field)) == (field, true)
  }
}

test "a need comes back with its name and its lines, whatever was being typed" {
  set_time_limit(2m)
  (step, field, text, covered) = each(
    (Step.needs, "Name of Install", "support", [support][..]),
    (Step.quotes, "Needs covered by Care plan", "Install", [support, install][..]),
  )
  tab = open_on(:desktop, quotes())
  tab.click("Needs")
  tab.click("Remove Support")
  tab.click(tab_for(step))
  tab.type(field, text)
  press(tab, :desktop, "Put it back")
  var expected = quotes()
  expected.save_line(Line { ..expected.lines[2], need_ids: covered })
  expect tab.stored(:local, "sheet") == json.encode(expected)
}

test "a line that's called “Put it back” puts nothing back" {
  var sheet = quotes()
  sheet.save_line(Line { ..sheet.lines[0], name: "Put it back" })
  tab = open_on(:desktop, sheet)
  tab.click("Needs")
  tab.click("Remove Support")
  tab.click("Side by side")
  tab.type("Title", "Barn")
  press(tab, :desktop, css(".name", text: "Put it back"))
  expect tab.value("Description") == "Put it back" and tab.texts(css(".need")) == ["Install"]
}

test "nothing is put back by a press that slides off, and nothing twice by one that lands" {
  set_time_limit(2m)
  tab = open_on(:desktop, quotes())
  enter(tab, "Title", "Barn")
  tab.click("Needs")
  tab.click("Remove Support")
  tab.click("New need")
  press(tab, :desktop, "Put it back")
  enter(tab, "Name of Install", "Fitting")
  expect tab.value("Title") == "Barn" and tab.count(css(".need-row")) == 2
  tab.click("Remove Support")
  tab.type("Title", "Shed")
  tab.hover("Put it back")
  tab.pointer_down()
  tab.point_at(css(".product"), 5.0, 5.0)
  tab.pointer_up()
  tab.reload()
  expect tab.value("Title") == "Shed" and tab.texts(css(".need")) == ["Fitting"]
}

test "a press answers the question that it was on, though the typed term reorders them" {
  set_time_limit(2m)
  device = each(Device.desktop, Device.phone)
  tab = open_on(device, example.office())
  tab.click("Questions")
  tab.type("Contract term in months", "12")
  press(tab, device, css(".question:first-child button", text: "Enter their price"))
  expect tab.value("Description") == "Off-site backup"
  expect tab.has_text(css(".question:first-child"), "Meeting room video")
}

test "dragging a need saves the name that was being typed" {
  tab = open_on(:desktop, quotes())
  tab.click("Needs")
  tab.type("Name of Install", "Fitting")
  handle = "[aria-label='Your needs'] li"
  tab.drag(css("{handle}:last-child > button"), css("{handle}:first-child > button"))
  wait(1s)
  tab.reload()
  expect tab.texts(css(".need")) == ["Support", "Fitting"]
}
