import test_tabs { css, open_tab }
import ./driver { enter, headline, open_with, totals }
import ./rules/quote { Estimate }
import ./rules/samples { roof, roof_with_upkeep }

with test_tabs

test "a buyer goes from a blank page to a winner" {
  tab = open_tab("/")
  tab.click("Start your own")
  expect tab.is_focused("New need")
  for need in ["Design", "Hosting"] { enter(tab, "New need", need) }
  tab.click("Next: Quotes")
  for (vendor, price, billing, need) in [
    ("A", "5000", "One time", "Design"),
    ("B", "4000", "One time", "Design"),
    ("B", "40", "Monthly", "Hosting"),
  ] {
    tab.click("Add a line for Vendor {vendor}")
    tab.type("Description", "{need} by {vendor}")
    tab.type("Price", price)
    tab.type("Paid", billing)
    enter(tab, "Pick a need", need)
    tab.click("Save line")
  }

  expect headline(tab) == "No winner yet"
  tab.click("Next: Gaps")
  tab.type("Paid", "Yearly")
  tab.type("Low", "200")
  enter(tab, "High", "400")
  expect totals(tab) == ["$5,600 – $6,200", "$5,440"] and headline(tab) == "Vendor B is cheaper"
}

test "a buyer's own work is replaced only if they agree, and Undo brings it back" {
  tab = open_with(roof())
  tab.click("New comparison")
  tab.click("Cancel")
  expect headline(tab) == "No winner yet"
  tab.click("Example")
  tab.click("Replace")
  expect tab.value("Title") == "IT for the new office"
  tab.click("Undo")
  expect totals(tab)[1] == "$12,600"
}

test "a saved file opens again, and any other file changes nothing" {
  tab = open_with(roof())
  tab.click("Save")
  [saved] = tab.downloads() else panic("one file should have been saved")
  other = open_tab("/", browser: "colleague")
  other.add_file("notes.json", "application/json", `{"title":"Notes"}`.bytes)
  other.add_file("roof.json", "application/json", saved.body)
  other.type(css("input[type=file]"), "notes.json")
  expect other.is_visible("That file isn't a comparison that this page can open.")
  expect other.value("Title") == "IT for the new office"
  other.type(css("input[type=file]"), "roof.json")
  expect totals(other) == ["More than $10,000", "$12,600"]
}

test "a file replaces a buyer's own work if they agree" {
  tab = open_with(roof())
  tab.add_file("office.json", "application/json", json.encode(example.office()).bytes)
  for (answer, title) in [("Cancel", ""), ("Replace", "IT for the new office")] {
    tab.type(css("input[type=file]"), "office.json")
    tab.click(answer)
    expect tab.value("Title") == title
  }
}

test "a file that breaks a rule, or is over 500 KB, isn't opened" {
  sound = json.encode(roof_with_upkeep(Estimate { low: 100, high: 200 }))
  tab = open_tab("/")
  tab.add_file("sound.json", "application/json", sound.pad_end(500_000).bytes)
  refused = [
    sound.replace(`"low":100`, `"low":0`),
    sound.replace(`"id":4`, `"id":3`),
    sound.replace(`"term":36`, `"term":0`),
    sound.replace(`"next_id":8`, "\"next_id\":{Int.max_value()}"),
    sound.pad_end(500_001),
  ]
  tab.add_file("refused.json", "application/json", refused[each(0..5)].bytes)
  tab.type(css("input[type=file]"), "refused.json")
  expect tab.is_visible("That file isn't a comparison that this page can open.")
  expect tab.is_visible("Made-up example")
  tab.type(css("input[type=file]"), "sound.json")
  expect totals(tab) == ["$10,001 – $10,002", "$12,600"]
}

test "saved work that can't be read is owned up to" {
  tab = open_tab("/")
  tab.store(:local, "sheet", "broken")
  tab.reload()
  expect tab.has_text(css(".alert"), "couldn't be read")
}

test "the work goes on when the browser can't save it" {
  tab = open_with(roof())
  tab.set_storage_full(true)
  enter(tab, "Contract term in months", "6")
  tab.type("Currency", "EUR")
  expect totals(tab)[1] == "€9,600"
}

const too_large = "This comparison is too large for its file to be opened here again."

fn sheet_of_size(bytes: Int, letter: Str) -> Sheet {
  var sheet = roof()
  room = bytes - json.encode(sheet).size
  sheet.rename_need(1, "Tiles{letter.repeat(room / letter.size)}{"s".repeat(room % letter.size)}")
  sheet
}

test "Save says when Open would refuse the file" {
  tab = open_with(sheet_of_size(600_000, "s"))
  tab.click("Save")
  expect tab.is_visible(too_large)
}

test "every file is saved whole, and opens again unless Save said otherwise" {
  set_time_limit(2m)
  sheet = sheet_of_size(each(500_000, 500_001), each("s", "€"))
  tab = open_with(sheet)
  tab.click("Save")
  [saved] = tab.downloads() else panic("one file should have been saved")
  expect saved.body == json.encode(sheet).bytes
  was_warned = tab.is_visible(too_large)
  other = open_tab("/", browser: "colleague")
  other.add_file("roof.json", "application/json", saved.body)
  other.type(css("input[type=file]"), "roof.json")
  expect (totals(other)[1] == "$12,600") != was_warned
}

test "whatever a file's next id is, the buyer can go on adding needs" {
  next_id = each(8, Int(2).pow(31), Int(2).pow(53), Int(2).pow(62), Int.max_value() - 1)
  tab = open_tab("/")
  text = json.encode(roof()).replace(`"next_id":8`, "\"next_id\":{next_id}")
  tab.add_file("roof.json", "application/json", text.bytes)
  tab.type(css("input[type=file]"), "roof.json")
  expect next_id > Int(2).pow(53) or totals(tab)[1] == "$12,600"
  tab.click("Needs")
  for name in ["Skip hire", "Scaffold"] { enter(tab, "New need", name) }
  expect tab.is_visible("Name of Skip hire") and tab.is_visible("Name of Scaffold")
}
