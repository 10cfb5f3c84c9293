import test_tabs { BrowserTab, css, open_tab }
import ./driver {
  choose_file, enter, headline, open_elsewhere, open_with, runs, saved_file, totals,
}
import ./rules/quote { Estimate }
import ./rules/samples { hosting, lease, roof, roof_with_upkeep, warranty }

with test_tabs

test "a buyer goes from a blank page to a winner" {
  tab = open_tab("/")
  tab.click("Start your own")
  expect tab.is_focused("New need")
  for need in ["Design", "Hosting"] { enter(tab, "New need", need) }
  tab.click("Next: Quotes")
  for (vendor, price, billing, need) in [
    ("A", "5000", "One time", "Design"),
    ("B", "4000", "One time", "Design"),
    ("B", "40", "Monthly", "Hosting"),
  ] {
    tab.click("Add a line for Vendor {vendor}")
    tab.type("Description", "{need} by {vendor}")
    tab.type("Price", price)
    tab.type("Paid", billing)
    enter(tab, "Pick a need", need)
    tab.click("Save line")
  }

  expect headline(tab) == "No winner yet"
  tab.click("Next: Gaps")
  tab.type("Paid", "Yearly")
  tab.type("Low", "200")
  enter(tab, "High", "400")
  expect totals(tab) == ["$5,600 – $6,200", "$5,440"] and headline(tab) == "Vendor B is cheaper"
}

test "README.md's first comparison comes out as it says" {
  set_time_limit(2m)
  tab = open_tab("/")
  tab.click("Start your own")
  for need in ["Install", "Support"] {
    tab.type("New need", need)
    tab.click("Add need")
  }

  tab.click("Next: Quotes")
  tab.type("Name of vendor A", "Ash")
  tab.type("Name of vendor B", "Birch")
  for (vendor, name, price, paid, need) in [
    ("Ash", "Fit-out", "20000", "One time", "Install"),
    ("Birch", "Fitting", "15000", "One time", "Install"),
    ("Birch", "Care plan", "250", "Monthly", "Support"),
  ] {
    tab.click("Add a line for {vendor}")
    tab.type("Description", name)
    tab.type("Price", price)
    tab.type("Paid", paid)
    tab.type("Pick a need", need)
    tab.click("Save line")
  }

  expect headline(tab) == "No winner yet" and totals(tab) == ["More than $20,000", "$24,000"]
  tab.click("Next: Gaps")
  tab.type("Paid", "Monthly")
  tab.type("Low", "150")
  enter(tab, "High", "200")
  expect headline(tab) == "Birch is cheaper" and totals(tab) == ["$25,400 – $27,200", "$24,000"]
  expect tab.has_text(css(".verdict"), "Birch saves you $1,400 – $3,200, if your estimates hold.")
}

test "a buyer's own work is replaced only if they agree, and Undo brings it back" {
  tab = open_with(roof())
  tab.click("New comparison")
  tab.click("Cancel")
  expect headline(tab) == "No winner yet"
  tab.click("Example")
  tab.click("Replace")
  expect tab.value("Title") == "IT for the new office"
  tab.click("Undo")
  expect totals(tab)[1] == "$12,600"
}

test "a saved file opens again, and any other file changes nothing" {
  tab = open_with(roof())
  saved = saved_file(tab)
  other = open_elsewhere(`{"title":"Notes"}`)
  expect other.is_visible("That file isn't a comparison that this page can open.")
  expect other.value("Title") == "IT for the new office"
  choose_file(other, saved)
  expect totals(other) == ["More than $10,000", "$12,600"]
}

test "a file replaces a buyer's own work if they agree" {
  tab = open_with(roof())
  for (answer, title) in [("Cancel", ""), ("Replace", "IT for the new office")] {
    choose_file(tab, json.encode(example.office()))
    tab.click(answer)
    expect tab.value("Title") == title
  }
}

test "a file that breaks a rule, or is over 500 KB, isn't opened" {
  sound = json.encode(roof_with_upkeep(Estimate { low: 100, high: 200 }))
  refused = [
    sound.replace(`"low":100`, `"low":0`),
    sound.replace(`"id":4`, `"id":3`),
    sound.replace(`"term":36`, `"term":0`),
    sound.replace(`"next_id":8`, "\"next_id\":{Int.max_value()}"),
    sound.pad_end(500_001),
  ]
  tab = open_elsewhere(refused[each(0..5)])
  expect tab.is_visible("That file isn't a comparison that this page can open.")
  expect tab.is_visible("Made-up example")
  choose_file(tab, sound.pad_end(500_000))
  expect totals(tab) == ["$10,001 – $10,002", "$12,600"]
}

test "saved work that can't be read is owned up to" {
  tab = open_tab("/")
  tab.store(:local, "sheet", "broken")
  tab.reload()
  expect tab.has_text(css(".alert"), "couldn't be read")
}

test "the work goes on when the browser can't save it" {
  tab = open_with(roof())
  tab.set_storage_full(true)
  enter(tab, "Contract term in months", "6")
  tab.type("Currency", "EUR")
  expect totals(tab)[1] == "€9,600"
}

const too_large = "This comparison is too large for its file to be opened here again."

fn sheet_of_size(bytes: Int, letter: Str) -> Sheet {
  var sheet = roof()
  room = bytes - json.encode(sheet).size
  sheet.rename_need(1, "Tiles{letter.repeat(room / letter.size)}{"s".repeat(room % letter.size)}")
  sheet
}

test "Save says when Open would refuse the file" {
  tab = open_with(sheet_of_size(600_000, "s"))
  tab.click("Save")
  expect tab.is_visible(too_large)
}

test "every file is saved whole, and opens again unless Save said otherwise" {
  set_time_limit(2m)
  sheet = sheet_of_size(each(500_000, 500_001), each("s", "€"))
  tab = open_with(sheet)
  saved = saved_file(tab)
  expect saved == json.encode(sheet).bytes
  was_warned = tab.is_visible(too_large)
  other = open_elsewhere(saved)
  expect (totals(other)[1] == "$12,600") != was_warned
}

test "whatever a file's next id is, the buyer can go on adding needs" {
  next_id = each(8, Int(2).pow(31), Int(2).pow(53), Int(2).pow(62), Int.max_value() - 1)
  tab = open_elsewhere(json.encode(roof()).replace(`"next_id":8`, "\"next_id\":{next_id}"))
  expect next_id > Int(2).pow(53) or totals(tab)[1] == "$12,600"
  tab.click("Needs")
  for name in ["Skip hire", "Scaffold"] { enter(tab, "New need", name) }
  expect tab.is_visible("Name of Skip hire") and tab.is_visible("Name of Scaffold")
}

// All that the map and Over time say.
fn answers(tab: BrowserTab) -> List<Text> {
  tab.click("Side by side")
  totals(tab) + tab.texts(css(".box")) + runs(tab)
}

test "a reload, another tab, a file, Undo and Redo all keep a rise, a stop and a cover" {
  set_time_limit(2m)
  upkeep = Estimate { low: 100_00, high: 200_00, billing: :monthly }
  (sheet, name, field, typed, expected) = each(
    (hosting(1), "Cloud", "Rise, % a year", "5", ["$39,000", "$39,721.56"]),
    (
      warranty(6, estimate: upkeep),
      "Lump sum",
      "Last month for Support",
      "12",
      ["$22,400 – $24,800", "$24,000"],
    ),
    (lease(), "Lease", "Cover for Copier", "For good", ["$15,000", "More than $12,000"]),
  )
  tab = open_with(sheet)
  before = answers(tab)
  other = open_tab("/")
  tab.click("Side by side")
  tab.click(css(".name", text: name))
  tab.type(field, typed)
  tab.click("Save line")
  after = answers(tab)
  expect totals(tab) == expected.map(total => "{total}")
    and after != before
    and answers(other) == after
  tab.click("Undo")
  expect answers(tab) == before
  tab.click("Redo")
  tab.reload()
  expect answers(tab) == after
  expect answers(open_elsewhere(saved_file(tab))) == after
}

test "a file with a rise, a stop or a cover that's out of range isn't opened" {
  (sheet, sound, broken) = each(
    (hosting(5), `"rise":5.00`, `"rise":26`),
    (hosting(5), `"rise":5.00`, `"rise":25.01`),
    (hosting(5), `"rise":5.00`, `"rise":-1`),
    (hosting(5), `"rise":5.00`, `"rise":2.345`),
    (hosting(5), `"monthly"`, `"once"`),
    (lease(), `"monthly"`, `"once"`),
    (lease(), `"stop":24`, `"stop":0`),
    (lease(), `"stop":24`, `"stop":121`),
    (lease(), `"stop":24`, `"stop":3,"free_months":3`),
    (warranty(12), `"until":12`, `"until":0`),
    (warranty(12), `"until":12`, `"until":121`),
  )
  text = json.encode(sheet)
  expect text.contains(sound)
  tab = open_elsewhere(text.replace(sound, broken))
  expect tab.is_visible("That file isn't a comparison that this page can open.")
  expect tab.is_visible("Made-up example")
}

// The example, as the page saved it before fees could rise or stop.
const old_example: [u8] = embed "old_example.json"

test "an old file gives the same answers, and is no larger when it's saved again" {
  sheet = json.decode<Sheet>(old_example)
  expect sheet == example.office() and json.encode(sheet).size <= old_example.replace("\n", "").size
  tab = open_elsewhere(json.encode(roof()))
  choose_file(tab, old_example)
  tab.click("Replace")
  expect totals(tab) == ["$89,200 – $106,220", "$95,853.50 – $97,353.50"]
}
