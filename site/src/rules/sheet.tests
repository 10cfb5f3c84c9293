import ./samples { Entry, generated }

fn roofing() -> Sheet {
  var sheet = Sheet()
  tiles = sheet.add_need("Tiles")
  gutters = sheet.add_need("Gutters")
  sheet.save_line(Line { side: :a, name: "Roof", price: 900, need_ids: [tiles, gutters] })
  sheet.save_line(Line { side: :b, name: "Tiling", price: 700, need_ids: [tiles] })
  sheet
}

fn gap_names(sheet: Sheet, side: Side) -> List<Text> { sheet.gaps(side).map(need => need.name) }

test "one vendor's line doesn't fill the other's gap" {
  expect gap_names(roofing(), :a).is_empty()
  expect gap_names(roofing(), :b) == ["Gutters"]
}

test "removing a line opens gaps where it was" {
  var sheet = roofing()
  sheet.remove_line(sheet.lines[0].id)
  expect gap_names(sheet, :a) == ["Tiles", "Gutters"]
}

test "saving a line again changes it, and doesn't add another" {
  var sheet = roofing()
  sheet.save_line(Line { ..sheet.lines[0], price: 950 })
  expect sheet.lines.map(line => line.price) == [950, 700]
}

test "added lines never take the place of others" {
  var sheet = roofing()
  sheet.add_lines(roofing().lines)
  expect sheet.lines.map(line => line.price) == [900, 700, 900, 700]
}

test "a change to something that has gone does nothing" {
  var sheet = roofing()
  sheet.rename_need(9, "Chimney")
  sheet.move_need(9, 0)
  sheet.set_estimate(:a, 9, Estimate { low: 1, high: 2 })
  sheet.remove_need(9)
  sheet.remove_line(9)
  expect sheet == roofing()
}

test "a need that's removed and added again isn't covered by the old lines" {
  var sheet = roofing()
  sheet.remove_need(sheet.needs[1].id)
  sheet.add_need("Gutters")
  expect gap_names(sheet, :a) == ["Gutters"]
}

test "a saved sheet reads back, unless its ids clash" {
  saved = json.encode(roofing())
  expect json.try_decode<Sheet>(saved) == roofing()
  expect json.try_decode<Sheet>(saved.replace(`"id":2`, `"id":1`)) is none
  expect json.try_decode<Sheet>("\{}") is none
}

test "a saved sheet can't be read if a need and a line share an id" {
  saved = json.encode(roofing())
  expect saved.contains(`"id":4`)
  expect json.try_decode<Sheet>(saved.replace(`"id":4`, `"id":2`)) is none
}

test "a saved sheet can't be read if the next id is in use" {
  (sound, broken) = each((`"next_id":5`, `"next_id":4`), (`"need_ids":[1]`, `"need_ids":[1,5]`))
  expect json.try_decode<Sheet>(json.encode(roofing()).replace(sound, broken)) is none
}

test "any sheet reads back as it was saved" (
  term: Term,
  entries: List<Entry>,
  name: Text,
  currency: Currency,
) {
  var sheet = generated(term, entries)
  sheet.add_need(name)
  sheet.title = name
  sheet.vendors.b = name
  sheet.currency = currency
  expect json.try_decode<Sheet>(json.encode(sheet)) == sheet
}
