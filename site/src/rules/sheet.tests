import ./quote { StatedCover }
import ./samples { Entry, comparison, generated }

fn roofing() -> Sheet {
  var sheet = Sheet()
  tiles = sheet.add_need("Tiles")
  gutters = sheet.add_need("Gutters")
  sheet.save_line(Line { side: :a, name: "Roof", price: 900, need_ids: [tiles, gutters] })
  sheet.save_line(Line { side: :b, name: "Tiling", price: 700, need_ids: [tiles] })
  sheet
}

fn gap_names(sheet: Sheet, side: Side) -> List<Text> { sheet.gaps(side).map(need => need.name) }

test "one vendor's line doesn't fill the other's gap" {
  expect gap_names(roofing(), :a).is_empty()
  expect gap_names(roofing(), :b) == ["Gutters"]
}

test "removing a line opens gaps where it was" {
  var sheet = roofing()
  sheet.remove_line(sheet.lines[0].id)
  expect gap_names(sheet, :a) == ["Tiles", "Gutters"]
}

test "saving a line again changes it, and doesn't add another" {
  var sheet = roofing()
  sheet.save_line(Line { ..sheet.lines[0], price: 950 })
  expect sheet.lines.map(line => line.price) == [950, 700]
}

test "added lines never take the place of others" {
  var sheet = roofing()
  sheet.add_lines(roofing().lines)
  expect sheet.lines.map(line => line.price) == [900, 700, 900, 700]
}

test "a change to something that has gone does nothing" {
  var sheet = roofing()
  sheet.rename_need(9, "Chimney")
  sheet.move_need(9, 0)
  sheet.set_estimate(:a, 9, Estimate { low: 1, high: 2 })
  sheet.remove_need(9)
  sheet.remove_line(9)
  expect sheet == roofing()
}

test "a need that's removed and added again isn't covered by the old lines" {
  var sheet = roofing()
  sheet.remove_need(sheet.needs[1].id)
  sheet.add_need("Gutters")
  expect gap_names(sheet, :a) == ["Gutters"]
}

test "a saved sheet reads back, unless its ids clash" {
  saved = json.encode(roofing())
  expect json.try_decode<Sheet>(saved) == roofing()
  expect json.try_decode<Sheet>(saved.replace(`"id":2`, `"id":1`)) is none
  expect json.try_decode<Sheet>("\{}") is none
}

test "a saved sheet can't be read if a need and a line share an id" {
  saved = json.encode(roofing())
  expect saved.contains(`"id":4`)
  expect json.try_decode<Sheet>(saved.replace(`"id":4`, `"id":2`)) is none
}

test "a saved sheet can't be read if the next id is in use" {
  (sound, broken) = each((`"next_id":5`, `"next_id":4`), (`"need_ids":[1]`, `"need_ids":[1,5]`))
  expect json.try_decode<Sheet>(json.encode(roofing()).replace(sound, broken)) is none
}

test "any sheet reads back as it was saved" (
  term: Term,
  entries: List<Entry>,
  name: Text,
  currency: Currency,
) {
  var sheet = generated(term, entries)
  sheet.add_need(name)
  sheet.title = name
  sheet.vendors.b = name
  sheet.currency = currency
  expect json.try_decode<Sheet>(json.encode(sheet)) == sheet
}

test "neither a setup charge nor a discount hides the end of a fee" {
  line = Line { side: :b, name: "Onboarding", price: 600_00, need_ids: [1] }
  var sheet = comparison(["Help desk"], [line])
  need = copy sheet.needs[0]
  expect sheet.gap_months(:b, need, 120) is none
  sheet.save_line(Line { ..line, price: 400_00, billing: :monthly, stop: 24 })
  expect sheet.lines.sum(saved => saved.cost_over(36)) == 10_200_00
  expect sheet.gap_months(:b, need, 36) == Months { first: 25, last: 36 }
  sheet.save_line(Line { ..line, price: -50_00, billing: :monthly })
  expect sheet.lines.sum(saved => saved.cost_over(36)) == 8_400_00
  expect sheet.gap_months(:b, need, 36) == Months { first: 25, last: 36 }
  sheet.save_line(Line {
    ..line,
    price: 0,
    stated: [StatedCover { need_id: 1, cover: :until(30) }],
  })

  expect sheet.gap_months(:b, need, 36) == Months { first: 31, last: 36 }
}

test "a discount that stops doesn't end the cover that it's for" {
  line = Line { side: :b, name: "Licence", price: 600_00, need_ids: [1] }
  sheet =
    comparison(["Software"], [line, Line { ..line, price: -5_00, billing: :monthly, stop: 6 }])
  expect sheet.gaps(:b).is_empty()
}
