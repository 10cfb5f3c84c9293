import ./samples { Entry, generated, gutters, roof, tiles }

test "the arranged groups hold each line and each need once" (entries: List<Entry>) {
  sheet = generated(36, entries)
  shown = arrange(sheet)
  expect shown.flat_map(group => group.lines).sorted_by(line => line.id) == sheet.lines
  expect shown.flat_map(group => group.needs).sorted_by(need => need.id) == sheet.needs
  for group in shown {
    expect group.lines.all(line => sheet.needs_of(line).all(need => group.needs.has(need)))
  }
}

test "lines follow the order of their needs, and a lone line that covers none comes last" {
  var sheet = roof()
  sheet.save_line(Line { side: :a, name: "Delivery", price: 50_00 })
  sheet.move_need(tiles, 2)
  sheet.move_need(gutters, 1)
  shown = arrange(sheet)
  expect shown.map(group => group.needs.map(need => need.name).join(", "))
    == ["Upkeep", "Gutters, Tiles", ""]
  expect shown.map(group => group.lines.map(line => line.name).join(", "))
    == ["Care plan", "Guttering, New roof, Tiling", "Delivery"]
}
