import ./samples { Entry, generated }

test "the arranged groups hold each line and each need once" (entries: List<Entry>) {
  sheet = generated(36, entries)
  shown = arrange(sheet)
  expect shown.flat_map(group => group.lines).sorted_by(line => line.id) == sheet.lines
  expect shown.flat_map(group => group.needs).sorted_by(need => need.id) == sheet.needs
  for group in shown {
    expect group.lines.all(line => sheet.needs_of(line).all(need => group.needs.has(need)))
  }
}
