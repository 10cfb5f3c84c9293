import ./samples { roof }

// Groups needs 1 to 5 by these bundles, and gives the ids in each group.
fn grouped(bundles: [List<Int>]) -> List<List<Int>> {
  needs = List.filled_by(5, at => Need { id: at + 1, name: "" })
  lines = bundles.map(need_ids => Line { side: :a, name: "", price: 1, need_ids })
  gather(needs, lines).map(group => group.needs.map(need => need.id).sorted()).sorted()
}

test "needs that no bundle ties together stay apart" {
  expect grouped([[1], [1], [2]]) == [[1], [2], [3], [4], [5]]
}

test "a later bundle joins two earlier ones" {
  expect grouped([[1, 2], [4, 5]]) == [[1, 2], [3], [4, 5]]
  expect grouped([[1, 2], [4, 5], [2, 4]]) == [[1, 2, 4, 5], [3]]
}

test "a line that covers nothing, or only a removed need, stands alone" {
  expect grouped([[], [9], [1, 2, 3, 4, 5, 9]]) == [[], [], [1, 2, 3, 4, 5]]
}

test "a lump sum is set against the lines that cover the same needs" {
  sheet = roof()
  [lump, upkeep] = gather(sheet.needs, sheet.lines) else panic("there should be two groups")
  expect Side.all.map(side => lump.cost(sheet, side, 36).high()) == [10_000_00, 9_000_00]
  expect Side.all.map(side => upkeep.cost(sheet, side, 36).high()) == [none, 3_600_00]
}
