import ./quote { Estimate, Line }
import ./samples { roof, roof_with_upkeep }

test "a bundle counts once, and so does a line that covers nothing" {
  var sheet = roof()
  sheet.save_line(Line { side: :a, name: "Discount", price: -1 })
  expect cost.total(sheet, :a, 36).quoted == 9_999_99
  expect cost.total(sheet, :b, 36).quoted == 12_600_00
}

test "the lower quote doesn't win while it has an unpriced gap" {
  expect cost.total(roof(), :a, 36).high() is none
  expect judge(roof(), 36) == :overlap
}

test "a quote can lose with an unpriced gap, which could only add to it" {
  expect judge(roof(), 9) == :winner(:b)
  expect judge(roof(), 10) == :overlap
}

test "ranges that touch have no winner, and one cent parts them" {
  expect judge(roof_with_upkeep(Estimate { low: 1, high: 2_599_99 }), 36) == :winner(:a)
  expect judge(roof_with_upkeep(Estimate { low: 1, high: 2_600_00 }), 36) == :overlap
  expect judge(roof_with_upkeep(Estimate { low: 2_600_00, high: 2_600_00 }), 36) == :overlap
  expect judge(roof_with_upkeep(Estimate { low: 2_600_01, high: 9_000_00 }), 36) == :winner(:b)
}

test "a recurring estimate is paid over the term, until a line covers its need" {
  var sheet = roof_with_upkeep(Estimate { low: 100_00, high: 300_00, billing: :yearly })
  total = cost.total(sheet, :a, 25)
  expect total.low() == 10_300_00 and total.high() == 10_900_00
  sheet.save_line(Line { side: :a, name: "Upkeep", price: 50_00, need_ids: [samples.upkeep] })
  expect cost.total(sheet, :a, 25).high() == 10_050_00
}

test "a quote that hasn't been entered doesn't win on its estimates" {
  var sheet = roof()
  sheet.remove_line(sheet.lines[0].id)
  for id in 1..=3 { sheet.set_estimate(:a, id, Estimate { low: 1, high: 1 }) }
  expect judge(sheet, 36) == :incomplete
}
