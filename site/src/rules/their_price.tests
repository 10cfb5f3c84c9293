import ./billing { Term, max_cents }
import ./samples { Entry, care, covering, generated, install, installed, support }

fn for_support(lines: [Line], ash_until: Term? = none) -> Estimate? {
  sheet = installed(lines, ash_until: ash_until)
  their_price(sheet, :a, sheet.needs[1])
}

fn monthly(low: Price, high: Price) -> Estimate { Estimate { low, high, billing: :monthly } }

test "lines that are billed alike give their sum, whichever months are left" {
  billing = Billing.all[each(0..4)]
  last_month: Term? = each(none, some(12), some(35))
  expect for_support([care(250_00, billing), care(-25_00, billing)], ash_until: last_month)
    == Estimate { low: 225_00, high: 225_00, billing }
}

test "a one-time line among fees is billed in month 1" {
  lines = [care(600_00, :once), care(400_00, :monthly)]
  expect for_support(lines) == monthly(416_66, 416_67)
  expect for_support(lines, ash_until: each(1, 12)) == monthly(400_00, 400_00)
}

test "a rise, free months or a stop makes the estimate monthly" {
  expect for_support([Line { ..care(1_050_00, :monthly), rise: 5 }], ash_until: 12)
    == monthly(1_130_06, 1_130_07)

  // It's billed in months 7, 19 and 31.
  delayed = Line { ..care(1_200_00, :yearly), free_months: 6 }
  expect for_support([delayed], ash_until: 6) == monthly(120_00, 120_00)
  expect for_support([delayed], ash_until: 7) == monthly(82_75, 82_76)
  expect for_support([Line { ..care(1_200_00, :yearly), stop: each(36, 48) }])
    == monthly(100_00, 100_00)
}

test "a fee that stops counts only if the need stays covered" {
  stopping = Line { ..care(250_00, :monthly), stop: 24 }
  expect for_support([stopping]) is none and for_support([stopping], ash_until: 12) is none
  expect for_support([covering(stopping, :for_good)]) == monthly(166_66, 166_67)
  expect for_support([stopping, Line { ..care(400_00, :monthly), free_months: 24 }])
    == monthly(300_00, 300_00)
  expect for_support([care(250_00, :monthly), Line { ..stopping, price: -36_00 }])
    == monthly(226_00, 226_00)
}

test "cover that ends a month early has no price for that month" {
  line = care(900_00, Billing.all[each(0..4)])
  expect for_support([covering(line, :until(35))]) is none
  expect for_support([covering(line, :until(36))])?.low == 900_00
}

test "there's no price without a gap, or if both vendors leave the need out" {
  expect for_support([care(250_00, :monthly)], ash_until: 36) is none
  expect for_support([]) is none and for_support([care(-25_00, :monthly)]) is none
}

test "a bundle has no price for one need, until its other needs are removed" {
  price = each(100_00, -100_00)
  var sheet =
    installed([care(500_00, :once), Line { ..care(price, :once), need_ids: [install, support] }])
  expect their_price(sheet, :a, sheet.needs[1]) is none
  sheet.remove_need(install)
  expect their_price(sheet, :a, sheet.needs[0])?.low == 500_00 + price
}

test "a price that would make the gap free isn't used" {
  expect for_support([care(0, :once)]) is none
  expect for_support([care(250_00, :monthly), care(each(-250_00, -250_01), :monthly)]) is none
  expect for_support([care(35, :once), care(0, :monthly)]) is none
  expect for_support([care(36, :once), care(0, :monthly)]) == monthly(1, 1)

  // No bill begins in months 26 to 36.
  expect for_support([Line { ..care(1_200_00, :yearly), rise: 5 }], ash_until: 25) is none
}

test "an estimate stays under ten billion" {
  dearest = care(max_cents, :monthly)
  expect for_support([dearest]) == monthly(max_cents, max_cents)
  expect for_support([dearest, care(1, :monthly)]) is none
  expect for_support([dearest, care(1, :once)]) is none
  expect for_support([dearest, dearest, care(-max_cents, :monthly)])
    == monthly(max_cents, max_cents)
}

// Goes through the contract a month at a time, and shares none of the real arithmetic.
fn billed_from(line: Line, first: Int, last: Int) -> Int {
  if line.billing == :once {
    return if first == 1 { line.price } else { 0 }
  }

  var sum = 0, price: Int = line.price, due = line.free_months + 1
  for month in 1..=min(last, line.stop else last) {
    if month % 12 == 1 and month > line.free_months + 1 {
      price += price.mul_div(line.rise.units, 100_00, :half_up) else panic("a rise fits")
    }

    if month != due { continue }
    if month >= first { sum += price }
    due += match line.billing {
      :monthly => 1
      :quarterly => 3
      else => 12
    }
  }

  sum
}

fn plain_price(sheet: Sheet, side: Side, need: Need) -> Estimate? {
  covered = sheet.covered_until(side, need)
  if covered >= sheet.term or sheet.covered_until(side.other(), need) < sheet.term { return none }
  var billings = Set<Billing>(), has_terms = false, prices = 0, bills = 0
  for line in sheet.lines {
    if line.side == side or not line.need_ids.has(need.id) { continue }
    if sheet.needs.any(other => other != need and line.need_ids.has(other.id)) { return none }
    billings.add(line.billing)
    if line.billing != :once and line.free_months > 0 { has_terms = true }
    if line.rise > 0 or line.stop is not none { has_terms = true }
    prices += line.price
    bills += billed_from(line, covered + 1, sheet.term)
  }

  if billings.size == 1 and not has_terms {
    billing = try Billing.all.first_where(one => billings.has(one))
    return if prices > 0 { Estimate { low: prices, high: prices, billing } } else { none }
  }

  left = sheet.term - covered
  if bills < left { return none }
  monthly(bills / left, bills / left + if bills % left == 0 { 0 } else { 1 })
}

test "the price is what a month-by-month count gives" (term: Term, entries: List<Entry>) {
  // A long list has a bundle on every need, so each of its beginnings is tried.
  for size in 0..=min(entries.size, 16) {
    sheet = generated(term, entries[..size])
    for need in sheet.needs {
      for side in Side.all {
        expect their_price(sheet, side, need) == plain_price(sheet, side, need)
      }
    }
  }
}

test "a line of any size is billed as it would be month by month" (line: Line, months: Months) {
  expect line.cost_during(months) == billed_from(line, months.first, months.last)
}
