import ./billing { Billing }
import ./samples { Entry, generated }

// Goes through the contract a month at a time, and shares none of the real arithmetic.
fn paid_by_month(price: Int, billing: Billing, free_months: Int, term: Term) -> Int {
  months_bought = match billing {
    :once => return price
    :monthly => 1
    :quarterly => 3
    :yearly => 12
  }

  var paid = 0, paid_through = free_months
  for month in 1..=term {
    if month <= paid_through { continue }
    paid += price
    paid_through += months_bought
  }

  paid
}

fn plain_total(sheet: Sheet, side: Side) -> Cost {
  var sum = Cost { quoted: 0, gaps_low: 0, gaps_high: 0, unpriced: 0 }, covered = List<Int>()
  for line in sheet.lines {
    if line.side != side { continue }
    sum.quoted += paid_by_month(line.price, line.billing, line.free_months, sheet.term)
    if line.price >= 0 { covered.extend(line.need_ids) }
  }

  for need in sheet.needs {
    if covered.has(need.id) { continue }
    match if side == :a { need.estimates.a } else { need.estimates.b } {
      none => sum.unpriced += 1
      some(estimate) => {
        sum.gaps_low += paid_by_month(estimate.low, estimate.billing, 0, sheet.term)
        sum.gaps_high += paid_by_month(estimate.high, estimate.billing, 0, sheet.term)
      }
    }
  }

  sum
}

test "the totals are what would be paid month by month" (term: Term, entries: List<Entry>) {
  sheet = generated(term, entries)
  expect totals(sheet) == Pair { a: plain_total(sheet, :a), b: plain_total(sheet, :b) }
}
