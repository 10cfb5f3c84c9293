import ./billing { Billing, Percent }
import ./samples { Entry, generated }

// Goes through the contract a month at a time, and shares none of the real arithmetic.
fn paid_by_month(
  first_price: Int,
  billing: Billing,
  free_months: Int,
  term: Term,
  rise: Percent = 0,
) -> Int {
  months_bought = match billing {
    :once => return first_price
    :monthly => 1
    :quarterly => 3
    :yearly => 12
  }

  var paid = 0, paid_through = free_months, price = first_price
  for month in 1..=term {
    if month % 12 == 1 and month > free_months + 1 {
      price += price.mul_div(rise.units, 100_00, :half_up) else panic("a rise fits")
    }

    if month <= paid_through { continue }
    paid += price
    paid_through += months_bought
  }

  paid
}

fn plain_total(sheet: Sheet, side: Side) -> Cost {
  var sum = Cost { quoted: 0, gaps_low: 0, gaps_high: 0, unpriced: 0 }, covered = List<Int>()
  for line in sheet.lines {
    if line.side != side { continue }
    sum.quoted += paid_by_month(
      line.price,
      line.billing,
      line.free_months,
      sheet.term,
      rise: line.rise,
    )
    if line.price >= 0 { covered.extend(line.need_ids) }
  }

  for need in sheet.needs {
    if covered.has(need.id) { continue }
    match if side == :a { need.estimates.a } else { need.estimates.b } {
      none => sum.unpriced += 1
      some(estimate) => {
        sum.gaps_low += paid_by_month(estimate.low, estimate.billing, 0, sheet.term)
        sum.gaps_high += paid_by_month(estimate.high, estimate.billing, 0, sheet.term)
      }
    }
  }

  sum
}

test "the totals are what would be paid month by month" (term: Term, entries: List<Entry>) {
  sheet = generated(term, entries)
  expect totals(sheet) == Pair { a: plain_total(sheet, :a), b: plain_total(sheet, :b) }
}

test "a line of any size costs what would be paid month by month" (line: Line, term: Term) {
  expect line.cost_over(term)
    == paid_by_month(line.price, line.billing, line.free_months, term, rise: line.rise)
}
