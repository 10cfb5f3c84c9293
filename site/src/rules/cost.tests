import ./billing { Billing, Percent }
import ./quote { Estimate }
import ./samples { Entry, generated, warranty }

// Goes through the contract a month at a time, and shares none of the real arithmetic.
fn paid_by_month(
  first_price: Int,
  billing: Billing,
  free_months: Int,
  term: Term,
  rise: Percent = 0,
  stop: Term? = none,
) -> Int {
  months_bought = match billing {
    :once => return first_price
    :monthly => 1
    :quarterly => 3
    :yearly => 12
  }

  var paid = 0, paid_through = free_months, price = first_price
  for month in 1..=term {
    if month % 12 == 1 and month > free_months + 1 {
      price += price.mul_div(rise.units, 100_00, :half_up) else panic("a rise fits")
    }

    if month <= paid_through { continue }
    if stop is some(last) and month > last { break }
    paid += price
    paid_through += months_bought
  }

  paid
}

fn paid_for(line: Line, term: Term) -> Int {
  paid_by_month(line.price, line.billing, line.free_months, term, rise: line.rise, stop: line.stop)
}

// Asks each line in turn about one month.
fn has_cover(sheet: Sheet, side: Side, need: Need, month: Int) -> Bool {
  var answers = List<Bool>(), has_setup = false
  for line in sheet.lines {
    if line.side != side or line.price < 0 or not line.need_ids.has(need.id) { continue }
    match line.stated.filter(stated => stated.need_id == need.id).map(stated => stated.cover) {
      [:until(last), ..] => answers.push(month <= last)
      [:for_good, ..] => answers.push(true)
      _ if line.billing == :once => has_setup = true
      else => answers.push(month <= (line.stop else month))
    }
  }

  answers.has(true) or (answers.is_empty() and has_setup)
}

fn plain_total(sheet: Sheet, side: Side) -> Cost {
  var sum = Cost { quoted: 0, gaps_low: 0, gaps_high: 0, unpriced: 0 }
  for line in sheet.lines {
    if line.side != side { continue }
    sum.quoted += paid_for(line, sheet.term)
  }

  for need in sheet.needs {
    var left = 0
    for month in 1..=sheet.term {
      if not has_cover(sheet, side, need, month) { left += 1 }
    }

    if left == 0 { continue }
    match if side == :a { need.estimates.a } else { need.estimates.b } {
      none => sum.unpriced += 1
      some(estimate) => {
        sum.gaps_low += paid_by_month(estimate.low, estimate.billing, 0, left)
        sum.gaps_high += paid_by_month(estimate.high, estimate.billing, 0, left)
      }
    }
  }

  sum
}

test "the totals are what would be paid month by month" (term: Term, entries: List<Entry>) {
  sheet = generated(term, entries)
  expect totals(sheet) == Pair { a: plain_total(sheet, :a), b: plain_total(sheet, :b) }
  expect totals_up_to(sheet, :a, term).last() == plain_total(sheet, :a)
}

test "a line of any size costs what would be paid month by month" (line: Line, term: Term) {
  expect line.cost_over(term) == paid_for(line, term)
}

fn added(sheet: Sheet, term: Term) -> (Int, Int) {
  cost = total(sheet, :a, term)
  (cost.gaps_low, cost.gaps_high)
}

test "a recurring estimate is paid for the months that are left, counted from the first" {
  sheet = warranty(6, estimate: Estimate { low: 1_000_00, high: 1_500_00, billing: :yearly })
  expect added(sheet, 6) == (0, 0)
  expect added(sheet, each(7, 18)) == (1_000_00, 1_500_00)
  expect added(sheet, 19) == (2_000_00, 3_000_00)
}

test "a one-time estimate counts in full once cover has run out" {
  sheet = warranty(6, estimate: Estimate { low: 1_000_00, high: 1_500_00 })
  expect added(sheet, 6) == (0, 0) and added(sheet, each(7..=120)) == (1_000_00, 1_500_00)
}
