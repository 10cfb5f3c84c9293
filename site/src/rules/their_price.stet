// An estimate for a gap that's taken from what the other vendor charges for the need.
import ./billing { Billing, Months, Price, Term, max_cents }
import ./cover { quote_covers }
import ./quote { Estimate, Line, Need, Side, bills_during }
import ./sheet { Sheet }

// Whether the lines are all billed this way, with no free months, rise or stop.
spec fn are_plainly_billed(lines: [Line], billing: Billing) -> Bool {
  every line in lines {
    line.billing == billing
      and (billing == :once or (line.free_months == 0 and line.rise == 0 and line.stop is none))
  }
}

// Whether this is the estimate that some lines give for a gap, or none where that's out of range.
spec fn is_priced_from(lines: [Line], gap: Months, found: Estimate?) -> Bool {
  if lines.is_empty() { return found is none }
  if are_plainly_billed(lines, lines[0].billing) {
    price = lines.sum(line => line.price)
    return match found {
      none => price <= 0 or price > max_cents
      some(given) =>
        given.low == price and given.high == price and given.billing == lines[0].billing
    }
  }

  is_average(lines.sum(line => bills_during(line, gap)), gap.last - gap.first + 1, found)
}

// The low is the most that doesn't overpay the bills, and the high is the least that pays them.
spec fn is_average(billed: Int, count: Int, found: Estimate?) -> Bool {
  given = found else return billed < count or billed > max_cents * count
  given.billing == :monthly
    and given.low * count <= billed < given.low * count + count
    and given.high * count - count < billed <= given.high * count
}

// `side` is the quote that has the gap. It's none where there's no price to use.
pub fn their_price(sheet: Sheet, side: Side, need: Need) -> Estimate? {
  spec theirs = sheet.lines.filter(line => line.side != side and line.need_ids.has(need.id))
  spec has_bundle = any line in theirs {
    sheet.needs.count(other => line.need_ids.has(other.id)) > 1
  }

  claim match sheet.gap_months(side, need, sheet.term) {
    some(months) if quote_covers(sheet.lines, side.other(), need, sheet.term) and not has_bundle =>
      is_priced_from(theirs, months, result)
    else => result is none
  }

  // No month is priced from a quote that doesn't cover it.
  claim result is none
    or every month in 1..=sheet.term { quote_covers(sheet.lines, side.other(), need, month) }

  // Money that's also for another need is never taken for this one's price.
  claim result is none or not sheet.needs.has(need) or every line in theirs {
    every other in sheet.needs { other.id == need.id or not line.need_ids.has(other.id) }
  }

  gap = try sheet.gap_months(side, need, sheet.term)

  // Their bills buy nothing after their cover ends, so using them would make those months free.
  if sheet.is_gap(side.other(), need, sheet.term) { return none }
  lines = sheet.lines_for(side.other(), need)
  prove identical(lines, theirs)
  prove every line in lines {
    sheet.is_bundle(line) == (sheet.needs.count(other => line.need_ids.has(other.id)) > 1)
  }

  if lines.any(line => sheet.is_bundle(line)) { return none }
  estimate_from(lines, gap)
}

fn estimate_from(lines: [Line], gap: Months) -> Estimate? {
  claim is_priced_from(lines, gap, result)

  billing = try lines.first()?.billing
  if lines.all(line => line.billing == billing and line.is_flat()) {
    price = lines.sum(line => line.price)
    return if_allowed(price, price, billing)
  }

  billed = lines.sum(line => line.cost_during(gap))
  average(billed, gap.count())
}

fn average(billed: Int, count: Term) -> Estimate? {
  claim is_average(billed, count, result)

  if_allowed(billed.floor_div(count), billed.ceil_div(count), :monthly)
}

// These are the limits on an estimate that's typed.
fn if_allowed(low: Int, high: Int, billing: Billing) -> Estimate? {
  if low <= 0 { return none }
  Estimate { low: try Price.of(low), high: try Price.of(high), billing }
}
