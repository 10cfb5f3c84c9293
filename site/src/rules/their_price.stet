// An estimate for a gap that's taken from what the other vendor charges for the need.
import ./billing { Billing, Months, Price }
import ./quote { Estimate, Line, Need, Side }
import ./sheet { Sheet }

// `side` is the quote that has the gap. It's none where there's no price to use.
pub fn their_price(sheet: Sheet, side: Side, need: Need) -> Estimate? {
  gap = try sheet.gap_months(side, need, sheet.term)

  // Their bills buy nothing after their cover ends, so using them would make those months free.
  if sheet.is_gap(side.other(), need, sheet.term) { return none }
  lines = sheet.lines_for(side.other(), need)
  if lines.any(line => sheet.is_bundle(line)) { return none }
  estimate_from(lines, gap)
}

fn estimate_from(lines: [Line], gap: Months) -> Estimate? {
  billing = try lines.first()?.billing
  if lines.all(line => line.billing == billing and line.is_flat()) {
    price = lines.sum(line => line.price)
    return if_allowed(price, price, billing)
  }

  billed = lines.sum(line => line.cost_during(gap))
  if_allowed(billed.floor_div(gap.count()), billed.ceil_div(gap.count()), :monthly)
}

// These are the limits on an estimate that's typed.
fn if_allowed(low: Int, high: Int, billing: Billing) -> Estimate? {
  if low <= 0 { return none }
  Estimate { low: try Price.of(low), high: try Price.of(high), billing }
}
