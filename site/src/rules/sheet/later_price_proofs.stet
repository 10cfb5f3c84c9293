// Proves that the rule in later_prices.stet, which every sheet keeps, does its job.
part of sheet

// The harm to rule out is that a month counts as covered only because of a price for later ones.
pub proof fn a_later_price_makes_no_earlier_month_free(
  sheet: Sheet,
  side: Side,
  need: Need,
  month: Term,
) {
  require sheet.needs.has(need) and month <= sheet.covered_until(side, need)

  spec begun = sheet.lines.filter(line => not line.is_later_price or line.free_months < month)
  claim quote_covers(begun, side, need, month)

  covering = sheet.lines.first_where(line => {
    charges_for(line, side, need) and month <= (line.cover_end(need) else 0)
  })

  // If no line has an end, they're all setup charges, and none of those can be a later price.
  if covering is some(line) {
    prove if month > line.months_before_start() { line_covers(line, side, need, month) }
    if month <= line.months_before_start() {
      cover_reaches_back(sheet, side, need, line.months_before_start(), month)
    }

    prove any other in sheet.lines { line_covers(other, side, need, month) }
  } else {
    prove every line in sheet.lines {
      not charges_for(line, side, need) or line.cover_end(need) is none
    }

    prove every line in sheet.lines {
      not charges_for(line, side, need) or line.months_before_start() == 0
    }
  }
}

proof fn cover_reaches_back(sheet: Sheet, side: Side, need: Need, from: Term, to: Term) {
  require sheet.needs.has(need) and to <= from
  require any line in sheet.lines { line_covers(line, side, need, from) }
  claim any line in sheet.lines { line_covers(line, side, need, to) }

  if to < from { cover_reaches_back(sheet, side, need, from - 1, to) }
}
