// What a quote, or a part of one, really costs once its gaps are priced in.
import ./billing { Term, months_after }
import ./cover { charges_for, quote_covers }
import ./quote { Estimate, Line, Need, Pair, Side }
import ./sheet { Sheet }

// `gaps_low` and `gaps_high` add up the estimates, and `unpriced` counts the gaps that have none.
pub data Cost { quoted: Int, gaps_low: Int, gaps_high: Int, unpriced: Int }

// While a gap is unpriced, the real cost is more than this.
pub fn Cost.low(self) -> Int { @quoted + @gaps_low }

// A gap with no estimate could cost anything, so then there's no upper end.
pub fn Cost.high(self) -> Int? {
  claim (result is none) == (@unpriced > 0)
  claim if result is some(high) { high == @quoted + @gaps_high }

  if @unpriced > 0 { none } else { @quoted + @gaps_high }
}

// Whether this range lies wholly below the other. Ranges that only touch still overlap.
pub fn Cost.is_below(self, other: Cost) -> Bool { @high() is some(high) and high < other.low() }

// `most` is none while the dearer range has no upper end.
pub data Saving { least: Int, most: Int? }

spec fn is_within(range: Cost, amount: Int) -> Bool {
  range.quoted + range.gaps_low <= amount
    and (range.unpriced > 0 or amount <= range.quoted + range.gaps_high)
}

// How much less this range comes to than one that's wholly above it.
pub fn Cost.saving_on(self, dearer: Cost) -> Saving {
  // Wherever the two totals land, the buyer saves what they were told.
  claim every own: Int, other: Int {
    if is_within(self, own) and is_within(dearer, other) {
      result.least <= other - own and other - own <= (result.most else other - own)
    }
  }

  // Neither end is looser than it has to be.
  claim @quoted + @gaps_high + result.least == dearer.low()
  claim match result.most {
    none => dearer.unpriced > 0
    some(most) => @low() + most == dearer.quoted + dearer.gaps_high
  }

  Saving {
    least: dearer.low() - (@high() else panic("the lower range has an upper end")),
    most: dearer.high().map(high => high - @low()),
  }
}

pub fn Cost.without(self, part: Cost) -> Cost {
  Cost {
    quoted: @quoted - part.quoted,
    gaps_low: @gaps_low - part.gaps_low,
    gaps_high: @gaps_high - part.gaps_high,
    unpriced: @unpriced - part.unpriced,
  }
}

pub fn quoted_for(line: Line, side: Side, term: Term) -> Int {
  if line.side == side { line.cost_over(term) } else { 0 }
}

// The buyer's low and high for the months that a need isn't covered, if they've priced it.
spec fn estimated(sheet: Sheet, side: Side, need: Need, term: Term) -> (Int, Int) {
  if not sheet.is_gap(side, need, term) { return (0, 0) }
  estimate = (if side == :a { need.estimates.a } else { need.estimates.b }) else return (0, 0)
  payments = estimate.billing.payments(term - sheet.covered_until(side, need))
  (estimate.low * payments, estimate.high * payments)
}

// All that a need's cost to a quote depends on, besides the term. Finding it reads every line.
data Exposure { covered_until: Size, estimate: Estimate? }

fn exposure(sheet: Sheet, side: Side, need: Need) -> Exposure {
  Exposure { covered_until: sheet.covered_until(side, need), estimate: need.estimates.on(side) }
}

fn Exposure.cost_over(self, term: Term) -> Cost {
  nothing = Cost { quoted: 0, gaps_low: 0, gaps_high: 0, unpriced: 0 }
  months = months_after(@covered_until, term) else return nothing
  estimate = @estimate else return Cost { ..nothing, unpriced: 1 }
  Cost { ..nothing, gaps_low: estimate.low_over(months), gaps_high: estimate.high_over(months) }
}

// What one need adds to a quote's price.
pub fn gap_cost(sheet: Sheet, side: Side, need: Need, term: Term) -> Cost {
  claim 0 <= result.gaps_low <= result.gaps_high and result.unpriced >= 0

  // A gap is never free, and a need that's covered is never paid for again.
  claim sheet.is_gap(side, need, term) == (result.gaps_low > 0 or result.unpriced > 0)
  claim sheet.is_gap(side, need, term) or result.gaps_high == 0

  // A need adds nothing only if the vendor has put a price on it, even if that's 0.
  claim result.gaps_low > 0
    or result.unpriced > 0
    or any line in sheet.lines { charges_for(line, side, need) }

  // It adds the buyer's estimate for this vendor, and not a cent more or less.
  claim (result.gaps_low, result.gaps_high) == estimated(sheet, side, need, term)
  spec is_unpriced = sheet.is_gap(side, need, term) and need.estimates.on(side) is none
  claim result.quoted == 0 and result.unpriced == if is_unpriced { 1 } else { 0 }

  exposure(sheet, side, need).cost_over(term)
}

// The cost of some of the sheet's needs and lines.
pub fn of_part(sheet: Sheet, side: Side, term: Term, needs: [Need], lines: [Line]) -> Cost {
  claim result.quoted == lines.filter(line => line.side == side).sum(line => line.cost_over(term))
  claim result.gaps_low == needs.sum(need => gap_cost(sheet, side, need, term).gaps_low)
  claim result.gaps_high == needs.sum(need => gap_cost(sheet, side, need, term).gaps_high)
  claim result.unpriced == needs.sum(need => gap_cost(sheet, side, need, term).unpriced)

  add_up(side, term, needs.map(need => exposure(sheet, side, need)), lines)
}

fn add_up(side: Side, term: Term, exposures: [Exposure], lines: [Line]) -> Cost {
  gaps = exposures.map(exposed => exposed.cost_over(term))
  Cost {
    quoted: lines.sum(line => quoted_for(line, side, term)),
    gaps_low: gaps.sum(gap => gap.gaps_low),
    gaps_high: gaps.sum(gap => gap.gaps_high),
    unpriced: gaps.sum(gap => gap.unpriced),
  }
}

pub fn total(sheet: Sheet, side: Side, term: Term) -> Cost {
  // Each of the vendor's lines counts once, however many needs it covers, even if that's none.
  claim result.quoted
    == sheet.lines.filter(line => line.side == side).sum(line => line.cost_over(term))

  // A range is no wider than the buyer's estimates make it, or it could hide a winner.
  claim result.gaps_low == sheet.needs.sum(need => estimated(sheet, side, need, term).0)
  claim result.gaps_high == sheet.needs.sum(need => estimated(sheet, side, need, term).1)
  claim 0 <= result.gaps_low <= result.gaps_high
  claim (result.unpriced > 0) == any need in sheet.needs {
    sheet.is_gap(side, need, term) and need.estimates.on(side) is none
  }

  claim every need in sheet.needs {
    if sheet.is_gap(side, need, term) { result.gaps_low > 0 or result.unpriced > 0 }
  }

  of_part(sheet, side, term, sheet.needs, sheet.lines)
}

// The total on each term from 1 month, which finds each need's cover only once.
pub fn totals_up_to(sheet: Sheet, side: Side, longest: Term) -> List<Cost> {
  claim result.size == longest
  claim every at, found in result { found == total(sheet, side, at + 1) }

  exposures = sheet.needs.map(need => exposure(sheet, side, need))
  List.filled_by(longest, at => add_up(side, at + 1, exposures, sheet.lines))
}

pub fn totals(sheet: Sheet) -> Pair<Cost> {
  claim result.a == total(sheet, :a, sheet.term) and result.b == total(sheet, :b, sheet.term)

  Pair { a: total(sheet, :a, sheet.term), b: total(sheet, :b, sheet.term) }
}

// The harm to rule out is that a quote looks cheap because some month of a need is paid for by no
// one.
pub proof fn no_month_is_free(
  sheet: Sheet,
  side: Side,
  need: Need,
  term: Term,
  month: Term,
  whole: Cost,
) {
  require sheet.needs.has(need) and month <= term and whole == total(sheet, side, term)
  require not quote_covers(sheet.lines, side, need, month)

  // The months that the estimate's payments buy, after those that are covered, reach this one.
  spec covered = sheet.covered_until(side, need)
  claim match need.estimates.on(side) {
    none => whole.high() is none
    some(estimate) => any payments in 1..=term {
      gap_cost(sheet, side, need, term).gaps_low == estimate.low * payments
        and covered < month <= covered + payments * (estimate.billing.period else term)
    }
  }

  // These are the payments that do it.
  estimate = need.estimates.on(side) else return
  made = estimate.billing.payments(term - covered)
  prove 1 <= made <= term and gap_cost(sheet, side, need, term).gaps_low == estimate.low * made
  prove covered < month <= covered + made * (estimate.billing.period else term)
}

// A line that fills one gap takes the place of that gap's estimate, and changes nothing else.
pub proof fn a_line_replaces_an_estimate(
  sheet: Sheet,
  filled: Sheet,
  gap: Need,
  line: Line,
  term: Term,
) {
  require sheet.needs.has(gap) and line.need_ids == [gap.id] and line.price >= 0
  require not filled.is_gap(line.side, gap, term)
  require identical(filled.needs, sheet.needs) and identical(filled.lines, sheet.lines + [line])
  require every side: Side {
    total(sheet, side, term) returns _ and total(filled, side, term) returns _
  }

  spec was = total(sheet, line.side, term)
  spec now = total(filled, line.side, term)
  spec part = gap_cost(sheet, line.side, gap, term)
  claim now.quoted == was.quoted + line.cost_over(term)
  claim now.gaps_low == was.gaps_low - part.gaps_low
  claim now.gaps_high == was.gaps_high - part.gaps_high
  claim now.unpriced == was.unpriced - part.unpriced
  claim total(filled, line.side.other(), term) == total(sheet, line.side.other(), term)

  (own, rival, needs) = (line.side, line.side.other(), sheet.needs)
  at = needs.find(gap) else return
  prove every need in needs {
    filled.covered_until(rival, need) == sheet.covered_until(rival, need)
  } by {
    other_lines_change_no_cover(sheet, filled, line, rival, need)
  }

  prove every i, need in needs {
    i == at or filled.covered_until(own, need) == sheet.covered_until(own, need)
  } by {
    if i != at { other_lines_change_no_cover(sheet, filled, line, own, need) }
  }

  prove every i, need in needs {
    filled.is_gap(own, need, term) == (i != at and sheet.is_gap(own, need, term))
  }

  sum_differs_at(
    needs,
    at,
    need => estimated(sheet, own, need, term).0,
    need => estimated(filled, own, need, term).0,
  )
  sum_differs_at(
    needs,
    at,
    need => estimated(sheet, own, need, term).1,
    need => estimated(filled, own, need, term).1,
  )
  sum_differs_at(
    needs,
    at,
    need => gap_cost(sheet, own, need, term).unpriced,
    need => gap_cost(filled, own, need, term).unpriced,
  )
}

proof fn other_lines_change_no_cover(
  sheet: Sheet,
  filled: Sheet,
  line: Line,
  side: Side,
  need: Need,
) {
  require identical(filled.lines, sheet.lines + [line]) and not charges_for(line, side, need)
  claim filled.covered_until(side, need) == sheet.covered_until(side, need)
}
