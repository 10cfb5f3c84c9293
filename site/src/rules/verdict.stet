// Whether either quote can be called the cheaper one.
import ./billing { Term }
import ./cost { Cost }
import ./cover { quote_covers }
import ./quote { Need, Side }
import ./sheet { Sheet }

pub type Verdict = incomplete | overlap | winner(Side)

// A quote with no lines would look free, and with no needs there would be no gaps to find.
fn is_complete(sheet: Sheet) -> Bool {
  spec from_a = sheet.lines.count(line => line.side == :a)
  claim result == (sheet.needs.size > 0 and 0 < from_a < sheet.lines.size)

  not sheet.needs.is_empty()
    and sheet.lines.any(line => line.side == :a)
    and sheet.lines.any(line => line.side == :b)
}

// The map compares each of its groups by this too.
pub fn compare(a: Cost, b: Cost) -> Verdict {
  claim (result == :overlap) == not (ends_before(a, b) or ends_before(b, a))
  claim match result {
    :winner(:a) => ends_before(a, b)
    :winner(:b) => ends_before(b, a)
    else => result == :overlap
  }

  if a.is_below(b) { :winner(:a) } else if b.is_below(a) { :winner(:b) } else { :overlap }
}

spec fn ends_before(one: Cost, other: Cost) -> Bool {
  one.unpriced <= 0 and one.quoted + one.gaps_high < other.quoted + other.gaps_low
}

pub fn judge(sheet: Sheet, term: Term) -> Verdict {
  spec total_a = cost.total(sheet, :a, term)
  spec total_b = cost.total(sheet, :b, term)
  claim (result == :incomplete) == not is_complete(sheet)
  claim (result == :winner(:a)) == (is_complete(sheet) and ends_before(total_a, total_b))
  claim (result == :winner(:b)) == (is_complete(sheet) and ends_before(total_b, total_a))

  if not is_complete(sheet) { return :incomplete }
  compare(cost.total(sheet, :a, term), cost.total(sheet, :b, term))
}

// The verdict on each term from 1 month.
pub fn verdicts_up_to(sheet: Sheet, longest: Term) -> List<Verdict> {
  claim result.size == longest
  claim every at, verdict in result { verdict == judge(sheet, at + 1) }

  if not is_complete(sheet) { return List.filled(longest, Verdict.incomplete) }
  (a, b) = (cost.totals_up_to(sheet, :a, longest), cost.totals_up_to(sheet, :b, longest))
  List.filled_by(longest, at => compare(a[at], b[at]))
}

// Whether a buyer who took this quote could end up paying `extra` for this need.
spec fn could_pay(sheet: Sheet, side: Side, term: Term, need: Need, extra: Int) -> Bool {
  if quote_covers(sheet.lines, side, need, term) { return extra == 0 }
  estimate = (if side == :a { need.estimates.a } else { need.estimates.b }) else return extra > 0
  payments = estimate.billing.payments(term - sheet.covered_until(side, need))
  estimate.low * payments <= extra <= estimate.high * payments
}

spec fn paid(sheet: Sheet, side: Side, term: Term, extra: fn(Need) -> Int) -> Int {
  own_lines = sheet.lines.filter(line => line.side == side)
  own_lines.sum(line => line.cost_over(term)) + sheet.needs.sum(extra)
}

// The harm to rule out is that someone signs with the winner, and pays more than they would have
// with the other. That can't happen, whatever each gap comes to within its estimate.
pub proof fn the_winner_really_costs_less(
  sheet: Sheet,
  term: Term,
  winner: Side,
  with_winner: fn(Need) -> Int,
  with_loser: fn(Need) -> Int,
) {
  require judge(sheet, term) == :winner(winner)
  require every need in sheet.needs { could_pay(sheet, winner, term, need, with_winner(need)) }
  require every need in sheet.needs {
    could_pay(sheet, winner.other(), term, need, with_loser(need))
  }

  claim paid(sheet, winner, term, with_winner) < paid(sheet, winner.other(), term, with_loser)

  loser = winner.other()
  sum_le(sheet.needs, with_winner, need => cost.gap_cost(sheet, winner, need, term).gaps_high)
  sum_le(sheet.needs, need => cost.gap_cost(sheet, loser, need, term).gaps_low, with_loser)
}
