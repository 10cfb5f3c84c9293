// Finds the questions whose answers could change the winner, and puts the likeliest first.
import ./billing { Billing, max_months }
import ./cost { Cost, gap_cost }
import ./quote { Estimate, Line, Need, Pair, Side }
import ./sheet { Sheet }
import ./timeline { Stretch, stretches }
import ./tipping { Tipping, tipping_points }
import ./verdict { Verdict, compare, judge }

// A term that's within this many months of the buyer's own is one that they might really choose.
const nearby_months = 12

// From the likeliest to change the winner to the least.
pub table Weight | label: Str {
  blocking       | "Holds up the verdict"
  decisive       | "Could settle it"
  new_deal       | "If the deal changes"
  narrowing      | "Narrows the range"
  long_shot      | "A long shot"
}

// The tipping points are billed as the estimate is. With no estimate, they're for the whole term.
pub data Gap { side: Side, need: Need, billing: Billing, tipping: Tipping }

pub fn Gap.estimate(self) -> Estimate? { @need.estimates.on(@side) }

pub type Subject =
  | gap(Gap)
  // A line that covers no need, and the verdict without it.
  | extra(line: Line, without: Verdict)
  | term(Stretch)

// Among questions of one weight, `stake` is the cents that say which matters more.
pub data Question { subject: Subject, weight: Weight, stake: Int = 0 }

pub fn rank_questions(sheet: Sheet) -> List<Question> {
  now = judge(sheet, sheet.term)
  if now == :incomplete { return [] }
  totals = cost.totals(sheet)
  var found = List<Question>()
  for side in Side.all {
    found.append(gaps_of(sheet, totals, side).filter_map(gap => ask_about_gap(sheet, now, gap)))
  }

  found.append(sheet.lines.filter_map(line => ask_about_extra(sheet, totals, line)))
  if ask_about_term(sheet, now) is some(question) { found.push(question) }
  found.sort_by(question => (Int(question.weight), -question.stake))
  found
}

fn gaps_of(sheet: Sheet, totals: Pair<Cost>, side: Side) -> List<Gap> {
  term = sheet.term
  (own, rival) = (totals.on(side), totals.on(side.other()))
  sheet.gaps(side).map(need => {
    billing = need.estimates.on(side)?.billing else :once
    rest = own.without(gap_cost(sheet, side, need, term))
    Gap { side, need, billing, tipping: tipping_points(rest, rival, billing.payments(term)) }
  })
}

fn ask_about_gap(sheet: Sheet, now: Verdict, gap: Gap) -> Question? {
  // The vendor would lose even if they gave it away.
  if gap.tipping.loses_at(0) { return none }
  subject = Subject.gap(gap)
  estimate = gap.estimate() else return Question { subject, weight: :blocking }
  (low, high) = (estimate.low_over(sheet.term), estimate.high_over(sheet.term))

  // Once there's a winner, only a wrong estimate can upset it, and a large one needs to be less
  // wrong.
  if now is :winner(side) {
    return Question {
      subject,
      weight: :long_shot,
      stake: if side == gap.side { high } else { low },
    }
  }

  can_settle = gap.tipping.wins_at(estimate.low) or gap.tipping.loses_at(estimate.high)
  weight: Weight = if can_settle { :decisive } else if low < high { :narrowing } else { :long_shot }
  Question { subject, weight, stake: high - low }
}

fn ask_about_extra(sheet: Sheet, totals: Pair<Cost>, line: Line) -> Question? {
  stake = line.cost_over(sheet.term)
  if stake <= 0 or not sheet.needs_of(line).is_empty() { return none }
  if sheet.lines.count(other => other.side == line.side) == 1 { return none }
  var trimmed = copy totals
  trimmed.on(line.side).quoted -= stake
  without = compare(trimmed.a, trimmed.b)
  if without == compare(totals.a, totals.b) { return none }
  Question { subject: :extra(line, without), weight: :new_deal, stake }
}

fn ask_about_term(sheet: Sheet, now: Verdict) -> Question? {
  upsets =
    stretches(sheet, max_months).filter(run => run.verdict is :winner(_) and run.verdict != now)
  nearest = try upsets.min_by(run => run.months_from(sheet.term))
  is_nearby = nearest.months_from(sheet.term) <= nearby_months
  Question { subject: :term(nearest), weight: if is_nearby { :new_deal } else { :long_shot } }
}
