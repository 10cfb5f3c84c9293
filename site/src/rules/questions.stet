// Finds the questions whose answers could change the winner, and puts the likeliest first.
import ./answers { line_for }
import ./billing { Billing, Months, max_months }
import ./cost { Cost, gap_cost }
import ./cover { charges_for, quote_covers }
import ./quote { Estimate, Line, Need, Pair, Side }
import ./sheet { Sheet }
import ./timeline { Stretch, is_true_of, stretches }
import ./tipping { Tipping, tipping_points }
import ./verdict { Verdict, compare, judge }

// A term that's within this many months of the buyer's own is one that they might really choose.
const nearby_months = 12

// From the likeliest to change the winner to the least.
pub table Weight | label: Str {
  blocking       | "Holds up the verdict"
  decisive       | "Could settle it"
  new_deal       | "If the deal changes"
  narrowing      | "Narrows the range"
  long_shot      | "A long shot"
}

// The tipping points are billed as the estimate is. With no estimate, they're for all its months.
pub data Gap { side: Side, need: Need, months: Months, billing: Billing, tipping: Tipping }

pub fn Gap.estimate(self) -> Estimate? { @need.estimates.on(@side) }

pub type Subject =
  | gap(Gap)
  // A line that covers no need, and the verdict without it.
  | extra(line: Line, without: Verdict)
  | term(Stretch)

// Among questions of one weight, `stake` is the cents that say which matters more.
pub data Question { subject: Subject, weight: Weight, stake: Int = 0 }

// Whether this is a real gap, whose tipping prices come from all the rest of both totals.
spec fn tips_truly(sheet: Sheet, totals: Pair<Cost>, gap: Gap) -> Bool {
  rest = totals.on(gap.side).without(gap_cost(sheet, gap.side, gap.need, sheet.term))
  rival = totals.on(gap.side.other())
  sheet.needs.has(gap.need)
    and sheet.gap_months(gap.side, gap.need, sheet.term) == gap.months
    and gap.tipping == tipping_points(rest, rival, gap.billing.payments(gap.months.count()))
}

// Whether this is a line that no need relies on, and the verdict once its cost is taken off.
spec fn drops_truly(sheet: Sheet, totals: Pair<Cost>, line: Line, without: Verdict) -> Bool {
  (own, rival) = (totals.on(line.side), totals.on(line.side.other()))
  left = own.quoted - line.cost_over(sheet.term)
  wins = own.unpriced <= 0 and left + own.gaps_high < rival.quoted + rival.gaps_low
  loses = rival.unpriced <= 0 and rival.quoted + rival.gaps_high < left + own.gaps_low
  is_right = match without {
    :winner(side) => if side == line.side { wins } else { loses }
    else => not wins and not loses
  }

  // Without a quote's only line, there would be no verdict at all.
  leaves_a_quote = sheet.lines.has(line) and sheet.lines.count(other => other.side == line.side) > 1
  is_right and leaves_a_quote and every need in sheet.needs { not line.is_connected_to(need) }
}

spec fn is_truthful(sheet: Sheet, totals: Pair<Cost>, question: Question) -> Bool {
  opaque

  match question.subject {
    :gap(gap) => tips_truly(sheet, totals, gap)
    :extra(line, without) => drops_truly(sheet, totals, line, without)
    :term(run) => is_true_of(sheet, run)
  }
}

pub fn rank_questions(sheet: Sheet) -> List<Question> {
  claim every question in result { is_truthful(sheet, cost.totals(sheet), question) }

  now = judge(sheet, sheet.term)
  if now == :incomplete { return [] }
  totals = cost.totals(sheet)
  var found = List<Question>()
  for side in Side.all {
    invariant every question in found { is_truthful(sheet, totals, question) }

    found.append(gaps_of(sheet, totals, side).filter_map(gap => ask_about_gap(now, gap)))
  }

  for line in sheet.lines {
    invariant every question in found { is_truthful(sheet, totals, question) }

    if ask_about_extra(sheet, totals, line) is some(question) { found.push(question) }
  }

  if ask_about_term(sheet, now) is some(question) { found.push(question) }
  found.sort_by(question => (Int(question.weight), -question.stake))
  found
}

fn gaps_of(sheet: Sheet, totals: Pair<Cost>, side: Side) -> List<Gap> {
  claim every gap in result { tips_truly(sheet, totals, gap) }

  term = sheet.term
  (own, rival) = (totals.on(side), totals.on(side.other()))
  sheet.needs.filter_map(need => {
    months = try sheet.gap_months(side, need, term)
    billing = need.estimates.on(side)?.billing else :once
    rest = own.without(gap_cost(sheet, side, need, term))
    tipping = tipping_points(rest, rival, billing.payments(months.count()))
    Gap { side, need, months, billing, tipping }
  })
}

fn ask_about_gap(now: Verdict, gap: Gap) -> Question? {
  claim if result is some(question) { identical(question.subject, :gap(gap)) }

  // The vendor would lose even if they gave it away.
  if gap.tipping.loses_at(0) { return none }
  subject = Subject.gap(gap)
  estimate = gap.estimate() else return Question { subject, weight: :blocking }
  (low, high) = (estimate.low_over(gap.months), estimate.high_over(gap.months))

  // Once there's a winner, only a wrong estimate can upset it, and a large one needs to be less
  // wrong.
  if now is :winner(side) {
    return Question {
      subject,
      weight: :long_shot,
      stake: if side == gap.side { high } else { low },
    }
  }

  can_settle = gap.tipping.wins_at(estimate.low) or gap.tipping.loses_at(estimate.high)
  weight: Weight = if can_settle { :decisive } else if low < high { :narrowing } else { :long_shot }
  Question { subject, weight, stake: high - low }
}

fn ask_about_extra(sheet: Sheet, totals: Pair<Cost>, line: Line) -> Question? {
  proved require sheet.lines.has(line)
  claim if result is some(question) { is_truthful(sheet, totals, question) }

  stake = line.cost_over(sheet.term)
  if stake <= 0 or not sheet.needs_of(line).is_empty() { return none }
  if sheet.lines.count(other => other.side == line.side) == 1 { return none }
  var trimmed = copy totals
  trimmed.on(line.side).quoted -= stake
  without = compare(trimmed.a, trimmed.b)
  if without == compare(totals.a, totals.b) { return none }
  Question { subject: :extra(line, without), weight: :new_deal, stake }
}

fn ask_about_term(sheet: Sheet, now: Verdict) -> Question? {
  claim if result is some(question) { question.subject is :term(run) and is_true_of(sheet, run) }

  upsets =
    stretches(sheet, max_months).filter(run => run.verdict is :winner(_) and run.verdict != now)
  nearest = try upsets.min_by(run => run.months_from(sheet.term))
  is_nearby = nearest.months_from(sheet.term) <= nearby_months
  Question { subject: :term(nearest), weight: if is_nearby { :new_deal } else { :long_shot } }
}

// The harm to rule out is that a buyer bargains for a tipping price, enters it as a line, and
// doesn't get the winner that the question promised.
pub proof fn an_answer_does_what_was_promised(
  sheet: Sheet,
  gap: Gap,
  answer: Line,
  answered: Sheet,
  outcome: Verdict,
) {
  require judge(sheet, sheet.term) != :incomplete and tips_truly(sheet, cost.totals(sheet), gap)

  spec started = line_for(gap.side, gap.need, gap.months, gap.billing)

  require answer == Line { ..started, id: answer.id, name: answer.name, price: answer.price }
  require answer.price >= 0
  require identical(answered.needs, sheet.needs)
  require identical(answered.lines, sheet.lines + [answer])
  require outcome == judge(answered, sheet.term)

  claim (outcome == :winner(gap.side)) == gap.tipping.wins_at(answer.price)
  claim (outcome == :winner(gap.side.other())) == gap.tipping.loses_at(answer.price)

  (side, rival, term) = (gap.side, gap.side.other(), sheet.term)
  prove outcome != :incomplete
  prove gap.months.last == term
  prove answer.cover_end(gap.need) == started.cover_end(gap.need)
  prove gap.months.first > 1 or not quote_covers(sheet.lines, side, gap.need, 1)
  prove gap.months.first > 1 or every line in sheet.lines { not charges_for(line, side, gap.need) }
  prove quote_covers(answered.lines, side, gap.need, term)
  cost.a_line_replaces_an_estimate(sheet, answered, gap.need, answer, term)
  payments = gap.billing.payments(gap.months.count())
  prove answer.cost_over(term) == answer.price * payments

  // The new total is the old one, with the price in the place of the gap.
  rest = cost.total(sheet, side, term).without(gap_cost(sheet, side, gap.need, term))
  (own, other) = (cost.total(answered, side, term), cost.total(answered, rival, term))
  prove gap.tipping == tipping_points(rest, other, payments)
  prove own.quoted == rest.quoted + answer.price * payments
  prove (own.gaps_low, own.gaps_high, own.unpriced)
    == (rest.gaps_low, rest.gaps_high, rest.unpriced)
  prove (outcome == :winner(side))
    == (own.unpriced <= 0 and own.quoted + own.gaps_high < other.quoted + other.gaps_low)
  prove (outcome == :winner(rival))
    == (other.unpriced <= 0 and own.quoted + own.gaps_low > other.quoted + other.gaps_high)
}
