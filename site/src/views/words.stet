// How sums and names are written, wherever they're shown.
import locale
import ../rules/billing { Billing, Months }
import ../rules/cost { Cost }
import ../rules/quote { Estimate, Line, Need, Side }
import ../rules/timeline { Stretch }
import ../state

pub fn vendor(side: Side) -> Text { state.sheet.vendor(side) }

// Nothing is rounded, but a whole sum is shown without its cents.
pub fn money(cents: Int) -> Text {
  code = state.sheet.currency.code
  if cents % 100 == 0 { return locale.money(cents / 100, code, decimals: 0) }
  locale.money_minor(cents, code)
}

pub fn money_range(low: Int, high: Int) -> Text {
  if low == high { money(low) } else { "{money(low)} – {money(high)}" }
}

pub fn cost_range(range: Cost) -> Text {
  if range.high() is some(high) { return money_range(range.low(), high) }
  if range.low() == 0 { "Unknown" } else { "More than {money(range.low())}" }
}

pub fn months(count: Int) -> Text { count.with_noun("month", "months") }

pub fn terms(run: Stretch) -> Text {
  if run.first == run.last { months(run.first) } else { "{run.first} to {months(run.last)}" }
}

pub fn month_range(run: Months) -> Text {
  if run.first == run.last { "month {run.first}" } else { "months {run.first} to {run.last}" }
}

// As in "months 13 to 36". A need that was never covered is a gap throughout, so it names none.
pub fn months_left(gap: Months) -> Text? {
  if gap.first == 1 { none } else { month_range(gap) }
}

// As in "Support, months 13 to 36".
pub fn gap_name(side: Side, need: Need) -> Text {
  gap = state.sheet.gap_months(side, need, state.term) else return need.name
  months_left(gap).map(left => "{need.name}, {left}") else need.name
}

// A line's price as the vendor gave it, as in "$5,400 a year from month 13, rising 5% a year".
pub fn quoted_price(line: Line) -> Text {
  is_delayed = line.billing != :once and line.free_months > 0
  start = if is_delayed { " from month {line.free_months + 1}" } else { "" }
  percent = locale.number(line.rise, max_decimals: 2)
  rise = if line.rise == 0 { "" } else { ", rising {percent}% a year" }
  end = line.stop.map(month => " until month {month}") else ""
  "{money(line.price)}{line.billing.suffix}{start}{end}{rise}"
}

// As in "Covers Support until month 12", for each need that the buyer has given an end.
pub fn stated_covers(line: Line) -> List<Text> {
  if line.is_discount() or line.stated.is_empty() { return [] }
  state.sheet.needs_of(line).filter_map(need => match try line.stated_cover(need.id) {
    :until(month) => "Covers {need.name} until month {month}"
    :for_good => "Covers {need.name} for good"
  })
}

pub fn estimated_price(estimate: Estimate) -> Text {
  "{money_range(estimate.low, estimate.high)}{estimate.billing.suffix}"
}

// How much less the lower of two ranges comes to.
pub fn saving(lower: Cost, higher: Cost) -> Text {
  saved = lower.saving_on(higher)
  most = saved.most else return "more than {money(saved.least)}"
  money_range(saved.least, most)
}

// As in "$300 once" or "$85 a month".
pub fn with_period(cents: Int, billing: Billing) -> Text {
  suffix = if billing == :once { " once" } else { billing.suffix }
  "{money(cents)}{suffix}"
}

// The sums that the vendor's own paper should end with.
pub fn as_quoted(lines: [Line]) -> Text {
  var sums = List<Text>()
  for billing in Billing.all {
    billed = lines.filter(line => line.billing == billing)
    if billed.is_empty() { continue }
    sums.push(with_period(billed.sum(line => line.price), billing))
  }

  "{lines.size.with_noun("line", "lines")}, for {locale.list(sums)}"
}
