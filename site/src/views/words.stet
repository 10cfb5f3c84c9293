// How sums and names are written, wherever they're shown.
import locale
import ../rules/cost { Cost }
import ../rules/quote { Side }
import ../state

pub fn vendor(side: Side) -> Text { state.sheet.vendor(side) }

// Nothing is rounded, but a whole sum is shown without its cents.
pub fn money(cents: Int) -> Text {
  code = state.sheet.currency.code
  if cents % 100 == 0 { return locale.money(cents / 100, code, decimals: 0) }
  locale.money_minor(cents, code)
}

pub fn money_range(low: Int, high: Int) -> Text {
  if low == high { money(low) } else { "{money(low)} – {money(high)}" }
}

pub fn cost_range(range: Cost) -> Text {
  if range.high() is some(high) { return money_range(range.low(), high) }
  if range.low() == 0 { "Unknown" } else { "More than {money(range.low())}" }
}

pub fn months(count: Int) -> Text { count.with_noun("month", "months") }
