// What the buyer is told when a change is refused.
import widgets/toasts
import ../rules/billing { max_months }
import ../rules/later_prices { Hole }
import ../rules/typed_line { Mistake }
import ../state
import ./words { month_range }

// Why a sum in another currency is refused.
pub fn currency_refusal() -> Text {
  "This comparison is in {state.sheet.currency.code}. "
    + "Convert the sum, or change the currency if both quotes are in the other one."
}

pub fn line_refusal(mistake: Mistake) -> Text {
  match mistake {
    :outdated => "Another tab has changed this line or its needs. Cancel, and open it again."
    :no_name => "Say what the line is for."
    :another_currency => currency_refusal()
    :unclear_price => "Enter the price as a number, such as 1250 or 99.50."
    :bad_free_months => "From 0 to {max_months - 1} months can be free."
    :bad_rise => "A rise is from 0 to 25% a year, with up to two decimals."
    :bad_stop => "A fee can stop at a month from 1 to {max_months}."
    :stop_too_soon => "A fee has to stop later than its free months."
    :unknown_need(typed) => "“{typed}” isn't one of your needs. Pick from the list, or clear it."
    :bad_last_month(need) => "The last month for “{need}” has to be from 1 to {max_months}."
  }
}

// Why a change that would leave a hole is refused.
pub fn hole_refusal(hole: Hole) -> Text {
  "Nothing would cover {hole.need.name} for {month_range(hole.months)}, since the line "
    + "“{hole.line.name}” is only a price from month {hole.months.last + 1}. "
    + "Change or remove that line first."
}

// For a change that has no form to show its refusal in.
pub fn show_refusal(hole: Hole) {
  toasts.show(hole_refusal(hole), kind: :warning, duration: 10s)
}
