// What the buyer is told when a change is refused.
import widgets/toasts
import ../rules/later_prices { Hole }
import ../state
import ./words { month_range }

// Why a sum in another currency is refused.
pub fn currency_refusal() -> Text {
  "This comparison is in {state.sheet.currency.code}. "
    + "Convert the sum, or change the currency if both quotes are in the other one."
}

// Why a change that would leave a hole is refused.
pub fn hole_refusal(hole: Hole) -> Text {
  "Nothing would cover {hole.need.name} for {month_range(hole.months)}, since the line "
    + "“{hole.line.name}” is only a price from month {hole.months.last + 1}. "
    + "Change or remove that line first."
}

// For a change that has no form to show its refusal in.
pub fn show_refusal(hole: Hole) {
  toasts.show(hole_refusal(hole), kind: :warning, duration: 10s)
}
