// Why a pasted row may not mean what it was read as.
import ./figures { Figure }
import ./keywords { says_money_off }
import ./periods
import ./quote { Line }
import ./reading { Reading }

// A row shows one mark, which is the first of these that applies, so their order matters.
pub table Doubt   | reason: Str {
  other_sum       | "Has another sum"
  after_times     | "May be a unit price"
  unbillable_rate | "Can't bill at this rate"
  unclear_period  | "Unclear period"
  per_unit        | "May be a unit price"
  unclear_sign    | "Charge or credit?"
  bare_number     | "No currency sign"
}

pub fn doubt_about(reading: Reading, paste_has_currency: Bool) -> Doubt? {
  Doubt.all.first_where(doubt => match doubt {
    :other_sum => has_other_sum(reading)
    :after_times => reading.figure.follows_times
    :unbillable_rate => periods.names_unbillable_rate(reading.row)
    :unclear_period => has_unclear_period(reading)
    :per_unit => periods.names_unit(reading.line.name)
    :unclear_sign => has_unclear_sign(reading)
    :bare_number =>
      paste_has_currency and not reading.figure.has_currency and not reading.figure.has_decimals
  })
}

fn has_other_sum(reading: Reading) -> Bool {
  // A cell such as "8 $390" is read as 8,390, though it holds two numbers.
  if reading.figure.hundredths?.abs() != reading.line.price.abs() { return true }
  others = reading.other_figures
  others.any(other => other.has_currency) and not multiplies_out(others, reading.line)
}

// Whether a one-time price comes after a quantity and a unit price, and is exactly their product.
fn multiplies_out(before: [Figure], line: Line) -> Bool {
  [.., quantity, unit] = before else return false
  (some(hundredths), some(cents)) = (quantity.hundredths, unit.hundredths) else return false
  line.billing == :once
    and not quantity.has_currency
    and hundredths.checked_mul(cents) == line.price * 100
}

fn has_unclear_period(reading: Reading) -> Bool {
  periods.billings_named(reading.row).any(named => named != reading.line.billing)
    or periods.names_odd_period(reading.line.name)
}

// Whether the row's marks and its words leave it open that it's a charge or a credit.
fn has_unclear_sign(reading: Reading) -> Bool {
  match reading.marking() {
    :minus => false
    :stray_minus => true
    // Brackets are an accountant's minus, but anyone else's aside, as in "Training ($2,000)".
    :brackets => not says_money_off(reading.line.name)
    :unmarked => reading.line.price > 0 and says_money_off(reading.line.name)
  }
}
