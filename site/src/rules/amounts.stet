// Reads sums of money as people type them, or copy them from a quote.
import ./billing { Percent, Price, Rise, max_cents }
import ./currency { Currency }

pub const currency_signs: List<Text> = ["US$", "CA$", "A$", "$", "€", "£", "₹"]

table sign_fits(sign: Str, currency: Currency) -> Bool {
  "$"   | :usd or :cad or :aud => true
  "US$" | :usd                 => true
  "CA$" | :cad                 => true
  "A$"  | :aud                 => true
  "€"   | :eur                 => true
  "£"   | :gbp                 => true
  "₹"   | :inr                 => true
  _     | _                    => false
}

// Whether every sign and code in an amount could be this currency's, in upper or lower case.
pub fn fits_currency(amount: Str, currency: Currency) -> Bool {
  written = amount.upper_ascii()
  Currency.all.all(other => other == currency or not written.contains(other.code))
    and currency_signs.all(sign => sign_fits(sign, currency) or not has_sign(written, sign))
}

// The end of "CA$" isn't Australia's sign.
fn has_sign(text: Str, sign: Str) -> Bool {
  text.contains(sign) and (sign != "A$" or text.replace("CA$", "$").contains(sign))
}

// Reads "$1,200.50", "1.200,50 €" or "(300)", as cents. `decimal_mark` is the reader's own.
// Anything that could be two different sums is refused, and so is a fraction of a cent.
pub fn read_amount(typed: Str, decimal_mark: Str) -> Price? {
  text = without_currency(typed)
  if text.strip_prefix("(")?.strip_suffix(")") is some(inner) {
    return -(try read_unsigned(inner.trim(), decimal_mark))
  }

  if text.strip_prefix("-") is some(rest) { return -(try read_unsigned(rest.trim(), decimal_mark)) }
  read_unsigned(text, decimal_mark)
}

pub type Typed = amount(Price) | another_currency | unclear

// A currency sign between digits, as in "8 $390", parts two numbers. A paste's preview shows how
// those were read, but a field has none, so it refuses them.
pub fn read_field(typed: Str, decimal_mark: Str, currency: Currency) -> Typed {
  // A sum that has another currency's code or sign anywhere in it is never taken.
  spec written = typed.upper_ascii()
  claim every other: Currency {
    if result is :amount(_) and written.contains(other.code) { other == currency }
  }

  claim every sign in currency_signs {
    if result is :amount(_) and written.contains(sign) {
      sign_fits(sign, currency) or (sign == "A$" and written.contains("CA$"))
    }
  }

  first = typed.bytes.find_where(byte => byte.is_digit()) else return :unclear
  last = typed.bytes.find_last_where(byte => byte.is_digit()) else return :unclear
  number = with_plain_spaces(typed.bytes[first..last + 1].utf8_lossy())
  if without_currency(number) != number { return :unclear }
  if not fits_currency(typed, currency) { return :another_currency }
  :amount(read_amount(typed, decimal_mark) else return :unclear)
}

// The text for a field, which `read_amount` reads back in any language.
pub fn write_amount(cents: Price) -> Text {
  sign = if cents < 0 { "-" } else { "" }
  (whole, fraction) = (cents.abs() / 100, cents.abs() % 100)
  if fraction == 0 { "{sign}{whole}" } else { "{sign}{whole}.{fraction.zero_pad(2)}" }
}

// Reads "5", "2.5%" or "2,5 %". A blank is no rise.
pub fn read_rise(typed: Str, decimal_mark: Str) -> Rise? {
  if typed.is_blank() { return 0 }
  text = with_plain_spaces(typed)
  number = (text.trim().strip_suffix("%") else text).trim()
  Rise.of(Percent.units(try read_unsigned(number, decimal_mark)))
}

// The text for a field, which `read_rise` reads back in any language.
pub fn write_rise(rise: Rise) -> Text {
  if rise == 0 { "" } else { write_amount(rise.units) }
}

pub fn without_currency(typed: Str) -> Text {
  var text = with_plain_spaces(typed).replace("−", "-")
  for currency in Currency.all { text = text.replace(currency.code, "") }
  for sign in currency_signs { text = text.replace(sign, "") }
  text.trim()
}

pub fn with_plain_spaces(text: Str) -> Text { text.replace("\u{a0}", " ").replace("\u{202f}", " ") }

fn read_unsigned(text: Str, decimal_mark: Str) -> Price? {
  // A mark that has one or two digits after it can only be a decimal mark.
  for mark in [".", ","] {
    if text.cut_text(mark) is (whole, some(fraction)) and 1 <= fraction.size <= 2 {
      units = if whole.is_empty() { 0 } else { try read_whole(whole) }
      return Price.of(units * 100 + try fraction.pad_end(2, fill: '0').parse_digits(10))
    }
  }

  // To someone who writes 1.5 for one and a half, 1.500 might be either.
  if text.split_text(decimal_mark).list().size == 2 { return none }
  Price.of(try read_whole(text) * 100)
}

fn read_whole(text: Str) -> Int? {
  mark = [",", ".", " ", "'", "’"].first_where(candidate => text.contains(candidate)) else ","
  parts = text.split_text(mark).list()
  if parts.size > 1 and not is_grouped(parts) { return none }
  whole = try parts.join("").parse_digits(10)
  if whole <= max_cents / 100 { whole } else { none }
}

// Groups of two are allowed before the last, as in India's 12,34,567.
fn is_grouped(parts: [Str]) -> Bool {
  1 <= parts[0].size <= 3
    and not parts[0].starts_with("0")
    and parts[1..].all(part => 2 <= part.size <= 3)
    and parts[parts.size - 1].size == 3
}
