// Reads a quote's lines from text that was copied out of a spreadsheet, a PDF or an email.
import unicode
import ./amounts { currency_signs, fits_currency, read_amount, with_plain_spaces, without_currency }
import ./billing { Billing }
import ./currency { Currency }
import ./figures { Figure, figures_in, names_currency }
import ./keywords { says_discount, says_money_off, says_total }
import ./periods { billing_after_price, billing_in_name }
import ./quote { Line, Side }

// Why a row may not mean what it was read as.
pub table Doubt   | reason: Str {
  other_sum       | "Has another sum"
  unit_price      | "May be a unit price"
  unbillable_rate | "Can't bill at this rate"
  unclear_period  | "Unclear period"
  unclear_sign    | "Charge or credit?"
  bare_number     | "No currency sign"
}

pub type Row =
  | priced(Line)
  | doubtful(Line, Doubt)
  // A total repeats the lines above it, so adding it too would count them twice.
  | total(Line, Doubt?)
  | another_currency(Text)
  | unread(Text)

// How the row was read, which is what's added if it's ticked.
pub fn Row.line(self) -> Line? {
  match self {
    :priced(line) | :doubtful(line, _) | :total(line, _) => line
    :another_currency(_) | :unread(_) => none
  }
}

// Every row that isn't blank gives one result, so that none can go missing unseen.
pub fn read_rows(text: Str, side: Side, decimal_mark: Str, currency: Currency) -> List<Row> {
  claim result.size == with_plain_spaces(text).lines().count(row => not row.is_blank())
  claim every row in result {
    if row.line() is some(line) { line.side == side and line.need_ids.is_empty() }
  }

  rows =
    with_plain_spaces(text).lines().filter(row => not row.is_blank()).map(row => Text(row.trim()))
  paste_has_currency = names_currency(text)
  var results = List<Row>()
  for row in rows {
    line = read_line(row, side, decimal_mark) else {
      results.push(:unread(row))
      continue
    }

    var others = figures_in(row, decimal_mark)
    price = others.pop() else panic("a row that has a price has a number")
    if not fits_currency(price_as_written(row, price), currency) {
      results.push(:another_currency(row))
      continue
    }

    found = doubt_about(row, line, price, others, paste_has_currency)
    is_sum = Billing.all.any(billing => is_sum_of(results, billing, line.price))
    if is_sum or says_total(line.name) {
      results.push(:total(line, found))
    } else {
      results.push(if found is some(doubt) { :doubtful(line, doubt) } else { :priced(line) })
    }
  }

  results
}

// Whether a price adds up two or more of the rows above that are billed this way. They run back to
// the top, or to a row that could begin a section, such as a heading or another total.
fn is_sum_of(above: [Row], billing: Billing, price: Int) -> Bool {
  var sum = 0, count = 0
  for at, row in reverse above {
    if row is :priced(line) | :doubtful(line, _) and line.billing == billing and line.price != 0 {
      sum += line.price
      count += 1
    }

    starts_section = at == 0 or above[at - 1] is not :priced(_)
    if starts_section and count >= 2 and sum == price and price != 0 { return true }
  }

  false
}

// `line` is how the row was read, and `others` are the numbers before its price.
fn doubt_about(
  row: Str,
  line: Line,
  price: Figure,
  others: [Figure],
  paste_has_currency: Bool,
) -> Doubt? {
  // A cell such as "8 $390" is read as 8,390, though it holds two numbers.
  is_run_together = price.hundredths?.abs() != line.price.abs()
  has_other_sum = others.any(other => other.has_currency) and not multiplies_out(others, line)
  if is_run_together or has_other_sum { return :other_sum }
  if price.follows_times { return :unit_price }
  if periods.names_unbillable_rate(row) { return :unbillable_rate }
  if periods.billings_named(row).any(named => named != line.billing) { return :unclear_period }
  if periods.names_odd_period(line.name) { return :unclear_period }
  if periods.names_unit(line.name) { return :unit_price }
  has_lost_minus = line.price > 0 and (price.hundredths != line.price or follows_minus_cell(row))
  if has_lost_minus or has_unclear_sign(row, line) { return :unclear_sign }
  if paste_has_currency and not price.has_currency and not price.has_decimals {
    return :bare_number
  }

  none
}

// Whether a cell before the price has just a minus, with nothing between them but currency signs.
fn follows_minus_cell(row: Str) -> Bool {
  (before, _) = cut_after_price(row).0.cut_last('\t')
  cells = before.split('\t').list().map(cell => without_any_currency(cell))
  cells.last_where(cell => not cell.is_empty()) == "-"
}

// Brackets are an accountant's minus, but anyone else's aside, as in "Training ($2,000)".
fn has_unclear_sign(row: Str, line: Line) -> Bool {
  if says_money_off(line.name) { return line.price > 0 }
  cut_after_price(row).0.ends_with(")")
}

// Whether a one-time price comes after a quantity and a unit price, and is exactly their product.
fn multiplies_out(before: [Figure], line: Line) -> Bool {
  [.., quantity, unit] = before else return false
  (some(hundredths), some(cents)) = (quantity.hundredths, unit.hundredths) else return false
  line.billing == :once
    and not quantity.has_currency
    and hundredths.checked_mul(cents) == line.price * 100
}

// A row is a description, a price, and perhaps how often that's paid.
fn read_line(row: Str, side: Side, decimal_mark: Str) -> Line? {
  (priced, ending) = cut_after_price(row)
  (description, amount) = try cut_before_price(priced)
  spaced = description.words().list().join(" ")
  name = spaced.strip_suffix(" -") else spaced.strip_suffix(":") else spaced
  if name.is_empty() { return none }
  period = without_any_currency(ending)
  billing = if period.is_blank() { billing_in_name(name) } else { try billing_after_price(period) }
  price = try read_amount(without_any_currency(amount), decimal_mark)

  // Quotes often print a discount with no minus, and it mustn't be added as a charge.
  if price > 0 and says_discount(name) { return none }
  Line { side, name, price, billing }
}

fn cut_after_price(text: Str) -> (Text, Text) {
  last = text.bytes.find_last_where(byte => byte.is_digit()) else return (text, "")
  end = if text.bytes.get(last + 1) == ')' { last + 2 } else { last + 1 }
  (text.bytes[..end].utf8_lossy(), text.bytes[end..].utf8_lossy())
}

// A spreadsheet's tab says where the price begins. Otherwise it's the last word, unless the word
// before could belong to it, as in "1 200".
fn cut_before_price(text: Str) -> (Text, Text)? {
  if text.cut_last('\t') is (description, some(amount)) { return (description, amount) }
  var words = text.words().list()
  var amount = Text(try words.pop())
  if words.last() is some(sign) and is_sign(sign) { amount = "{try words.pop()}{amount}" }

  follows_number = ends_with_number(try words.last())
  could_be_hundreds = amount.size >= 3 and amount.bytes[..3].all(byte => byte.is_digit())
  if follows_number and could_be_hundreds { return none }
  (words.join(" "), amount)
}

// "Cabling....1" does, but the digits in "RJ-45" and "v2.1" are part of a name.
fn ends_with_number(word: Str) -> Bool {
  cut_at_leaders(without_any_currency(word)).last()?.to_int() is not none
}

// A leader is what leads from a description to its price, such as a colon or a row of dots.
fn cut_at_leaders(word: Str) -> List<Text> {
  plain = word.replace("..", "…")
  pieces = unicode.split_where(plain, c => c is '…' | ':' | '=' | '_' | '–' | '—')
  pieces.map(piece => Text(piece.trim_prefix(".")))
}

// A row's price and its period, with each sign and code that's read as theirs. That includes any
// that stand just before the price, in words or cells of their own.
fn price_as_written(row: Str, price: Figure) -> Text {
  (priced, ending) = cut_after_price(row)
  var parts = if priced.has('\t') {
    priced.split('\t').list().filter(cell => not cell.is_blank()).map(cell => Text(cell.trim()))
  } else {
    priced.words().list().flat_map(word => cut_at_leaders(word))
  }

  var written = "{parts.pop() else panic("the price is a part")}{ending}"
  while parts.pop() is some(part) {
    if not is_sign(part) {
      // The price's only sign may end the description, as in "Freight€ 850".
      lacks_its_sign = price.has_currency and not names_currency(written)
      return if lacks_its_sign { "{last_sign_in(part)} {written}" } else { written }
    }

    written = "{part} {written}"
  }

  written
}

// Whether this is only currency signs and codes, or the bracket or the minus that goes with them.
fn is_sign(text: Str) -> Bool {
  text is not "" | "-" and without_any_currency(text) is "" | "-" | "("
}

// The sign or code that a description ends with. "Data$" has a plain one, and not Australia's.
fn last_sign_in(description: Str) -> Text {
  words = unicode.split_where(description, c => not unicode.is_letter(c) and not is_sign("{c}"))
  word = words.last_where(piece => not piece.is_empty()) else return ""
  if is_sign(word) { return word }
  currency_signs.first_where(sign => word.ends_with(sign)) else word
}

// A pasted currency code may be in lower case, though a typed one may not.
fn without_any_currency(text: Str) -> Text { without_currency(text.upper_ascii()) }
