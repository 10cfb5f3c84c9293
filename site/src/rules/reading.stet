// Reads one pasted row as a description, a price, and perhaps how often that's paid.
import unicode
import ./amounts { currency_signs, fits_currency, read_amount, without_currency }
import ./currency { Currency }
import ./figures { Figure, figures_in, names_currency }
import ./keywords { says_discount }
import ./periods { billing_after_price, billing_in_name }
import ./quote { Line, Side }

// A row, cut around its price. `has_cells` says that a spreadsheet's tab comes before that.
data Cut { description: Text, price: Text, ending: Text, has_cells: Bool }

// The line that a row stands for, and how it was written.
pub type Reading {
  pub readonly line: Line,
  pub readonly row: Text,
  // The last of the row's numbers, and those before it. The line's price never comes from these.
  pub readonly figure: Figure,
  pub readonly other_figures: List<Figure>,
  cut: Cut,
}

// It's none if the row has no clear price.
pub fn read_row(row: Str, side: Side, decimal_mark: Str) -> Reading? {
  cut = try cut_at_price(row)
  spaced = cut.description.words().list().join(" ")
  name = spaced.strip_suffix(" -") else spaced.strip_suffix(":") else spaced
  if name.is_empty() { return none }
  period = without_any_currency(cut.ending)
  billing = if period.is_blank() { billing_in_name(name) } else { try billing_after_price(period) }
  price = try read_amount(without_any_currency(cut.price), decimal_mark)

  // Quotes often print a discount with no minus, and it mustn't be added as a charge.
  if price > 0 and says_discount(name) { return none }
  var other_figures = figures_in(row, decimal_mark)
  figure = other_figures.pop() else panic("a row that has a price has a number")
  Reading { line: Line { side, name, price, billing }, row, figure, other_figures, cut }
}

// This alone decides where the price is. It ends with the row's last number, and a spreadsheet's
// tab says where it begins. Otherwise it's the last word, with any sign in the word before.
fn cut_at_price(row: Str) -> Cut? {
  last = try row.bytes.find_last_where(byte => byte.is_digit())
  end = if row.bytes.get(last + 1) == ')' { last + 2 } else { last + 1 }
  (priced, ending) = (row.bytes[..end].utf8_lossy(), row.bytes[end..].utf8_lossy())
  if priced.cut_last('\t') is (description, some(cell)) {
    return Cut { description, price: cell, ending, has_cells: true }
  }

  var words = priced.words().list()
  var price = Text(try words.pop())
  if words.last() is some(sign) and is_sign(sign) { price = "{try words.pop()} {price}" }

  // The word before could belong to it, as in "1 200".
  follows_number = ends_with_number(try words.last())
  could_be_hundreds = price.size >= 3 and price.bytes[..3].all(byte => byte.is_digit())
  if follows_number and could_be_hundreds { return none }
  Cut { description: words.join(" "), price, ending, has_cells: false }
}

// The description's cells that aren't blank, or else its words.
fn Cut.parts_before_price(self) -> List<Text> {
  if not @has_cells {
    return @description.words().list().flat_map(word => cut_at_leaders(word))
  }

  @description.split('\t').list().filter(cell => not cell.is_blank()).map(cell => Text(cell.trim()))
}

// Whether every sign and code that's read as the price's fits this currency. That includes any that
// stand just before the price, in words or cells of their own.
pub fn Reading.is_in(self, currency: Currency) -> Bool {
  var written = "{@cut.price}{@cut.ending}"
  for part in reverse @cut.parts_before_price() {
    if not is_sign(part) {
      // The price's only sign may end the description, as in "Freight€ 850".
      if @figure.has_currency and not names_currency(written) {
        written = "{last_sign_in(part)} {written}"
      }

      break
    }

    written = "{part} {written}"
  }

  fits_currency(written, currency)
}

// How a row's marks say whether its price is a charge or a credit.
pub type Marking =
  | unmarked
  | minus
  | brackets
  // It was read as a charge, though a minus comes before it, as in a cell of its own.
  | stray_minus

pub fn Reading.marking(self) -> Marking {
  if @cut.price.ends_with(")") { return :brackets }
  if @line.price < 0 { return :minus }
  is_stray = @figure.hundredths == -@line.price or @cut.follows_minus_cell()
  if @line.price > 0 and is_stray { :stray_minus } else { :unmarked }
}

// Whether a cell before the price has just a minus, with nothing between them but currency signs.
fn Cut.follows_minus_cell(self) -> Bool {
  if not @has_cells { return false }
  cells = @parts_before_price().map(cell => without_any_currency(cell))
  cells.last_where(cell => not cell.is_empty()) == "-"
}

// "Cabling....1" does, but the digits in "RJ-45" and "v2.1" are part of a name.
fn ends_with_number(word: Str) -> Bool {
  cut_at_leaders(without_any_currency(word)).last()?.to_int() is not none
}

// A leader is what leads from a description to its price, such as a colon or a row of dots.
fn cut_at_leaders(word: Str) -> List<Text> {
  plain = word.replace("..", "…")
  pieces = unicode.split_where(plain, c => c is '…' | ':' | '=' | '_' | '–' | '—')
  pieces.map(piece => Text(piece.trim_prefix(".")))
}

// Whether this is only currency signs and codes, or the bracket or the minus that goes with them.
fn is_sign(text: Str) -> Bool {
  text is not "" | "-" and without_any_currency(text) is "" | "-" | "("
}

// The sign or code that a description ends with. "Data$" has a plain one, and not Australia's.
fn last_sign_in(description: Str) -> Text {
  words = unicode.split_where(description, c => not unicode.is_letter(c) and not is_sign("{c}"))
  word = words.last_where(piece => not piece.is_empty()) else return ""
  if is_sign(word) { return word }
  currency_signs.first_where(sign => word.ends_with(sign)) else word
}

// A pasted currency code may be in lower case, though a typed one may not.
fn without_any_currency(text: Str) -> Text { without_currency(text.upper_ascii()) }
