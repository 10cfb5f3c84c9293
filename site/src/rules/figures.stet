// Finds every number in a pasted row, and how each one is written.
import unicode
import ./amounts { currency_signs, read_amount }
import ./currency { Currency }

pub data Figure {
  // This is none if it can't be read as an amount, as a date such as 31.3.2027 can't.
  hundredths: Int?,
  has_currency: Bool,
  has_decimals: Bool,
  follows_times: Bool,
}

const opening_marks = ascii_set("(-")

pub fn names_currency(text: Str) -> Bool { with_one_sign(text).has('$') }

pub fn figures_in(row: Str, decimal_mark: Str) -> List<Figure> {
  (numbers, gaps) = cut_at_numbers(with_cells_closed_up(with_one_sign(row)))
  var figures = List<Figure>()

  // A sign between two numbers belongs to one of them, which is settled from the price backward.
  var has_sign_after = gaps[numbers.size].has('$')
  for at, number in reverse numbers {
    gap = gaps[at]
    (signs_previous, has_sign_before) = owners_of_sign(gap, at > 0, has_sign_after)
    has_currency = has_sign_before or has_sign_after
    lead = if has_sign_before { gap.cut_last('$').0 } else { gap[..] }
    has_minus = [" -", "\t-", "$-"].any(minus => lead.ends_with(minus) or gap.ends_with(minus))
    is_bracketed = (lead.ends_with("(") or gap.ends_with("(")) and gaps[at + 1].starts_with(")")
    sign = if has_minus or (has_currency and is_bracketed) { -1 } else { 1 }
    figures.push(Figure {
      hundredths: read_amount(number, decimal_mark).map(amount => sign * amount),
      has_currency,
      has_decimals: [".", ","].any(mark => number.last_bytes(3).contains(mark)),
      follows_times: ends_with_times(gap),
    })

    has_sign_after = signs_previous
  }

  figures.reversed()
}

// A gap starts at a number or with the row, so its first word follows a number or stands alone.
fn ends_with_times(gap: Str) -> Bool {
  plain = gap.trim_end_chars(opening_marks).replace("-$", "$").replace("($", "$").replace("$", " ")
  plain.words().list().last() is some("X" | "×" | "@")
}

// Whether the text between two numbers gives a sign to the first, and to the second. One that
// could be either's goes to the nearer, or else to the second, unless that has a sign after it.
fn owners_of_sign(gap: Str, has_first: Bool, is_second_signed: Bool) -> (Bool, Bool) {
  (_, some(tail)) = gap.cut_last('$') else return (false, false)

  // A whole sum may be written "500,- €".
  left = gap.cut('$').0.trim_prefix(")").trim_prefix(",-").trim_prefix(".-")
  right = tail.trim_end_chars(opening_marks)
  (touches_first, touches_second) = (has_first and left.is_blank(), right.is_blank())
  if not touches_first or not touches_second or gap.count("$") > 1 {
    return (touches_first, touches_second)
  }

  (to_first, to_second) = (distance(left), distance(right))
  goes_to_first = to_first < to_second or (to_first == to_second and is_second_signed)
  (goes_to_first, not goes_to_first)
}

fn distance(space: Str) -> Int {
  if space.is_empty() { 0 } else if space.has('\t') { 2 } else { 1 }
}

// Gives the numbers, and the text around them, which has one more piece.
fn cut_at_numbers(text: Str) -> (List<Text>, List<Text>) {
  var numbers = List<Text>(), gaps = List<Text>(), start = 0
  for at in 0..=text.size {
    was_in_number = gaps.size > numbers.size
    if is_in_number(text, at) == was_in_number { continue }
    piece = text.bytes[start..at].utf8_lossy()
    if was_in_number { numbers.push(piece) } else { gaps.push(piece) }
    start = at
  }

  gaps.push(text.bytes[start..].utf8_lossy())
  (numbers, gaps)
}

// The point in "$.50" is part of its number, but the one in "NO.5" isn't.
fn is_in_number(text: Str, at: Int) -> Bool {
  match text.get(at) {
    some('0'..='9') => true
    some('.' | ',' | '\'') => {
      text.get(at + 1) is some('0'..='9') and text.get(at - 1) is not some('A'..='Z')
    }
    else => false
  }
}

// After a spreadsheet's tab, "1 200" is one number.
fn with_cells_closed_up(row: Str) -> Text {
  var cells = row.split('\t').list().map(cell => Text(cell))
  for at in 1..cells.size {
    (number, words) = unicode.split_prefix_where(cells[at], c => not unicode.is_letter(c))
    cells[at] = "{number.replace(" ", "")}{words}"
  }

  cells.join("\t")
}

// The text in upper case, with a "$" for each currency sign, and for each code that's a whole word.
fn with_one_sign(text: Str) -> Text {
  var signed = text.upper_ascii().replace("−", "-").replace("’", "'")
  for sign in currency_signs { signed = signed.replace(sign, "$") }
  var plain = "", rest = signed[..]
  while not rest.is_empty() {
    (word, after_word) = unicode.split_prefix_where(rest, unicode.is_letter)
    (marks, after_marks) = unicode.split_prefix_where(after_word, c => not unicode.is_letter(c))
    plain.add(if Currency.all.any(currency => currency.code == word) { "$" } else { word })
    plain.add(marks)
    rest = after_marks
  }

  // "USD$5" has only one.
  plain.replace("$$", "$")
}
