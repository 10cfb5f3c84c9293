// Reads a quote's lines from text that was copied out of a spreadsheet, a PDF or an email.
import ./amounts { with_plain_spaces }
import ./billing { Billing }
import ./currency { Currency }
import ./doubts { Doubt, doubt_about }
import ./figures { names_currency }
import ./keywords { says_total }
import ./quote { Line, Side }
import ./reading { read_row }

pub type Row =
  | priced(Line)
  | doubtful(Line, Doubt)
  // A total repeats the lines above it, so adding it too would count them twice.
  | total(Line, Doubt?)
  | another_currency(Text)
  | unread(Text)

// How the row was read, which is what's added if it's ticked.
pub fn Row.line(self) -> Line? {
  match self {
    :priced(line) | :doubtful(line, _) | :total(line, _) => line
    :another_currency(_) | :unread(_) => none
  }
}

// Every row that isn't blank gives one result, so that none can go missing unseen.
pub fn read_rows(text: Str, side: Side, decimal_mark: Str, currency: Currency) -> List<Row> {
  claim result.size == with_plain_spaces(text).lines().count(row => not row.is_blank())
  claim every row in result {
    if row.line() is some(line) { line.side == side and line.need_ids.is_empty() }
  }

  rows =
    with_plain_spaces(text).lines().filter(row => not row.is_blank()).map(row => Text(row.trim()))
  paste_has_currency = names_currency(text)
  var results = List<Row>()
  for row in rows {
    reading = read_row(row, side, decimal_mark) else {
      results.push(:unread(row))
      continue
    }

    if not reading.is_in(currency) {
      results.push(:another_currency(row))
      continue
    }

    line = reading.line
    found = doubt_about(reading, paste_has_currency)
    is_sum = Billing.all.any(billing => is_sum_of(results, billing, line.price))
    if is_sum or says_total(line.name) {
      results.push(:total(line, found))
    } else {
      results.push(if found is some(doubt) { :doubtful(line, doubt) } else { :priced(line) })
    }
  }

  results
}

// Whether a price adds up two or more of the rows above that are billed this way. They run back to
// the top, or to a row that could begin a section, such as a heading or another total.
fn is_sum_of(above: [Row], billing: Billing, price: Int) -> Bool {
  var sum = 0, count = 0
  for at, row in reverse above {
    if row is :priced(line) | :doubtful(line, _) and line.billing == billing and line.price != 0 {
      sum += line.price
      count += 1
    }

    starts_section = at == 0 or above[at - 1] is not :priced(_)
    if starts_section and count >= 2 and sum == price and price != 0 { return true }
  }

  false
}
