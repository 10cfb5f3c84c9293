// What a line's form holds, and how that's read as a line.
import ./amounts { read_field, read_rise, write_amount, write_rise }
import ./answers { line_for }
import ./billing { Billing, FreeMonths, Months, Rise, Term }
import ./picks { Connection, Pick, Target, picks_of, with_typed }
import ./quote { Cover, Line, Need, Side }
import ./sheet { Sheet }

// What the form was opened for. Only a line that's being changed has been saved.
pub type Purpose = add(Side) | price_gap(side: Side, need: Need, months: Months) | change(Line)

// The line that the form starts from, if it's paid this way. A price for a gap has to close it,
// whichever way that turns out to be.
pub fn Purpose.line_if_paid(self, billing: Billing) -> Line {
  match self {
    :add(side) => Line { side, name: "", price: 0 }
    :price_gap(side, need, months) => line_for(side, need, months, billing)
    :change(line) => line
  }
}

// A price for a gap starts out billed as the estimate was, or a monthly fee could be taken for the
// whole price.
pub fn Purpose.line(self) -> Line {
  :price_gap(side, need, _) = self else return @line_if_paid(:once)
  @line_if_paid(need.estimates.on(side)?.billing else :once)
}

pub type Length = unstated | until | for_good

// `month` is kept while another length is chosen, but isn't read.
pub data TypedCover { length: Length, month: Text = "" }

pub data TypedLine {
  name: Text,
  price: Text,
  billing: Billing,
  // These three are kept while the line is one-time, but aren't read.
  free_months: Text,
  rise: Text,
  stop: Text,
  picks: List<Pick>,
  // What's in the picker's field, and hasn't been picked.
  need: Text = "",
  // Only the covers that the buyer has touched.
  covers: Map<Target, TypedCover> = Map(),
}

// The fields as they are when the form opens.
pub fn write_line(sheet: Sheet, purpose: Purpose) -> TypedLine {
  line = purpose.line()
  TypedLine {
    name: line.name,
    price: if purpose is :change(_) { write_amount(line.price) } else { "" },
    billing: line.billing,
    free_months: "{line.free_months}",
    rise: write_rise(line.rise),
    stop: line.stop.map(month => "{month}") else "",
    picks: picks_of(sheet, line),
  }
}

// A cover that hasn't been touched is as `start` states it.
pub fn TypedLine.cover_for(self, pick: Pick, start: Line) -> TypedCover {
  @covers.get(pick.target) else match pick.cover_in(start) {
    none => TypedCover { length: :unstated }
    some(:until(month)) => TypedCover { length: :until, month: "{month}" }
    some(:for_good) => TypedCover { length: :for_good }
  }
}

// Why the fields aren't a line.
pub type Mistake =
  | outdated
  | no_name
  | another_currency
  | unclear_price
  | bad_free_months
  | bad_rise
  | bad_stop
  | stop_too_soon
  | unknown_need(typed: Text)
  | bad_last_month(need: Text)

// Gives what `save_connected` takes, or fails with the first Mistake, in the order above.
pub fn read_line(
  sheet: Sheet,
  purpose: Purpose,
  typed: TypedLine,
  decimal_mark: Str,
) -> (Line, List<Connection>) fails Mistake {
  if not is_up_to_date(sheet, purpose, typed.picks) { fail Mistake.outdated }
  if typed.name.is_blank() { fail Mistake.no_name }
  price = match read_field(typed.price, decimal_mark, sheet.currency) {
    :amount(cents) => cents
    :another_currency => fail Mistake.another_currency
    :unclear => fail Mistake.unclear_price
  }

  start = purpose.line_if_paid(typed.billing)
  (free_months, rise, stop) = read_terms(typed, start, decimal_mark)
  picks = with_typed(sheet, typed.picks, typed.need) else fail Mistake.unknown_need(typed.need)
  connections =
    picks.map(pick => Connection { pick, cover: read_cover(typed.cover_for(pick, start), pick) })
  name = typed.name.trim()
  (Line { ..start, name, price, billing: typed.billing, free_months, rise, stop }, connections)
}

// Another tab can change the line or its needs while the form is open.
fn is_up_to_date(sheet: Sheet, purpose: Purpose, picks: [Pick]) -> Bool {
  if purpose is :change(line) and not sheet.lines.has(line) { return false }
  picks.all(pick => pick.is_up_to_date(sheet))
}

// A one-time line has no free months, rise or stop, though a later price keeps its start.
fn read_terms(typed: TypedLine, start: Line, decimal_mark: Str) -> (FreeMonths, Rise, Term?) {
  if typed.billing == :once { return (start.months_before_start(), 0, none) }
  free_months = read_free_months(typed.free_months) else fail Mistake.bad_free_months
  rise = read_rise(typed.rise, decimal_mark) else fail Mistake.bad_rise
  if typed.stop.is_blank() { return (free_months, rise, none) }
  stop = read_month(typed.stop) else fail Mistake.bad_stop
  if stop <= free_months { fail Mistake.stop_too_soon }
  (free_months, rise, stop)
}

fn read_cover(typed: TypedCover, pick: Pick) -> Cover? {
  match typed.length {
    :unstated => none
    :until => :until(read_month(typed.month) else fail Mistake.bad_last_month(pick.name))
    :for_good => :for_good
  }
}

fn read_free_months(text: Str) -> FreeMonths? {
  if text.is_blank() { 0 } else { FreeMonths.of(try text.trim().to_int()) }
}

fn read_month(text: Str) -> Term? { Term.of(try text.trim().to_int()) }
