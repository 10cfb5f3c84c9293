// The things that a comparison is made of: needs, the vendors' lines, and the buyer's estimates.
import json { Json }
import ./billing { Billing, FreeMonths, Months, Price, Rise, Term, max_months, raised }

// Which of the two quotes something belongs to.
pub type Side = a | b
Side is Json

pub table Side.other(self) -> Side {
  :a => :b
  :b => :a
}

// One value for each quote.
pub data Pair<T> { a: T, b: T }
Pair<T: Json> is Json

pub fn Pair.on(self, side: Side) -> edit T {
  match side {
    :a => @a
    :b => @b
  }
}

// What the buyer expects to pay for a need that a quote leaves out. It can't be free.
pub data Estimate { low: Price, high: Price, billing: Billing = :once } where 0 < low <= high
Estimate is Json

pub fn Estimate.low_over(self, months: Months) -> Int {
  claim result >= @low

  @low * @billing.payments(months.count())
}

pub fn Estimate.high_over(self, months: Months) -> Int {
  claim result >= @low_over(months)

  @high * @billing.payments(months.count())
}

// An estimate is kept while a line covers the need, in case that changes, but it isn't counted.
pub data Need { key id: Int, name: Text, estimates: Pair<Estimate?> = Pair { a: none, b: none } }
Need is Json

// How long a line covers a need.
pub type Cover = until(Term) | for_good
Cover is Json

pub data StatedCover { need_id: Int, cover: Cover }
StatedCover is Json

// One priced line of a quote. A line that's connected to several needs is a bundle.
pub data Line {
  // The sheet gives a line its id when it's first saved.
  key id: Int = 0,
  side: Side,
  name: Text,
  price: Price,
  billing: Billing = :once,
  // No bill of a fee begins in these. For cover, ask `months_before_start` instead.
  free_months: FreeMonths = 0,
  rise: Rise = 0,
  // No bill begins after this month.
  stop: Term? = none,
  need_ids: List<Int> = [],
  stated: List<StatedCover> = [],
  // It was entered for the months after a cover ran out, and says nothing about those before. Saved
  // files keep their number in `free_months`, even for a one-time line.
  is_later_price: Bool = false,
} where (billing != :once or (rise == 0 and stop is none)) and free_months < (stop else max_months)

// A plain line takes no more room in a file than it used to, so a full file can be saved again.
Line is Json { omits_defaults = true }

// This is true of a discount too. cover.stet says when a line really covers a need.
pub fn Line.is_connected_to(self, need: Need) -> Bool { @need_ids.has(need.id) }

pub fn Line.is_discount(self) -> Bool { @price < 0 }

// How many months at the start of the contract are left for other lines to cover. It's 0 for any
// line but a later price, since an ordinary fee covers its own free months.
pub fn Line.months_before_start(self) -> FreeMonths {
  if @is_later_price { @free_months } else { 0 }
}

// Whether it's a one-time line, or a fee that has no free months, rise or stop.
pub fn Line.is_flat(self) -> Bool {
  @billing == :once or (@free_months == 0 and @rise == 0 and @stop is none)
}

// What the buyer has said about how long this line covers a need.
pub fn Line.stated_cover(self, need_id: Int) -> Cover? {
  @stated.first_where(stated => stated.need_id == need_id)?.cover
}

// Connects a need, if it isn't already, and replaces whatever was said about its cover.
pub fn Line.connect(edit self, need_id: Int, cover: Cover?) {
  claim every id: Int {
    @need_ids.has(id) == (id == need_id or old @need_ids.has(id))
  }

  claim every id: Int {
    @stated_cover(id) == if id == need_id { cover } else { old @stated_cover(id) }
  }

  claim identical(self, Line { ..old self, need_ids: @need_ids, stated: @stated })

  if not @need_ids.has(need_id) { @need_ids.push(need_id) }
  @stated.retain(stated => stated.need_id != need_id)
  if cover is some(given) { @stated.push(StatedCover { need_id, cover: given }) }
}

// The last month of cover for a need that it's connected to. A one-time line has no say unless the
// buyer gives it one, since a setup charge mustn't hide the end of a service.
pub fn Line.cover_end(self, need: Need) -> Term? {
  match @stated_cover(need.id) {
    some(:until(month)) => month
    some(:for_good) => max_months
    none => if @billing == :once { none } else { @stop else max_months }
  }
}

// How many bills have begun by the end of this month.
pub fn Line.payments(self, term: Term) -> Int {
  @billing.payments(max(min(term, @stop else term) - @free_months, 0))
}

// A price after this many rises.
spec fn risen(price: Int, rise: Rise, times: Int) -> Int {
  if times <= 0 { return price }
  last = risen(price, rise, times - 1)
  exact = last.abs() * (10_000 + rise.units)
  rounded = (exact + 5_000) / 10_000
  if last < 0 { -rounded } else { rounded }
}

// The bill of a fee that begins in this month, or 0 if none does. It has had a rise at each of
// months 13, 25 and so on since the first bill.
spec fn bill_in(fee: Line, month: Int) -> Int {
  first = fee.free_months + 1
  if month < first or month > (fee.stop else month) { return 0 }
  is_due = match fee.billing {
    :once => false
    :monthly => true
    :quarterly => (month - first) % 3 == 0
    :yearly => (month - first) % 12 == 0
  }

  if is_due {
    risen(fee.price, fee.rise, (month - 1) / 12 - (first - 1) / 12)
  } else {
    0
  }
}

spec fn bills_through(fee: Line, month: Int) -> Int {
  if month <= 0 { 0 } else { bills_through(fee, month - 1) + bill_in(fee, month) }
}

pub fn Line.cost_over(self, term: Term) -> Int {
  // A line costs exactly the sum of its bills, whatever it covers and for how long.
  claim result == if @billing == :once { @price } else { bills_through(self, term) }

  spec paid_months = max(min(term, @stop else term) - @free_months, 0)
  claim @rise != 0 or match @billing {
    :once => result == @price
    :monthly => result == @price * paid_months
    :quarterly => result == @price * ((paid_months + 2) / 3)
    :yearly => result == @price * ((paid_months + 11) / 12)
  }

  if @rise == 0 {
    proof if @billing != :once { bills_at_one_price(self, 0, term, @price) }
    return @price * @payments(term)
  }

  // The bills that begin in one year of the contract all have one price.
  var cost = 0, price: Int = @price, counted = 0
  for year in @free_months / 12..term.ceil_div(12) {
    invariant price == risen(@price, @rise, year - @free_months / 12)
    invariant counted == bills_begun(self, min(12 * year, term))
    invariant cost == bills_through(self, min(12 * year, term))

    proof bills_at_one_price(self, 12 * year, min(12 * (year + 1), term), price)
    begun = @payments(min(12 * (year + 1), term))
    cost += price * (begun - counted)
    counted = begun
    price = raised(price, @rise)
  }

  cost
}

// What the bills that begin in these months come to. A one-time line is billed in month 1.
pub spec fn bills_during(line: Line, months: Months) -> Int {
  if line.billing == :once {
    return if months.first == 1 { line.price } else { 0 }
  }

  bills_through(line, months.last) - bills_through(line, months.first - 1)
}

pub fn Line.cost_during(self, months: Months) -> Int {
  claim result == bills_during(self, months)

  earlier = if months.first == 1 { 0 } else { @cost_over(months.first - 1) }
  @cost_over(months.last) - earlier
}

spec fn bills_begun(fee: Line, month: Int) -> Int {
  paid_months = max(min(month, fee.stop else month) - fee.free_months, 0)
  match fee.billing {
    :once => 0
    :monthly => paid_months
    :quarterly => (paid_months + 2) / 3
    :yearly => (paid_months + 11) / 12
  }
}

proof fn no_rise_changes_nothing(price: Int, times: Int) {
  claim risen(price, 0, times) == price

  if times > 0 { no_rise_changes_nothing(price, times - 1) }
}

// While a fee's price holds, its bills come to that price times their number.
proof fn bills_at_one_price(fee: Line, after: Int, through: Int, price: Int) {
  require 0 <= after <= through
  require if fee.rise == 0 {
    price == fee.price
  } else {
    every month in after + 1..=through {
      price == risen(fee.price, fee.rise, (month - 1) / 12 - fee.free_months / 12)
    }
  }

  claim bills_through(fee, through) - bills_through(fee, after)
    == price * (bills_begun(fee, through) - bills_begun(fee, after))

  if after < through {
    bills_at_one_price(fee, after, through - 1, price)
    no_rise_changes_nothing(fee.price, (through - 1) / 12 - fee.free_months / 12)
  }
}
