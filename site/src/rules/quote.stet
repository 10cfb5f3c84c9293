// The things that a comparison is made of: needs, the vendors' lines, and the buyer's estimates.
import json { Json }
import ./billing { Billing, FreeMonths, Price, Rise, Term, raised }

// Which of the two quotes something belongs to.
pub type Side = a | b
Side is Json

pub table Side.other(self) -> Side {
  :a => :b
  :b => :a
}

// One value for each quote.
pub data Pair<T> { a: T, b: T }
Pair<T: Json> is Json

pub fn Pair.on(self, side: Side) -> edit T {
  match side {
    :a => @a
    :b => @b
  }
}

// What the buyer expects to pay for a need that a quote leaves out. It can't be free.
pub data Estimate { low: Price, high: Price, billing: Billing = :once } where 0 < low <= high
Estimate is Json

pub fn Estimate.low_over(self, term: Term) -> Int {
  claim result >= @low

  @low * @billing.payments(term)
}

pub fn Estimate.high_over(self, term: Term) -> Int {
  claim result >= @low_over(term)

  @high * @billing.payments(term)
}

// An estimate is kept while a line covers the need, in case that changes, but it isn't counted.
pub data Need { key id: Int, name: Text, estimates: Pair<Estimate?> = Pair { a: none, b: none } }
Need is Json

// One priced line of a quote. A line that covers several needs is a bundle.
pub data Line {
  key id: Int = 0,
  side: Side,
  name: Text,
  price: Price,
  billing: Billing = :once,
  free_months: FreeMonths = 0,
  rise: Rise = 0,
  need_ids: List<Int> = [],
} where billing != :once or rise == 0

// A plain line takes no more room in a file than it used to, so a full file can be saved again.
Line is Json { omits_defaults = true }

pub fn Line.covers(self, need: Need) -> Bool { @need_ids.has(need.id) }

pub fn Line.is_discount(self) -> Bool { @price < 0 }

// How many bills have begun by the end of this month.
pub fn Line.payments(self, term: Term) -> Int { @billing.payments(max(term - @free_months, 0)) }

pub fn Line.cost_over(self, term: Term) -> Int {
  spec paid_months = max(term - @free_months, 0)
  claim @rise != 0 or match @billing {
    :once => result == @price
    :monthly => result == @price * paid_months
    :quarterly => result == @price * ((paid_months + 2) / 3)
    :yearly => result == @price * ((paid_months + 11) / 12)
  }

  if @rise == 0 { return @price * @payments(term) }

  // The bills that begin in one year of the contract all have one price.
  var cost = 0, price: Int = @price, counted = 0
  for year in @free_months / 12..term.ceil_div(12) {
    begun = @payments(min(12 * (year + 1), term))
    cost += price * (begun - counted)
    counted = begun
    price = raised(price, @rise)
  }

  cost
}
