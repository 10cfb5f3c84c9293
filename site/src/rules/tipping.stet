// The firm prices for one gap at which the verdict tips, whatever the other gaps come to.
import ./billing { Term }
import ./cost { Cost }

// Each is none if no price is enough, because another gap has no estimate.
pub data Tipping { wins_below: Int?, loses_above: Int? }

pub fn Tipping.wins_at(self, price: Int) -> Bool { @wins_below is some(limit) and price < limit }

pub fn Tipping.loses_at(self, price: Int) -> Bool { @loses_above is some(limit) and price > limit }

// `rest` is the quote's cost without the gap, whose price would be paid `payments` times.
pub fn tipping_points(rest: Cost, rival: Cost, payments: Term) -> Tipping {
  claim every price: Int {
    result.wins_at(price)
      == (rest.unpriced <= 0
        and rest.quoted + rest.gaps_high + price * payments < rival.quoted + rival.gaps_low)
  }

  claim every price: Int {
    result.loses_at(price)
      == (rival.unpriced <= 0
        and rest.quoted + rest.gaps_low + price * payments > rival.quoted + rival.gaps_high)
  }

  Tipping {
    wins_below: rest.high().map(high => (rival.low() - high).ceil_div(payments)),
    loses_above: rival.high().map(high => (high - rest.low()).floor_div(payments)),
  }
}
