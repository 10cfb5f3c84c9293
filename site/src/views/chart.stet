// Both ranges of total cost, for every contract term up to the longest that's shown.
import ../rules/billing { Term }
import ../rules/cost { Cost, totals_up_to }
import ../rules/quote { Pair, Side }
import ../state
import ./words { money, months }

// The drawing is one unit wide for each month and this many high, and is stretched to fit.
const height = 1000

// The sums at the bottom and the top of the chart, and between two grid lines.
data Axis { bottom: Int, top: Int, step: Int }

fn axis_for(totals: [Cost]) -> Axis {
  lowest = totals.map(total => total.low()).min() else 0
  highest = totals.map(total => total.quoted + total.gaps_high).max() else 0
  step = round_step((highest - lowest) / 5)
  Axis {
    bottom: (lowest.ceil_div(step) - 1) * step,
    top: (highest.floor_div(step) + 1) * step,
    step,
  }
}

// The first of $1, $2, $5, $10 and so on that's at least this many cents.
fn round_step(cents: Int) -> Int {
  var power = 100
  while 5 * power < cents { power *= 10 }
  if power >= cents { power } else if 2 * power >= cents { 2 * power } else { 5 * power }
}

fn Axis.y(self, cents: Int) -> F64 {
  (F64(@top - cents) / F64(@top - @bottom) * F64(height)).round()
}

// Goes out along the low totals and back along the high ones, with a level step for each month.
fn outline(totals: [Cost], axis: Axis) -> Text {
  var points = List<Text>()
  for at, total in totals {
    y = axis.y(total.low()).to_fixed(0)
    points.push("{at},{y} {at + 1},{y}")
  }

  for at, total in reverse totals {
    // A range with no upper end runs off the top.
    y = total.high().map(high => axis.y(high).to_fixed(0)) else "-50"
    points.push("{at + 1},{y} {at},{y}")
  }

  points.join(" ")
}

pub view Chart(longest: Term) {
  live totals = Pair {
    a: totals_up_to(state.sheet, :a, longest),
    b: totals_up_to(state.sheet, :b, longest),
  }

  live axis = axis_for(@totals.a + @totals.b)

  <div
    class="chart"
    role="img"
    aria-label="Both ranges of total cost, for terms of up to {months(longest)}"
  >
    for line in 0..=(@axis.top - @axis.bottom) / @axis.step {
      cents = @axis.bottom + line * @axis.step
      <div class="grid-line" style.top="{@axis.y(cents) * 100.0 / F64(height)}%">
        <span>{money(cents)}</span>
      </div>
    }
    <svg viewBox="0 0 {longest} {height}" preserveAspectRatio="none">
      for side in Side.all {
        <polygon class="side-{side.name}" points={outline(@totals.on(side), @axis)}/>
      }
    </svg>
    <div class="now" style.left="{(F64(state.term) - 0.5) * 100.0 / F64(longest)}%">
      <span>{months(state.term)}</span>
    </div>
  </div>
}
