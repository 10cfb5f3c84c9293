// The two ways that a vendor can close a gap: with a price, or with a line that's already there.
import ./billing { Billing, Months }
import ./quote { Line, Need, Side }

// The line that a price for just these months goes in.
pub fn line_for(side: Side, need: Need, months: Months, billing: Billing) -> Line {
  var line = Line { side, name: need.name, price: 0, billing }
  if billing == :once { return including(line, need, months) }
  line.free_months = months.first - 1
  line.connect(need.id, none)
  line
}

// Where cover has run out, just connecting a line might not carry it on, so it's given an end.
pub fn including(take line: Line, need: Need, months: Months) -> Line {
  line.connect(need.id, if months.first == 1 { none } else { :until(months.last) })
  line
}
