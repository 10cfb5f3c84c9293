// The two ways that a vendor can close a gap: with a price, or with a line that's already there.
import ./billing { Billing, Months }
import ./quote { Line, Need, Side }

// The line that a price for just these months goes in.
pub fn line_for(side: Side, need: Need, months: Months, billing: Billing) -> Line {
  // It's paid as often as an estimate for these months would be, and covers the need to their end.
  claim result.side == side and result.billing == billing and result.need_ids == [need.id]
  claim result.rise == 0 and result.payments(months.last) == billing.payments(months.count())
  claim (result.cover_end(need) else months.last) >= months.last
  claim months.first == 1 or result.cover_end(need) is not none
  claim result.months_before_start() == months.first - 1

  var line = Line {
    side,
    name: need.name,
    price: 0,
    billing,
    free_months: months.first - 1,
    is_later_price: months.first > 1,
  }

  if billing == :once { return including(line, need, months) }
  line.connect(need.id, none)
  line
}

// Where cover has run out, just connecting a line might not carry it on, so it's given an end.
pub fn including(take line: Line, need: Need, months: Months) -> Line {
  claim result.is_connected_to(need)
    and (months.first == 1 or result.cover_end(need) == months.last)
  claim identical(result, Line { ..old line, need_ids: result.need_ids, stated: result.stated })

  // The line keeps its other needs, and what was said about their cover.
  claim every id: Int {
    id == need.id
      or (result.need_ids.has(id), result.stated_cover(id))
        == ((old line).need_ids.has(id), (old line).stated_cover(id))
  }

  line.connect(need.id, if months.first == 1 { none } else { :until(months.last) })
  line
}
