// What it means for a need to be covered. There are four ideas, which are easy to mix up:
//
// - `Line.is_connected_to`: the buyer has picked the need for the line, which may be a discount.
// - `charges_for`: the line is connected and isn't a discount. That says nothing about months.
// - `line_covers`: this one line covers the need in a month.
// - `quote_covers`: the vendor's lines together cover it in a month, so that month isn't a gap.
//
// These are the definitions that the claims use. `Sheet.covered_until` and `find_hole` work out
// their answers separately, and are proved to agree.
import ./quote { Line, Need, Side }

// A price of 0 counts. A discount is only grouped with the needs that it's for.
pub spec fn charges_for(line: Line, side: Side, need: Need) -> Bool {
  line.side == side and line.need_ids.has(need.id) and line.price >= 0
}

// A setup charge, which is a one-time line with no stated cover, covers no month by itself.
pub fn line_covers(line: Line, side: Side, need: Need, month: Int) -> Bool {
  line.side == side
    and line.is_connected_to(need)
    and not line.is_discount()
    and line.months_before_start() < month <= (line.cover_end(need) else 0)
}

// Setup charges cover a need for good if the vendor has nothing else for it. Only each line's end
// matters here, since a Sheet always has other cover before a later price starts.
pub spec fn quote_covers(lines: [Line], side: Side, need: Need, month: Int) -> Bool {
  has_only_setup = every line in lines {
    not charges_for(line, side, need)
      or (line.billing == :once and line.stated_cover(need.id) is none)
  }

  any line in lines {
    charges_for(line, side, need) and match line.stated_cover(need.id) {
      some(:until(last)) => month <= last
      some(:for_good) => true
      none => if line.billing == :once { has_only_setup } else { month <= (line.stop else month) }
    }
  }
}
