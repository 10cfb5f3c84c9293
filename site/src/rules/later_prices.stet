// A price that's entered for later months needs other lines to cover the months before it.
import ./quote { Line, Need, Side }

// Whether this line itself covers the need in this month. A setup charge never does.
pub fn provides(line: Line, side: Side, need: Need, month: Int) -> Bool {
  line.side == side
    and line.covers(need)
    and not line.is_discount()
    and line.months_before() < month <= (line.cover_end(need) else 0)
}

// Whether each of a line's needs is covered in the month before the line starts.
pub fn follows_other_cover(line: Line, needs: [Need], lines: [Line]) -> Bool {
  line.months_before() == 0 or line.is_discount() or needs.all(need => {
    not line.covers(need) or lines.any(other => provides(other, line.side, need, line.free_months))
  })
}
