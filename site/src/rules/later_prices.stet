// A price that's entered for later months needs other lines to cover the months before it.
import ./billing { Months, Term, months_after }
import ./quote { Line, Need, Side }

// Whether this line itself covers the need in this month. A setup charge never does.
pub fn provides(line: Line, side: Side, need: Need, month: Int) -> Bool {
  line.side == side
    and line.covers(need)
    and not line.is_discount()
    and line.months_before() < month <= (line.cover_end(need) else 0)
}

// Whether each of a line's needs is covered in the month before the line starts.
pub fn follows_other_cover(line: Line, needs: [Need], lines: [Line]) -> Bool {
  line.months_before() == 0 or line.is_discount() or needs.all(need => {
    not line.covers(need) or lines.any(other => provides(other, line.side, need, line.free_months))
  })
}

// Why a change is refused: nothing would cover the need in these months, and then the line starts.
pub data Hole { line: Line, need: Need, months: Months }

pub fn find_hole(needs: [Need], lines: [Line]) -> Hole? {
  claim (result is none) == every line in lines { follows_other_cover(line, needs, lines) }
  claim if result is some(hole) {
    lines.has(hole.line)
      and needs.has(hole.need)
      and hole.line.covers(hole.need)
      and hole.months.last == hole.line.months_before()
  }

  claim if result is some(hole) {
    every month in hole.months.first..=hole.months.last {
      every line in lines { not provides(line, hole.line.side, hole.need, month) }
    }
  }

  for line in lines {
    last = line.months_before()
    if last == 0 or line.is_discount() { continue }
    for need in needs {
      if not line.covers(need) { continue }
      months = months_after(reach(lines, line.side, need, last), last) else continue
      return Hole { line, need, months }
    }
  }

  none
}

// The last month that's covered by a line that has started by this month, or 0.
fn reach(lines: [Line], side: Side, need: Need, month: Term) -> Size {
  var latest: Size = 0
  for line in lines {
    if line.side != side or not line.covers(need) or line.is_discount() { continue }
    if line.months_before() < month { latest = max(latest, line.cover_end(need) else 0) }
  }

  latest
}
