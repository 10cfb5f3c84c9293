// A price that's entered for later months needs other lines to cover the months before it.
import ./billing { Months, Term, months_after }
import ./cover { line_covers }
import ./quote { Line, Need, Side }

// Whether each of a line's needs is covered in the month before the line starts.
pub fn follows_other_cover(line: Line, needs: [Need], lines: [Line]) -> Bool {
  month_before = line.months_before_start()
  month_before == 0 or line.is_discount() or needs.all(need => {
    not line.is_connected_to(need)
      or lines.any(other => line_covers(other, line.side, need, month_before))
  })
}

// Why a change is refused: nothing would cover the need in these months, and then the line starts.
pub data Hole { line: Line, need: Need, months: Months }

pub fn find_hole(needs: [Need], lines: [Line]) -> Hole? {
  claim (result is none) == every line in lines { follows_other_cover(line, needs, lines) }
  claim if result is some(hole) {
    lines.has(hole.line)
      and needs.has(hole.need)
      and hole.line.is_connected_to(hole.need)
      and hole.months.last == hole.line.months_before_start()
  }

  claim if result is some(hole) {
    every month in hole.months.first..=hole.months.last {
      every line in lines { not line_covers(line, hole.line.side, hole.need, month) }
    }
  }

  for line in lines {
    last = line.months_before_start()
    if last == 0 or line.is_discount() { continue }
    for need in needs {
      if not line.is_connected_to(need) { continue }
      months = months_after(reach(lines, line.side, need, last), last) else continue
      return Hole { line, need, months }
    }
  }

  none
}

// The last month that's covered by a line that has started by this month, or 0.
fn reach(lines: [Line], side: Side, need: Need, month: Term) -> Size {
  var latest: Size = 0
  for line in lines {
    if line.side != side or not line.is_connected_to(need) or line.is_discount() { continue }
    if line.months_before_start() < month { latest = max(latest, line.cover_end(need) else 0) }
  }

  latest
}
