// Puts the groups in the order that they're shown in.
import ./cost { Cost }
import ./groups {
  Group, gather, has_no_strays, is_whole, lines_in, needs_in, spares_group, spares_line,
}
import ./quote { Line, Need, Side }
import ./sheet { Sheet }

// The groups follow the buyer's list of needs. The lines that cover nothing come last, together.
pub fn arrange(sheet: Sheet) -> List<Group> {
  // What's drawn keeps all that `gather` promises.
  claim is_permutation(needs_in(result), sheet.needs)
  claim is_permutation(lines_in(result), sheet.lines)
  claim every group in result { is_whole(group, sheet.needs) and has_no_strays(group) }
  claim every part: Set<Int> {
    if every line in sheet.lines { spares_line(part, line, sheet.needs) } {
      every group in result { spares_group(part, group) }
    }
  }

  var arranged = List<Group>(), loose = List<Line>()
  gathered = gather(sheet.needs, sheet.lines)
  for at, group in gathered {
    invariant is_permutation(needs_in(arranged), needs_in(gathered[..at]))
    invariant is_permutation(lines_in(arranged) + loose, lines_in(gathered[..at]))
    invariant every done in arranged { is_whole(done, sheet.needs) and has_no_strays(done) }
    invariant every line in loose {
      every need in sheet.needs { not line.is_connected_to(need) }
    }

    invariant every part: Set<Int> {
      if every spared in gathered { spares_group(part, spared) } {
        every done in arranged { spares_group(part, done) }
      }
    }

    if group.needs.is_empty() {
      loose.extend(group.lines)
    } else {
      needs = group.needs.sorted_by(need => position(sheet, need))
      lines = group.lines.sorted_by(line => (midpoint(line, needs), line.id))
      arranged.push(Group { needs, lines })
    }
  }

  spec unsorted = arranged
  arranged.sort_by(group => position(sheet, group.needs[0]))
  proof groups.order_loses_nothing(arranged, unsorted)
  if not loose.is_empty() { arranged.push(Group { needs: [], lines: loose }) }
  arranged
}

fn position(sheet: Sheet, need: Need) -> Int {
  sheet.needs.find_where(other => other.id == need.id) else panic("a group's needs are the sheet's")
}

// Twice the position halfway between a line's first need and its last. Lines in this order have
// few wires that cross.
fn midpoint(line: Line, needs: [Need]) -> Int {
  first = needs.find_where(need => line.is_connected_to(need))
    else panic("a group's lines cover its needs")
  first + (needs.find_last_where(need => line.is_connected_to(need)) else first)
}

// The subtotals on the map add up to the total in the summary, to the cent.
pub proof fn the_map_adds_up(sheet: Sheet, side: Side, shown: List<Group>, total: Cost) {
  require identical(shown, arrange(sheet))
  require total == cost.totals(sheet).on(side)
  require every group in shown { group.cost(sheet, side, sheet.term) returns _ }
  claim total.quoted == shown.sum(group => group.cost(sheet, side, sheet.term).quoted)
  claim total.gaps_low == shown.sum(group => group.cost(sheet, side, sheet.term).gaps_low)
  claim total.gaps_high == shown.sum(group => group.cost(sheet, side, sheet.term).gaps_high)
  claim total.unpriced == shown.sum(group => group.cost(sheet, side, sheet.term).unpriced)

  groups.groups_add_up(sheet, side, sheet.term, shown, total)
}
