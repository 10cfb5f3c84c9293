// Gathers overlapping bundles into the smallest groups that can be compared like for like.
import ./billing { Term }
import ./cost { Cost }
import ./quote { Line, Need, Side }
import ./sheet { Sheet }

// Some needs, with every line of either quote that covers one of them. A line that covers nothing
// is a group by itself.
pub data Group { needs: List<Need>, lines: List<Line> }

pub fn Group.cost(self, sheet: Sheet, side: Side, term: Term) -> Cost {
  cost.of_part(sheet, side, term, @needs, @lines)
}

// Whether the group has all that its lines cover, so that none of their prices has to be divided.
pub spec fn is_whole(group: Group, needs: [Need]) -> Bool {
  every line in group.lines {
    every need in needs {
      if line.is_connected_to(need) { group.needs.has(need) }
    }
  }
}

// A line that covers nothing would tilt the comparison of any needs that it was shown with.
pub spec fn has_no_strays(group: Group) -> Bool {
  group.needs.is_empty() or every line in group.lines {
    any need in group.needs { line.is_connected_to(need) }
  }
}

// Whether setting the needs in `part` apart from the rest leaves this line in one piece.
pub spec fn spares_line(part: Set<Int>, line: Line, needs: [Need]) -> Bool {
  every one in needs {
    every other in needs {
      if line.is_connected_to(one) and line.is_connected_to(other) {
        part.has(one.id) == part.has(other.id)
      }
    }
  }
}

pub spec fn spares_group(part: Set<Int>, group: Group) -> Bool {
  every one in group.needs {
    every other in group.needs { part.has(one.id) == part.has(other.id) }
  }
}

pub spec fn needs_in(groups: [Group]) -> [Need] { groups.flat_map(group => group.needs) }
pub spec fn lines_in(groups: [Group]) -> [Line] { groups.flat_map(group => group.lines) }

pub fn gather(needs: [Need], lines: [Line]) -> List<Group> {
  // Each need and each line is in exactly one group.
  claim is_permutation(needs_in(result), needs)
  claim is_permutation(lines_in(result), lines)

  // No bundle is divided.
  claim every group in result { is_whole(group, needs) }

  // A line that covers no need is kept apart.
  claim every group in result { has_no_strays(group) }

  // No group could be made smaller without dividing one.
  claim every part: Set<Int> {
    if every line in lines { spares_line(part, line, needs) } {
      every group in result { spares_group(part, group) }
    }
  }

  var groups = one_for_each(needs)
  for line in lines { groups = join_by(line, groups, needs) }

  groups
}

fn one_for_each(needs: [Need]) -> List<Group> {
  claim identical(needs_in(result), needs) and lines_in(result).size == 0
  claim every group in result { group.needs.size == 1 and group.lines.is_empty() }

  var groups = List<Group>()
  for need in needs { groups.push(Group { needs: [need], lines: [] }) }

  groups
}

// Makes one group of the line and all the groups that it reaches into. `needs` is only for the
// claims, which say that this keeps each of the things that `gather` promises.
fn join_by(line: Line, groups: [Group], needs: [Need]) -> List<Group> {
  proved require is_permutation(needs_in(groups), needs)
  proved require every group in groups { is_whole(group, needs) and has_no_strays(group) }
  claim is_permutation(needs_in(result), needs)
  claim is_permutation(lines_in(result), lines_in(groups) + [line])
  claim every group in result { is_whole(group, needs) }
  claim every group in result { has_no_strays(group) }
  claim every part: Set<Int> {
    if spares_line(part, line, needs) and every group in groups { spares_group(part, group) } {
      every group in result { spares_group(part, group) }
    }
  }

  prove every group in groups {
    every need in group.needs { needs.has(need) }
  }

  var joined = Group { needs: [], lines: [] }, others = List<Group>()
  for at, group in groups {
    invariant is_permutation(needs_in(others) + joined.needs, needs_in(groups[..at]))
    invariant is_permutation(lines_in(others) + joined.lines, lines_in(groups[..at]))
    invariant every other in others { groups.has(other) }
    invariant is_whole(joined, needs)
    invariant joined.needs.is_empty() or any need in joined.needs { line.is_connected_to(need) }
    invariant every held in joined.lines {
      any need in joined.needs { held.is_connected_to(need) }
    }

    invariant every need in needs_in(groups[..at]) {
      if line.is_connected_to(need) { joined.needs.has(need) }
    }

    // All that has been joined is on the same side of any clean cut as the line's own needs are.
    invariant every part: Set<Int> {
      if spares_line(part, line, needs) and every spared in groups { spares_group(part, spared) } {
        spares_group(part, joined) and every one in joined.needs {
          every other in needs {
            if line.is_connected_to(other) { part.has(one.id) == part.has(other.id) }
          }
        }
      }
    }

    if group.needs.any(need => line.is_connected_to(need)) {
      joined.needs.extend(group.needs)
      joined.lines.extend(group.lines)
    } else {
      others.push(group)
    }
  }

  joined.lines.push(line)
  others.push(joined)
  others
}

// Groups that hold each need and each line once add up to the quote's total, to the cent.
pub proof fn groups_add_up(sheet: Sheet, side: Side, term: Term, groups: List<Group>, total: Cost) {
  require is_permutation(needs_in(groups), sheet.needs)
  require is_permutation(lines_in(groups), sheet.lines)
  require total == cost.total(sheet, side, term)
  require every group in groups { group.cost(sheet, side, term) returns _ }
  claim total.quoted == groups.sum(group => group.cost(sheet, side, term).quoted)
  claim total.gaps_low == groups.sum(group => group.cost(sheet, side, term).gaps_low)
  claim total.gaps_high == groups.sum(group => group.cost(sheet, side, term).gaps_high)
  claim total.unpriced == groups.sum(group => group.cost(sheet, side, term).unpriced)

  lines_add_up(groups, sheet.lines, line => cost.quoted_for(line, side, term))
  needs_add_up(groups, sheet.needs, need => cost.gap_cost(sheet, side, need, term).gaps_low)
  needs_add_up(groups, sheet.needs, need => cost.gap_cost(sheet, side, need, term).gaps_high)
  needs_add_up(groups, sheet.needs, need => cost.gap_cost(sheet, side, need, term).unpriced)
}

proof fn lines_add_up(groups: [Group], lines: [Line], amount: fn(Line) -> Int) {
  require is_permutation(lines_in(groups), lines)
  claim groups.sum(group => group.lines.sum(amount)) == lines.sum(amount)

  permutation_sum(lines_in(groups), lines, amount)
  if groups.size > 0 {
    earlier = groups[..groups.size - 1]
    lines_add_up(earlier, lines_in(earlier), amount)
  }
}

proof fn needs_add_up(groups: [Group], needs: [Need], amount: fn(Need) -> Int) {
  require is_permutation(needs_in(groups), needs)
  claim groups.sum(group => group.needs.sum(amount)) == needs.sum(amount)

  permutation_sum(needs_in(groups), needs, amount)
  if groups.size > 0 {
    earlier = groups[..groups.size - 1]
    needs_add_up(earlier, needs_in(earlier), amount)
  }
}

pub proof fn order_loses_nothing(one: [Group], other: [Group]) {
  require is_permutation(one, other)
  claim is_permutation(needs_in(one), needs_in(other))
  claim is_permutation(lines_in(one), lines_in(other))

  if one.size > 0 {
    last = one.size - 1
    at = other.find_where(group => identical(group, one[last])) else return
    prove identical(other, other[..at] + [one[last]] + other[at + 1..])
    order_loses_nothing(one[..last], other[..at] + other[at + 1..])
  }
}
