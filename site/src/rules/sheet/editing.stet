// Every change that can be made to a sheet's needs, estimates and lines.
part of sheet

spec fn has_same_heading(one: Sheet, other: Sheet) -> Bool {
  (one.title, one.currency, one.term, one.vendors)
    == (other.title, other.currency, other.term, other.vendors)
}

spec fn only_needs_differ(one: Sheet, other: Sheet) -> Bool {
  has_same_heading(one, other) and identical(one.lines, other.lines)
}

spec fn only_lines_differ(one: Sheet, other: Sheet) -> Bool {
  has_same_heading(one, other) and identical(one.needs, other.needs)
}

// Returns the new need's id.
pub fn Sheet.add_need(edit self, name: Str) -> ignorable Int {
  claim @needs == old @needs + [Need { id: result, name }]
  claim every side: Side { @covered_until(side, Need { id: result, name }) == 0 }
  claim only_needs_differ(self, old self)

  @needs.push(Need { id: @next_id, name })
  @next_id += 1
  @next_id - 1
}

pub fn Sheet.rename_need(edit self, id: Int, name: Str) {
  claim only_needs_differ(self, old self) and @needs.size == old @needs.size
  claim every at, was in old @needs {
    @needs[at] == if was.id == id { Need { ..was, name } } else { was }
  }

  at = @needs.find_where(need => need.id == id) else return
  @needs[at].name = name
}

pub fn Sheet.move_need(edit self, id: Int, to: Size) {
  claim is_permutation(@needs, old @needs)
  claim only_needs_differ(self, old self)

  from = @needs.find_where(need => need.id == id) else return
  moved = @needs.remove(from)
  @needs.insert(min(to, @needs.size), moved)
}

// The lines that covered the need are still quoted, so they stay.
pub fn Sheet.remove_need(edit self, id: Int) {
  claim every need in @needs { need.id != id }
  claim @needs == (old @needs).filter(need => need.id != id)
  claim only_needs_differ(self, old self)

  at = @needs.find_where(need => need.id == id) else return
  _ = @needs.remove(at)
}

pub fn Sheet.set_estimate(edit self, side: Side, need_id: Int, estimate: Estimate?) {
  claim only_needs_differ(self, old self) and @needs.size == old @needs.size
  claim every at, was in old @needs {
    estimates = match side {
      :a => Pair { a: estimate, b: was.estimates.b }
      :b => Pair { a: was.estimates.a, b: estimate }
    }

    @needs[at] == if was.id == need_id { Need { ..was, estimates } } else { was }
  }

  at = @needs.find_where(need => need.id == need_id) else return
  @needs[at].estimates.on(side) = estimate
}

// Whether a line was kept just as it was entered, apart from its id.
spec fn is_saved_as(entered: Line, saved: Line, needs: [Need]) -> Bool {
  saved == Line { ..entered, id: saved.id, need_ids: saved.need_ids }
    and every need in needs { saved.need_ids.has(need.id) == entered.need_ids.has(need.id) }
}

// What the lines would be with this one in the place of the one that has its id, or else added.
fn Sheet.lines_with(self, take line: Line) -> List<Line> {
  spec entered = old line
  spec is_new = every was in @lines { was.id != entered.id }
  claim result.size == @lines.size + if is_new { 1 } else { 0 }
  claim if is_new { is_saved_as(entered, result[result.size - 1], @needs) }
  claim every at, was in @lines {
    result[at].id == was.id
      and if was.id == entered.id {
        is_saved_as(entered, result[at], @needs)
      } else {
        result[at] == was
      }
  }

  var lines = copy @lines
  if lines.find_where(other => other.id == line.id) is some(at) {
    lines[at] = @as_saved(line, line.id)
  } else {
    lines.push(@as_saved(line, @next_id))
  }

  lines
}

fn Sheet.as_saved(self, line: Line, id: Int) -> Line {
  Line { ..line, id, need_ids: line.need_ids.filter(need_id => need_id < @next_id) }
}

// Replaces the line that has this one's id, or else adds it under a new id. It fails with a Hole if
// that would leave one.
pub fn Sheet.save_line(edit self, line: Line) {
  spec wanted = (old self).lines_with(line)
  claim succeeds == every kept in wanted { follows_other_cover(kept, @needs, wanted) }
  claim if succeeds { identical(@lines, wanted) } else { identical(self, old self) }
  claim only_lines_differ(self, old self)

  lines = @lines_with(line)
  if find_hole(@needs, lines) is some(hole) { fail hole }
  if lines.size > @lines.size { @next_id += 1 }
  @lines = lines
}

// Adds each of these as a new line, whatever its id.
pub fn Sheet.add_lines(edit self, added: [Line]) {
  require added.all(line => not line.is_later_price)

  spec kept = old @lines
  claim only_lines_differ(self, old self) and @lines.size == kept.size + added.size
  claim every at, was in kept { @lines[at] == was }
  claim every at, line in added { is_saved_as(line, @lines[kept.size + at], @needs) }

  for line in added {
    @lines.push(@as_saved(line, @next_id))
    @next_id += 1
  }
}

// It fails with a Hole if that would leave one.
pub fn Sheet.remove_line(edit self, id: Int) {
  spec wanted = (old @lines).filter(line => line.id != id)
  claim succeeds == every kept in wanted { follows_other_cover(kept, @needs, wanted) }
  claim if succeeds { @lines == wanted } else { identical(self, old self) }
  claim only_lines_differ(self, old self)

  at = @lines.find_where(line => line.id == id) else return
  var lines = copy @lines
  _ = lines.remove(at)
  prove identical(lines, wanted)
  if find_hole(@needs, lines) is some(hole) { fail hole }
  @lines = lines
}
