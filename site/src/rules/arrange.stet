// Puts the groups in the order that they're shown in.
import ./groups { Group, gather }
import ./quote { Line, Need }
import ./sheet { Sheet }

// The groups follow the buyer's list of needs. The lines that cover nothing come last, together.
pub fn arrange(sheet: Sheet) -> List<Group> {
  var arranged = List<Group>(), loose = List<Line>()
  for group in gather(sheet.needs, sheet.lines) {
    if group.needs.is_empty() {
      loose.extend(group.lines)
    } else {
      needs = group.needs.sorted_by(need => position(sheet, need))
      lines = group.lines.sorted_by(line => (midpoint(line, needs), line.id))
      arranged.push(Group { needs, lines })
    }
  }

  arranged.sort_by(group => position(sheet, group.needs[0]))
  if not loose.is_empty() { arranged.push(Group { needs: [], lines: loose }) }
  arranged
}

fn position(sheet: Sheet, need: Need) -> Int {
  sheet.needs.find_where(other => other.id == need.id) else panic("a group's needs are the sheet's")
}

// Twice the position halfway between a line's first need and its last. Lines in this order have
// few wires that cross.
fn midpoint(line: Line, needs: [Need]) -> Int {
  first = needs.find_where(need => line.covers(need)) else panic("a group's lines cover its needs")
  first + (needs.find_last_where(need => line.covers(need)) else first)
}
