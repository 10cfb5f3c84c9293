// Which of the pasted rows will be added.
import ./pasted { Row }
import ./quote { Line }

// `ticks` has a place for each row, and `left_out` counts the rows that won't be added.
pub data Preview { ticks: List<Bool>, to_add: List<Line>, left_out: Int }

// `reversed` has the positions of the rows whose tick the buyer has reversed.
pub fn preview_of(rows: [Row], reversed: Set<Int>) -> Preview {
  // Only a plainly priced row is ever ticked without the buyer's doing.
  claim result.ticks.size == rows.size
  claim every at, row in rows { reversed.has(at) or result.ticks[at] == (row is :priced(_)) }

  // The buyer has the last word on any row that has a price.
  claim every at, row in rows {
    if reversed.has(at) { result.ticks[at] == (row is :doubtful(_, _) | :total(_, _)) }
  }

  // What's added is exactly the lines that the ticked rows show.
  claim result.to_add.map(line => some(line))
    == range_list(0, rows.size).filter(at => result.ticks[at]).map(at => rows[at].line())

  // No row goes missing unseen.
  claim result.to_add.size + result.left_out == rows.size

  ticks = List.filled_by(rows.size, at => is_ticked(rows[at], reversed.has(at)))
  var to_add = List<Line>()
  for at, row in rows {
    if ticks[at] and row.line() is some(line) { to_add.push(line) }
  }

  Preview { ticks, to_add, left_out: rows.size - to_add.size }
}

fn is_ticked(row: Row, is_reversed: Bool) -> Bool {
  match row {
    :priced(_) => not is_reversed
    :doubtful(_, _) | :total(_, _) => is_reversed
    :unread(_) => false
  }
}
