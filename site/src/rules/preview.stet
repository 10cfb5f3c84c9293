// Which of the pasted rows will be added, and whether they come to the vendor's own totals.
import ./billing { Billing }
import ./pasted { Row }
import ./quote { Line }

// The ticked rows that are billed one way come to `sum`, which isn't any of the vendor's totals.
pub data Mismatch { key billing: Billing, sum: Int, last_total: Int }

// `ticks` has a place for each row, and `left_out` counts the rows that won't be added.
pub data Preview {
  ticks: List<Bool>,
  to_add: List<Line>,
  left_out: Int,
  mismatches: List<Mismatch>,
}

// The ticks that the buyer has set. Each goes by the line that its row shows, and then by which of
// the rows that show that line it is, so it stays with the row while the text around it changes.
pub type Choices { ticks: Map<Line, Map<Int, Bool>> }

pub fn Choices.new() -> Choices {
  claim result.ticks.is_empty()

  Choices { ticks: Map() }
}

fn Choices.get(self, rows: [Row], at: Int) -> Bool? {
  line = try rows[at].line()
  (try @ticks.get(line)).get(repeats(rows[..at], line))
}

pub fn Choices.set(edit self, rows: [Row], at: Int, is_wanted: Bool) {
  claim rows[at] is :another_currency(_) | :unread(_) or @get(rows, at) == is_wanted
  claim every other in 0..rows.size { other == at or @get(rows, other) == old @get(rows, other) }

  line = rows[at].line() else return
  prove every other in 0..rows.size {
    if other != at and rows[other].line() == line {
      repeats(rows[..other], line) != repeats(rows[..at], line)
    }
  }

  @ticks.get_or_insert(line, Map())[repeats(rows[..at], line)] = is_wanted
}

fn repeats(rows: [Row], line: Line) -> Int { rows.count(row => row.line() == line) }

// The price of a row that looks like a total, is billed this way, and isn't ticked as a line.
spec fn total_at(rows: [Row], ticks: [Bool], at: Int, billing: Billing) -> Int? {
  if rows[at] is :total(line, _) and line.billing == billing and not ticks[at] {
    line.price
  } else {
    none
  }
}

spec fn sum_billed(lines: [Line], billing: Billing) -> Int {
  lines.sum(line => if line.billing == billing { line.price } else { 0 })
}

// Whether this way of billing has a total, and the lines to add match none.
spec fn misses_totals(rows: [Row], ticks: [Bool], to_add: [Line], billing: Billing) -> Bool {
  sum = sum_billed(to_add, billing)
  has_total = any at in 0..rows.size { total_at(rows, ticks, at, billing) is not none }
  has_match = any at in 0..rows.size { total_at(rows, ticks, at, billing) == sum }
  has_total and not has_match
}

// Whether a warning gives what would be added, and the last of its totals.
spec fn has_true_figures(found: Mismatch, rows: [Row], ticks: [Bool], to_add: [Line]) -> Bool {
  found.sum == sum_billed(to_add, found.billing) and any at in 0..rows.size {
    total_at(rows, ticks, at, found.billing) == found.last_total
      and every later in at + 1..rows.size { total_at(rows, ticks, later, found.billing) is none }
  }
}

pub fn preview_of(rows: [Row], choices: Choices) -> Preview {
  claim result.ticks.size == rows.size
  claim every at, row in rows {
    match choices.get(rows, at) {
      // Only a plainly priced row is ever ticked without the buyer's doing.
      none => result.ticks[at] == (row is :priced(_))
      // The buyer has the last word on any row that has a price.
      some(is_wanted) => result.ticks[at] == is_wanted
    }
  }

  // No choice ticks a row in another currency.
  claim every at, row in rows {
    if row is :another_currency(_) { not result.ticks[at] }
  }

  // What's added is exactly the lines that the ticked rows show.
  claim result.to_add.map(line => some(line))
    == range_list(0, rows.size).filter(at => result.ticks[at]).map(at => rows[at].line())

  // No row goes missing unseen.
  claim result.to_add.size + result.left_out == rows.size

  // There's a warning for just those ways of billing that miss their totals.
  claim every billing: Billing {
    result.mismatches.any(found => found.billing == billing)
      == misses_totals(rows, result.ticks, result.to_add, billing)
  }

  claim every found in result.mismatches {
    has_true_figures(found, rows, result.ticks, result.to_add)
  }

  // The buyer is never sent to look for a difference that isn't there.
  claim every found in result.mismatches { found.sum != found.last_total }

  ticks = List.filled_by(rows.size, at => choices.get(rows, at) else (rows[at] is :priced(_)))
  var to_add = List<Line>()
  for at, row in rows {
    if ticks[at] and row.line() is some(line) { to_add.push(line) }
  }

  mismatches = Billing.all.filter_map(billing => mismatch_in(rows, ticks, to_add, billing))
  Preview { ticks, to_add, left_out: rows.size - to_add.size, mismatches }
}

fn mismatch_in(rows: [Row], ticks: [Bool], to_add: [Line], billing: Billing) -> Mismatch? {
  proved require ticks.size == rows.size
  claim (result is not none) == misses_totals(rows, ticks, to_add, billing)
  claim if result is some(found) {
    found.billing == billing and has_true_figures(found, rows, ticks, to_add)
  }

  sum = to_add.filter(line => line.billing == billing).sum(line => line.price)
  var last_total: Int? = none
  for at, row in rows {
    invariant last_total is none or any last in 0..at {
      total_at(rows, ticks, last, billing) == last_total
        and every later in last + 1..at { total_at(rows, ticks, later, billing) is none }
    }

    if row is :total(line, _) and line.billing == billing and not ticks[at] {
      if line.price == sum { return none }
      last_total = line.price
    }
  }

  Mismatch { billing, sum, last_total: try last_total }
}
