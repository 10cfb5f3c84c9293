// A sheet is all that the buyer has entered for one comparison. Everything else is worked out.
import json { Json }
import unicode
import ./billing { Months, Term, max_months, months_after }
import ./cover { charges_for, line_covers, quote_covers }
import ./later_prices { find_hole, follows_other_cover }
import ./quote { Estimate, Line, Need, Pair, Side }

pub table Currency | code: Str {
  usd              | "USD"
  eur              | "EUR"
  gbp              | "GBP"
  cad              | "CAD"
  aud              | "AUD"
  chf              | "CHF"
  inr              | "INR"
}

Currency is Json

pub type Sheet {
  pub title: Text = "",
  pub currency: Currency = :usd,
  pub term: Term = 36,
  pub vendors: Pair<Text> = Pair { a: "", b: "" },
  pub readonly needs: List<Need>,
  pub readonly lines: List<Line>,
  next_id: Int,
}
  claim @next_id > 0
  claim every need in @needs { 0 < need.id < @next_id }
  claim every line in @lines { 0 < line.id < @next_id }
  // allow(slow-guard): a person enters these, so there are a few hundred at most.
  claim every i, one in @needs {
    every j, other in @needs { i == j or one.id != other.id }
  }
  // allow(slow-guard): a person enters these, so there are a few hundred at most.
  claim every i, one in @lines {
    every j, other in @lines { i == j or one.id != other.id }
  }
  // The map tells a line from a gap by its id.
  // allow(slow-guard): a person enters these, so there are a few hundred at most.
  claim every need in @needs {
    every line in @lines { need.id != line.id }
  }
  // No line names a need that's yet to be added, so a new need always starts as a gap.
  claim every line in @lines {
    every id in line.need_ids { id < @next_id }
  }
  // A price for later months starts where other cover leaves off, or sooner. That's why a need's
  // cover has no holes, and only its last month has to be found.
  // allow(slow-guard): a person enters these, so there are a few hundred at most.
  claim every line in @lines { follows_other_cover(line, @needs, @lines) }

pub Sheet is Json

pub fn Sheet.new() -> Sheet { Sheet { needs: [], lines: [], next_id: 1 } }

// Only a file that was edited by hand could come near to running out.
pub fn Sheet.has_ids_to_spare(self) -> Bool { @next_id <= Int.max_value() / 2 }

pub fn Sheet.vendor(self, side: Side) -> Text {
  name = @vendors.on(side).trim()
  if not name.is_empty() { return name }
  if side == :a { "Vendor A" } else { "Vendor B" }
}

pub fn Sheet.lines_of(self, side: Side) -> List<Line> { @lines.filter(line => line.side == side) }

pub fn Sheet.needs_of(self, line: Line) -> List<Need> {
  @needs.filter(need => line.is_connected_to(need))
}

// A vendor's lines that are connected to a need, discounts included.
pub fn Sheet.lines_for(self, side: Side, need: Need) -> List<Line> {
  @lines.filter(line => line.side == side and line.is_connected_to(need))
}

pub fn Sheet.is_bundle(self, line: Line) -> Bool {
  @needs.count(need => line.is_connected_to(need)) > 1
}

// The last month that a quote covers a need. It's 0 if the need is excluded or never mentioned, and
// the longest term if it's covered for good.
pub fn Sheet.covered_until(self, side: Side, need: Need) -> Int {
  claim 0 <= result <= max_months
  claim every month: Term { (month <= result) == quote_covers(@lines, side, need, month) }

  var is_charged_for = false, latest: Term? = none
  for at, line in @lines {
    invariant is_charged_for == any seen in @lines[..at] { charges_for(seen, side, need) }
    invariant every seen in @lines[..at] {
      if charges_for(seen, side, need) and seen.cover_end(need) is some(end) {
        end <= (latest else 0)
      }
    }

    invariant latest is none or any seen in @lines[..at] {
      charges_for(seen, side, need) and seen.cover_end(need) == latest
    }

    if line.side != side or not line.is_connected_to(need) or line.is_discount() { continue }
    is_charged_for = true
    end = line.cover_end(need) else continue
    latest = max(end, latest else end)
  }

  latest else if is_charged_for { max_months } else { 0 }
}

// The harm to rule out is that a month counts as covered only because of a price for later ones.
pub proof fn a_later_price_makes_no_earlier_month_free(
  sheet: Sheet,
  side: Side,
  need: Need,
  month: Term,
) {
  require sheet.needs.has(need) and month <= sheet.covered_until(side, need)

  spec begun = sheet.lines.filter(line => not line.is_later_price or line.free_months < month)
  claim quote_covers(begun, side, need, month)

  covering = sheet.lines.first_where(line => {
    charges_for(line, side, need) and month <= (line.cover_end(need) else 0)
  })

  // If no line has an end, they're all setup charges, and none of those can be a later price.
  if covering is some(line) {
    prove if month > line.months_before_start() { line_covers(line, side, need, month) }
    if month <= line.months_before_start() {
      cover_reaches_back(sheet, side, need, line.months_before_start(), month)
    }

    prove any other in sheet.lines { line_covers(other, side, need, month) }
  } else {
    prove every line in sheet.lines {
      not charges_for(line, side, need) or line.cover_end(need) is none
    }

    prove every line in sheet.lines {
      not charges_for(line, side, need) or line.months_before_start() == 0
    }
  }
}

proof fn cover_reaches_back(sheet: Sheet, side: Side, need: Need, from: Term, to: Term) {
  require sheet.needs.has(need) and to <= from
  require any line in sheet.lines { line_covers(line, side, need, from) }
  claim any line in sheet.lines { line_covers(line, side, need, to) }

  if to < from { cover_reaches_back(sheet, side, need, from - 1, to) }
}

// A gap is the months of the term that are left once a quote's cover of a need has run out.
pub fn Sheet.gap_months(self, side: Side, need: Need, term: Term) -> Months? {
  claim every month: Term {
    (result is some(gap) and gap.first <= month <= gap.last)
      == (month <= term and not quote_covers(@lines, side, need, month))
  }

  months_after(@covered_until(side, need), term)
}

pub fn Sheet.is_gap(self, side: Side, need: Need, term: Term) -> Bool {
  claim result == not quote_covers(@lines, side, need, term)

  @gap_months(side, need, term) is not none
}

pub fn Sheet.gaps(self, side: Side) -> List<Need> {
  @needs.filter(need => @is_gap(side, need, @term))
}

pub fn Sheet.need_named(self, name: Str) -> Need? { first_named(@needs, name, need => need.name) }

// This is how any typed name is matched. Upper and lower case are alike.
pub fn first_named<T: Copy>(items: [T], name: Str, name_of: fn(T) -> Text) -> T? {
  wanted = unicode.name_key(name)
  items.first_where(item => unicode.name_key(name_of(item)) == wanted)
}

spec fn has_same_heading(one: Sheet, other: Sheet) -> Bool {
  (one.title, one.currency, one.term, one.vendors)
    == (other.title, other.currency, other.term, other.vendors)
}

spec fn only_needs_differ(one: Sheet, other: Sheet) -> Bool {
  has_same_heading(one, other) and identical(one.lines, other.lines)
}

spec fn only_lines_differ(one: Sheet, other: Sheet) -> Bool {
  has_same_heading(one, other) and identical(one.needs, other.needs)
}

// Returns the new need's id.
pub fn Sheet.add_need(edit self, name: Str) -> ignorable Int {
  claim @needs == old @needs + [Need { id: result, name }]
  claim every side: Side { @covered_until(side, Need { id: result, name }) == 0 }
  claim only_needs_differ(self, old self)

  @needs.push(Need { id: @next_id, name })
  @next_id += 1
  @next_id - 1
}

pub fn Sheet.rename_need(edit self, id: Int, name: Str) {
  claim only_needs_differ(self, old self) and @needs.size == old @needs.size
  claim every at, was in old @needs {
    @needs[at] == if was.id == id { Need { ..was, name } } else { was }
  }

  at = @needs.find_where(need => need.id == id) else return
  @needs[at].name = name
}

pub fn Sheet.move_need(edit self, id: Int, to: Size) {
  claim is_permutation(@needs, old @needs)
  claim only_needs_differ(self, old self)

  from = @needs.find_where(need => need.id == id) else return
  moved = @needs.remove(from)
  @needs.insert(min(to, @needs.size), moved)
}

// The lines that covered the need are still quoted, so they stay.
pub fn Sheet.remove_need(edit self, id: Int) {
  claim every need in @needs { need.id != id }
  claim @needs == (old @needs).filter(need => need.id != id)
  claim only_needs_differ(self, old self)

  at = @needs.find_where(need => need.id == id) else return
  _ = @needs.remove(at)
}

pub fn Sheet.set_estimate(edit self, side: Side, need_id: Int, estimate: Estimate?) {
  claim only_needs_differ(self, old self) and @needs.size == old @needs.size
  claim every at, was in old @needs {
    estimates = match side {
      :a => Pair { a: estimate, b: was.estimates.b }
      :b => Pair { a: was.estimates.a, b: estimate }
    }

    @needs[at] == if was.id == need_id { Need { ..was, estimates } } else { was }
  }

  at = @needs.find_where(need => need.id == need_id) else return
  @needs[at].estimates.on(side) = estimate
}

// Whether a line was kept just as it was entered, apart from its id.
spec fn is_saved_as(entered: Line, saved: Line, needs: [Need]) -> Bool {
  saved == Line { ..entered, id: saved.id, need_ids: saved.need_ids }
    and every need in needs { saved.need_ids.has(need.id) == entered.need_ids.has(need.id) }
}

// What the lines would be with this one in the place of the one that has its id, or else added.
fn Sheet.lines_with(self, take line: Line) -> List<Line> {
  spec entered = old line
  spec is_new = every was in @lines { was.id != entered.id }
  claim result.size == @lines.size + if is_new { 1 } else { 0 }
  claim if is_new { is_saved_as(entered, result[result.size - 1], @needs) }
  claim every at, was in @lines {
    result[at].id == was.id
      and if was.id == entered.id {
        is_saved_as(entered, result[at], @needs)
      } else {
        result[at] == was
      }
  }

  var lines = copy @lines
  if lines.find_where(other => other.id == line.id) is some(at) {
    lines[at] = @as_saved(line, line.id)
  } else {
    lines.push(@as_saved(line, @next_id))
  }

  lines
}

fn Sheet.as_saved(self, line: Line, id: Int) -> Line {
  Line { ..line, id, need_ids: line.need_ids.filter(need_id => need_id < @next_id) }
}

// Replaces the line that has this one's id, or else adds it under a new id. It fails with a Hole if
// that would leave one.
pub fn Sheet.save_line(edit self, line: Line) {
  spec wanted = (old self).lines_with(line)
  claim succeeds == every kept in wanted { follows_other_cover(kept, @needs, wanted) }
  claim if succeeds { identical(@lines, wanted) } else { identical(self, old self) }
  claim only_lines_differ(self, old self)

  lines = @lines_with(line)
  if find_hole(@needs, lines) is some(hole) { fail hole }
  if lines.size > @lines.size { @next_id += 1 }
  @lines = lines
}

// Adds each of these as a new line, whatever its id.
pub fn Sheet.add_lines(edit self, added: [Line]) {
  require added.all(line => not line.is_later_price)

  spec kept = old @lines
  claim only_lines_differ(self, old self) and @lines.size == kept.size + added.size
  claim every at, was in kept { @lines[at] == was }
  claim every at, line in added { is_saved_as(line, @lines[kept.size + at], @needs) }

  for line in added {
    @lines.push(@as_saved(line, @next_id))
    @next_id += 1
  }
}

// It fails with a Hole if that would leave one.
pub fn Sheet.remove_line(edit self, id: Int) {
  spec wanted = (old @lines).filter(line => line.id != id)
  claim succeeds == every kept in wanted { follows_other_cover(kept, @needs, wanted) }
  claim if succeeds { @lines == wanted } else { identical(self, old self) }
  claim only_lines_differ(self, old self)

  at = @lines.find_where(line => line.id == id) else return
  var lines = copy @lines
  _ = lines.remove(at)
  prove identical(lines, wanted)
  if find_hole(@needs, lines) is some(hole) { fail hole }
  @lines = lines
}
