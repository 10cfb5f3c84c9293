// A sheet is all that the buyer has entered for one comparison. Everything else is worked out.
import json { Json }
import unicode
import ./billing { Months, Term, max_months, months_after }
import ./cover { charges_for, line_covers, quote_covers }
import ./currency { Currency }
import ./later_prices { find_hole, follows_other_cover }
import ./quote { Estimate, Line, Need, Pair, Side }

part sheet/editing, sheet/gaps, sheet/later_price_proofs

pub type Sheet {
  pub title: Text = "",
  pub currency: Currency = :usd,
  pub term: Term = 36,
  pub vendors: Pair<Text> = Pair { a: "", b: "" },
  pub readonly needs: List<Need>,
  pub readonly lines: List<Line>,
  next_id: Int,
}
  claim @next_id > 0
  claim every need in @needs { 0 < need.id < @next_id }
  claim every line in @lines { 0 < line.id < @next_id }
  // allow(slow-guard): a person enters these, so there are a few hundred at most.
  claim every i, one in @needs {
    every j, other in @needs { i == j or one.id != other.id }
  }
  // allow(slow-guard): a person enters these, so there are a few hundred at most.
  claim every i, one in @lines {
    every j, other in @lines { i == j or one.id != other.id }
  }
  // The map tells a line from a gap by its id.
  // allow(slow-guard): a person enters these, so there are a few hundred at most.
  claim every need in @needs {
    every line in @lines { need.id != line.id }
  }
  // No line names a need that's yet to be added, so a new need always starts as a gap.
  claim every line in @lines {
    every id in line.need_ids { id < @next_id }
  }
  // A price for later months starts where other cover leaves off, or sooner. That's why a need's
  // cover has no holes, and only its last month has to be found.
  // allow(slow-guard): a person enters these, so there are a few hundred at most.
  claim every line in @lines { follows_other_cover(line, @needs, @lines) }

pub Sheet is Json

pub fn Sheet.new() -> Sheet { Sheet { needs: [], lines: [], next_id: 1 } }

// Only a file that was edited by hand could come near to running out.
pub fn Sheet.has_ids_to_spare(self) -> Bool { @next_id <= Int.max_value() / 2 }

pub fn Sheet.vendor(self, side: Side) -> Text {
  name = @vendors.on(side).trim()
  if not name.is_empty() { return name }
  if side == :a { "Vendor A" } else { "Vendor B" }
}

pub fn Sheet.lines_of(self, side: Side) -> List<Line> { @lines.filter(line => line.side == side) }

pub fn Sheet.needs_of(self, line: Line) -> List<Need> {
  @needs.filter(need => line.is_connected_to(need))
}

// A vendor's lines that are connected to a need, discounts included.
pub fn Sheet.lines_for(self, side: Side, need: Need) -> List<Line> {
  @lines.filter(line => line.side == side and line.is_connected_to(need))
}

pub fn Sheet.is_bundle(self, line: Line) -> Bool {
  @needs.count(need => line.is_connected_to(need)) > 1
}

pub fn Sheet.need_named(self, name: Str) -> Need? { first_named(@needs, name, need => need.name) }

// This is how any typed name is matched. Upper and lower case are alike.
pub fn first_named<T: Copy>(items: [T], name: Str, name_of: fn(T) -> Text) -> T? {
  wanted = unicode.name_key(name)
  items.first_where(item => unicode.name_key(name_of(item)) == wanted)
}
