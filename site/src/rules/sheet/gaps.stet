// How long each quote covers a need, and the gaps that it leaves.
part of sheet

// The last month that a quote covers a need. It's 0 if the need is excluded or never mentioned, and
// the longest term if it's covered for good.
pub fn Sheet.covered_until(self, side: Side, need: Need) -> Int {
  claim 0 <= result <= max_months
  claim every month: Term { (month <= result) == quote_covers(@lines, side, need, month) }

  var is_charged_for = false, latest: Term? = none
  for at, line in @lines {
    invariant is_charged_for == any seen in @lines[..at] { charges_for(seen, side, need) }
    invariant every seen in @lines[..at] {
      if charges_for(seen, side, need) and seen.cover_end(need) is some(end) {
        end <= (latest else 0)
      }
    }

    invariant latest is none or any seen in @lines[..at] {
      charges_for(seen, side, need) and seen.cover_end(need) == latest
    }

    if line.side != side or not line.is_connected_to(need) or line.is_discount() { continue }
    is_charged_for = true
    end = line.cover_end(need) else continue
    latest = max(end, latest else end)
  }

  latest else if is_charged_for { max_months } else { 0 }
}

// A gap is the months of the term that are left once a quote's cover of a need has run out.
pub fn Sheet.gap_months(self, side: Side, need: Need, term: Term) -> Months? {
  claim every month: Term {
    (result is some(gap) and gap.first <= month <= gap.last)
      == (month <= term and not quote_covers(@lines, side, need, month))
  }

  months_after(@covered_until(side, need), term)
}

pub fn Sheet.is_gap(self, side: Side, need: Need, term: Term) -> Bool {
  claim result == not quote_covers(@lines, side, need, term)

  @gap_months(side, need, term) is not none
}

pub fn Sheet.gaps(self, side: Side) -> List<Need> {
  @needs.filter(need => @is_gap(side, need, @term))
}
